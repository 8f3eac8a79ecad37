// All that can differ between one search's costs and another's. Each search is given its own.

import ./head_policy { Dues }

pub data Goal {
  dues: Dues,
  // The cores that are kept whole ahead of any other split, thin table or move.
  kept_whole: List<KeptWhole> = [],
  minimums: Minimums = :ignored,
  // Whether seating guests comes before the head table. If not, leaving one out costs nothing.
  weighs_seats: Bool = true,
}

// Each new split of the household's core counts as `weight` of a cost's `family_splits`.
pub data KeptWhole { household: Size, weight: Int }

pub fn keep_whole(households: [Size], weight: Int = 1) -> List<KeptWhole> {
  households.map(household => KeptWhole { household, weight })
}

// Which tables cost something when they're thin.
pub type Minimums = ignored | weighed | weighed_except(List<Size>)

pub fn Minimums.are_weighed_at(self, at: Size) -> Bool {
  match self {
    :ignored => false
    :weighed => true
    :weighed_except(tables) => not tables.has(at)
  }
}
