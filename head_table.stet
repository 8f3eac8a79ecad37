// Settles when the family has the head table. That depends on whether they could all sit there,
// which only a search can tell, so this may search more than once.

import ./costs { Costs }
import ./draft { Draft }
import ./search { improve }
import ./seating { Seating }

// Searches for a seating in which those of the family who had the head table keep it. They may
// still leave to keep one of their own households whole, if it can't be whole there.
pub fn keep_family_at_head(take restored: Seating, take costs: Costs) -> Seating {
  claim has_same_limits(result, old restored)

  households = households_with(restored, guest => costs.is_due_head[guest])
  kept = Draft(improve(restored, costs), costs)
  split = households.filter(household => kept.new_splits(household) > 0)
  if split.is_empty() { return kept.seating }

  freed = Draft(improve(kept.seating, costs.with_nobody_due_head()), costs)
  if freed.cost < kept.cost { return freed.seating }

  // If more of their households were upset, some would be leaving for other guests' sake.
  if count_splits(households, freed) >= count_splits(households, kept)
      or count_upset(households, freed) > count_upset(households, kept) {
    return kept.seating
  }

  // If other guests could make room for them, leaving would only spare those guests.
  gathered = Draft(improve(kept.seating, costs.with_households_due_head(split)), costs)
  could_stay = gathered.cost.off_head <= kept.cost.off_head
    and split.all(
      household => sit_at_head(restored.event.members[household], gathered.seating, costs)
    )

  if could_stay { kept.seating } else { freed.seating }
}

spec fn has_same_limits(seating: Seating, start: Seating) -> Bool {
  identical(seating.event, start.event)
    and seating.tied_to == start.tied_to
    and seating.is_fixed == start.is_fixed
    and seating.fixed_at == start.fixed_at
}

fn households_with(seating: Seating, is_wanted: fn(Size) -> Bool) -> List<Size> {
  var households = List<Size>()
  for household, members in seating.event.members {
    if members.any(guest => is_wanted(guest)) { households.push(household) }
  }

  households
}

fn count_splits(households: [Size], draft: Draft) -> Int {
  households.sum(household => draft.new_splits(household))
}

// Counts those that are newly split, or have lost a seat at the head table.
fn count_upset(households: [Size], draft: Draft) -> Int {
  households.count(household => {
    draft.new_splits(household) > 0
      or draft.seating.event.members[household].any(guest => draft.is_off_head(guest))
  })
}

// Says whether these guests are all at one head table.
fn sit_at_head(guests: [Size], seating: Seating, costs: Costs) -> Bool {
  guests.all(guest => {
    seating.table_of[guest] is some(at) and costs.is_head[at] and seating.table_of[guests[0]] == at
  })
}
