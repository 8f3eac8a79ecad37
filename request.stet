// What the hall's program passes in. Ids are compared exactly as they're written.

pub data Request {
  households: List<Household>,
  tables: List<Table>,
  // Pairs of guests who must never share a table.
  keep_apart: List<Pair> = [],
}

pub data Household { id: Text, guests: List<Guest> }

pub data Guest {
  id: Text,
  // A guest who declined or cancelled gets no seat, but may still be named elsewhere.
  has_cancelled: Bool = false,
  is_young_child: Bool = false,
  // The guests, from any household, one of whom this young child has to sit with.
  adults: List<Text> = [],
  // What the guest's table has to offer, in the hall's own words, such as "wheelchair".
  needs: List<Text> = [],
}

pub data Table {
  id: Text,
  capacity: Size,
  // The access needs that this table meets.
  access: List<Text> = [],
}

pub data Pair { first: Text, second: Text }

// Returns everyone who was invited, household by household.
pub fn Request.guests(self) -> List<Guest> { @households.flat_map(household => household.guests) }

// Why a request was refused, and the id that's at fault.
pub data Problem { fault: Fault, id: Text }

pub table Fault       | explanation: Str {
  empty_id            | "a guest, a household or a table has an empty id"
  duplicate_guest     | "two guests have the same id"
  duplicate_household | "two households have the same id"
  duplicate_table     | "two tables have the same id"
  unknown_guest       | "no guest has this id"
  paired_with_self    | "a pair names the same guest twice"
  adult_is_child      | "a young child is named as someone's adult"
  not_a_child         | "a guest has named adults but isn't marked as a young child"
}

Problem is Shown {
  fn text(self) -> Text { "{@fault.explanation}: \"{@id}\"" }
}
