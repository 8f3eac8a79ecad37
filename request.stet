// What the hall's program passes in. Ids are compared exactly as they're written.

pub data Request {
  households: List<Household>,
  tables: List<Table>,
  // Where the quinceañera is to sit. The family is seated as near to it as can be.
  place_of_honor: Position = Position {},
  speakers: List<Position> = [],
  wishes: List<Wish> = [],
  // Pairs of guests who must never share a table.
  keep_apart: List<Pair> = [],
  // The plan to repair. Leave it empty to start afresh.
  earlier: Earlier = Earlier {},
  groups: List<Group> = [],
  pins: List<Pin> = [],
}

// A guest who is coming, and is neither seated nor unplaced, has replied late.
pub data Earlier {
  seats: List<Seat> = [],
  unplaced: List<Text> = [],
  // These don't call for a repair. An id that's repeated, or isn't a thin table's, is ignored.
  thin_tables: List<Text> = [],
}

pub data Seat { guest: Text, table_id: Text }

pub data Household { id: Text, guests: List<Guest> }

// Guests from any households who sit together, such as the court. For its members, it takes the
// place of their household.
pub data Group { id: Text, guests: List<Text> }

// The guest sits at this table, or is unplaced.
pub data Pin { guest: Text, table_id: Text }

pub data Guest {
  id: Text,
  // A guest who declined or cancelled gets no seat, but may still be named elsewhere.
  has_cancelled: Bool = false,
  honor: Honor = :guest,
  // The languages that the guest can chat in. One who gives none is taken to get on with anyone.
  languages: List<Text> = [],
  is_young_child: Bool = false,
  // The guests, from any household, one of whom this young child has to sit with.
  adults: List<Text> = [],
  // What the guest's table has to offer, in the hall's own words, such as "wheelchair".
  needs: List<Text> = [],
}

// From least to most honored. The family is the quinceañera's own, and the court is her damas and
// chambelanes.
pub type Honor = guest | court | grandparent | godparent | family

pub data Table {
  id: Text,
  capacity: Size,
  position: Position = Position {},
  // The access needs that this table meets.
  access: List<Text> = [],
  // Only the guests who are pinned here, and their young children, may sit here.
  is_reserved: Bool = false,
  // The table is thin if someone sits here, but fewer guests than this. From 0 to the capacity.
  minimum: Int = 0,
}

pub fn Table.is_thin_with(self, guest_count: Int) -> Bool { 0 < guest_count < @minimum }

// A point on the floor, in any one unit, such as feet.
pub data Position { x: i32 = 0, y: i32 = 0 }

// This is exact, where a float could round a table that's just too far to one that's near enough.
pub fn Position.squared_distance_to(self, other: Position) -> i128 {
  (across, along) = (i128(@x) - other.x, i128(@y) - other.y)
  across * across + along * along
}

fn Position.distance_to(self, other: Position) -> F64 {
  (across, along) = (F64(@x) - F64(other.x), F64(@y) - F64(other.y))
  (across * across + along * along).sqrt()
}

// Returns one for each table.
pub fn Request.distances_to_family(self) -> List<F64> {
  @tables.map(each => each.position.distance_to(@place_of_honor))
}

// Says of each table whether it's the head table, which is any of the nearest to the place of
// honor.
pub fn Request.head_tables(self) -> List<Bool> {
  gaps = @tables.map(each => each.position.squared_distance_to(@place_of_honor))
  nearest = gaps.min()
  gaps.map(gap => gap == nearest)
}

// Returns each table's distance to its nearest speaker, which is infinite if there's none.
pub fn Request.distances_to_speakers(self) -> List<F64> {
  @tables.map(each => {
    distances = @speakers.map(speaker => each.position.distance_to(speaker))
    distances.min_by(distance => distance) else F64.infinity()
  })
}

// Something that's granted if it can be, and is otherwise reported.
pub type Wish =
  // The two sit at one table.
  | together(Pair)
  // The guest's table is no further than this from the place of honor.
  | near_family(Limit)
  // The guest's table is at least this far from every speaker.
  | away_from_speakers(Limit)

pub data Limit { guest: Text, distance: u32 }

pub fn Limit.squared(self) -> i128 { i128(@distance) * i128(@distance) }

pub data Pair { first: Text, second: Text }

// Returns everyone who was invited, household by household.
pub fn Request.guests(self) -> List<Guest> {
  // The claims on `arrange` take their guests from here too, so they wouldn't notice one missing.
  claim result.size == @households.sum(household => household.guests.size)
  claim every household in @households {
    every guest in household.guests { result.has(guest) }
  }

  @households.flat_map(household => household.guests)
}

// Why a request was refused, and the id that's at fault.
pub data Problem { fault: Fault, id: Text }

pub table Fault       | explanation: Str {
  empty_id            | "a guest, a household or a table has an empty id"
  duplicate_guest     | "two guests have the same id"
  duplicate_household | "two households have the same id"
  duplicate_table     | "two tables have the same id"
  unknown_guest       | "no guest has this id"
  paired_with_self    | "a pair names the same guest twice"
  adult_is_child      | "a young child is named as someone's adult"
  not_a_child         | "a guest has named adults but isn't marked as a young child"
  listed_twice        | "the earlier plan lists a guest twice"
  empty_group_id      | "a group has an empty id"
  duplicate_group     | "two groups have the same id"
  grouped_twice       | "a guest is listed twice in groups"
  unknown_table       | "no table has this id"
  pinned_twice        | "a guest is pinned twice"
  bad_minimum         | "a table's minimum is negative or above its capacity"
}

export fn explain(fault: Fault) -> Str { fault.explanation }

Problem is Shown {
  fn text(self) -> Text { "{@fault.explanation}: \"{@id}\"" }
}
