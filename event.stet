// Checks a request, and replaces its ids by numbers for the planner.

import ./faults
import ./request { Fault, Group, Guest, Pair, Pin, Problem, Request, Table }
import ./roster { Roster }
import ./rules

// The guests, the tables and the rules between them. A guest or a table is known by its position.
pub type Event {
  pub readonly guests: List<Guest>,
  pub readonly roster: Roster,
  pub readonly tables: List<Table>,
  pub readonly table_roster: Roster,
  // A unit is kept whole if it can be. The first ones are the households, without anyone who is in
  // a group, and the rest are the groups. For each unit, these are its members who are coming.
  pub readonly members: List<List<Size>>,
  pub readonly unit_of: List<Size>,
  pub readonly household_count: Size,
  // For each guest: their named adults, the children who name them, and who they're kept from.
  pub readonly adults: List<List<Size>>,
  pub readonly wards: List<List<Size>>,
  pub readonly rivals: List<List<Size>>,
  // Each guest's table, if they're pinned to one.
  pub readonly pinned_to: List<Size?>,
  pub readonly pins: ProofOnly<List<Pin>>,
}
  claim @roster.ids == @guests.map(guest => guest.id)
  claim @table_roster.ids == @tables.map(each => each.id)
  claim @adults.size == @guests.size
    and @wards.size == @guests.size
    and @rivals.size == @guests.size
  claim every guest, named in @adults { are_adults_of(@guests[guest], named, @guests) }
  claim every child, named in @adults {
    every adult in named { @wards[adult].has(child) }
  }
  claim every children in @wards {
    every child in children { child < @guests.size }
  }
  claim are_mutual(@rivals)
  claim lists_pins(@pinned_to, @pins, @guests, @tables)

spec fn lists_pins(pinned_to: [Size?], pins: [Pin], guests: [Guest], tables: [Table]) -> Bool {
  pinned_to.size == guests.size and every number, guest in guests {
    (if pinned_to[number] is some(at) {
      at < tables.size and rules.is_pinned_to(guest.id, tables[at].id, pins)
    })
      and every pin in pins {
        if pin.guest == guest.id {
          pinned_to[number] is some(at) and at < tables.size and tables[at].id == pin.table_id
        }
      }
  }
}

spec fn are_adults_of(child: Guest, adults: [Size], guests: [Guest]) -> Bool {
  every adult in adults {
    adult < guests.size and not guests[adult].is_young_child and child.adults.has(guests[adult].id)
  }
    and every id in child.adults {
      any adult in adults { guests[adult].id == id }
    }
}

spec fn are_mutual(rivals: [List<Size>]) -> Bool {
  every guest, others in rivals {
    every other in others {
      other < rivals.size and other != guest and rivals[other].has(guest)
    }
  }
}

pub spec fn lists_only(rivals: [List<Size>], pairs: [Pair], ids: [Text]) -> Bool {
  rivals.size == ids.size and every guest, others in rivals {
    every other in others {
      other < ids.size and any pair in pairs { rules.is_pair_of(pair, ids[guest], ids[other]) }
    }
  }
}

pub spec fn lists_pair(rivals: [List<Size>], pair: Pair, ids: [Text]) -> Bool {
  every first in 0..ids.size {
    every second in 0..ids.size {
      if ids[first] == pair.first and ids[second] == pair.second {
        first < rivals.size and rivals[first].has(second)
      }
    }
  }
}

pub fn Event.new(request: Request) -> Event {
  claim if succeeds { faults.has_sound_event(request) }
  claim if fails problem { faults.is_of_event(problem, request) }
  claim if succeeds {
    lists_only(result.rivals, request.keep_apart, result.roster.ids)
  }

  claim if succeeds {
    result.guests == request.guests()
      and result.tables == request.tables
      and result.pins == request.pins
  }

  claim if succeeds {
    every pair in request.keep_apart { lists_pair(result.rivals, pair, result.roster.ids) }
  }

  guests = request.guests()
  roster = Roster(guests.map(guest => guest.id), :duplicate_guest)
  _ = Roster(request.households.map(household => household.id), :duplicate_household)
  table_roster = Roster(request.tables.map(each => each.id), :duplicate_table)
  check_minimums(request.tables)

  var adults = List<List<Size>>()
  for guest in guests { adults.push(named_adults(guest, guests, roster)) }

  wards = wards_of(adults)
  rivals = rivals_of(request.keep_apart, guests, roster)
  pinned_to = number_pins(request.pins, guests, roster, request.tables, table_roster)

  check_groups(request.groups, guests, roster)
  unit_of = units_of(request, roster)
  var members = List.filled(request.households.size + request.groups.size, List<Size>())
  for number, guest in guests {
    if not guest.has_cancelled { members[unit_of[number]].push(number) }
  }

  Event {
    guests,
    roster,
    tables: request.tables,
    table_roster,
    members,
    unit_of,
    household_count: request.households.size,
    adults,
    wards,
    rivals,
    pinned_to,
    pins: proof_only(request.pins),
  }
}

// Returns none if the guest has cancelled, or isn't in the request.
pub fn Event.coming_guest(self, id: Str) -> Size? {
  guest = try @roster.find(id)
  if @guests[guest].has_cancelled { none } else { guest }
}

pub fn Event.meets_needs(self, guest: Size, at: Size) -> Bool {
  @guests[guest].needs.all(need => @tables[at].access.has(need))
}

// Says whether no pin or reservation keeps the guest from the table. A young child needs no pin at
// a reserved one, since they can only sit beside a named adult, who does.
pub fn Event.admits(self, guest: Size, at: Size) -> Bool {
  claim if at < @tables.size { result == rules.admits(@guests[guest], @tables[at], @pins) }

  if @pinned_to[guest] is some(own) { return own == at }
  not @tables[at].is_reserved or @guests[guest].is_young_child
}

fn check_minimums(tables: [Table]) {
  claim if succeeds { faults.are_sound_minimums(tables) }
  claim if fails problem { faults.is_of_minimums(problem, tables) }

  for place in tables {
    if place.minimum < 0 or place.minimum > place.capacity {
      fail Problem { fault: :bad_minimum, id: place.id }
    }
  }
}

fn number_pins(
  pins: [Pin],
  guests: [Guest],
  roster: Roster,
  tables: [Table],
  table_roster: Roster,
) -> List<Size?> {
  proved require roster.ids == guests.map(each => each.id)
  proved require table_roster.ids == tables.map(each => each.id)
  claim if succeeds { lists_pins(result, pins, guests, tables) }
  claim if succeeds { faults.are_sound_pins(pins, guests, tables) }
  claim if fails problem { faults.is_of_pins(problem, pins, guests, tables) }

  check_guest_ids(pins.map(pin => pin.guest), guests, roster, :pinned_twice)
  var pinned_to = List<Size?>.filled(guests.size, none)
  for pin in pins {
    at = table_roster.find(pin.table_id)
      else fail Problem { fault: :unknown_table, id: pin.table_id }
    pinned_to[roster.guest_number(pin.guest)] = at
  }

  pinned_to
}

fn check_groups(groups: [Group], guests: [Guest], roster: Roster) {
  proved require roster.ids == guests.map(each => each.id)
  claim if succeeds { faults.are_sound_groups(groups, guests) }
  claim if fails problem { faults.is_of_groups(problem, groups, guests) }

  ids = groups.map(group => group.id)
  if ids.has("") { fail Problem { fault: :empty_group_id, id: "" } }
  _ = Roster(ids, :duplicate_group)
  check_guest_ids(groups.flat_map(group => group.guests), guests, roster, :grouped_twice)
}

// Fails unless each id is a guest's, and is there only once.
fn check_guest_ids(ids: [Text], guests: [Guest], roster: Roster, if_repeated: Fault) {
  proved require roster.ids == guests.map(each => each.id)
  claim if succeeds { faults.are_distinct_guests(ids, guests) }
  claim if fails problem { faults.is_of_guest_ids(problem, ids, guests, if_repeated) }

  for id in ids { _ = roster.guest_number(id) }
  _ = Roster(ids, if_repeated)
}

// Returns each guest's unit.
fn units_of(request: Request, roster: Roster) -> List<Size> {
  var unit_of = List<Size>()
  for number, household in request.households { unit_of.grow_by(household.guests.size, number) }
  for number, group in request.groups {
    for id in group.guests {
      guest = roster.find(id) else panic("the groups have been checked")
      unit_of[guest] = request.households.size + number
    }
  }

  unit_of
}

fn named_adults(guest: Guest, guests: [Guest], roster: Roster) -> List<Size> {
  proved require roster.ids == guests.map(each => each.id)
  claim if succeeds { are_adults_of(guest, result, guests) }
  claim if succeeds { faults.names_sound_adults(guest, guests) }
  claim if fails problem { faults.is_of_adults(problem, guest, guests) }

  // Carrying on would seat a child whose mark was forgotten away from their adults.
  if not guest.is_young_child and not guest.adults.is_empty() {
    fail Problem { fault: :not_a_child, id: guest.id }
  }

  var adults = List<Size>()
  for id in guest.adults {
    adult = roster.guest_number(id)
    if guests[adult].is_young_child { fail Problem { fault: :adult_is_child, id } }
    adults.push(adult)
  }

  adults
}

fn wards_of(adults: [List<Size>]) -> List<List<Size>> {
  claim result.size == adults.size
  claim every child, named in adults {
    every adult in named { adult < result.size and result[adult].has(child) }
  }

  claim every children in result {
    every child in children { child < adults.size }
  }

  var wards = List.filled(adults.size, List<Size>())
  for child, named in adults {
    for adult in named { wards[adult].push(child) }
  }

  wards
}

fn rivals_of(pairs: [Pair], guests: [Guest], roster: Roster) -> List<List<Size>> {
  proved require roster.ids == guests.map(each => each.id)
  claim if succeeds {
    every pair in pairs { faults.is_sound_pair(pair, guests) }
  }

  claim if fails problem {
    any pair in pairs { faults.is_of_pair(problem, pair, guests) }
  }

  claim if succeeds { lists_only(result, pairs, roster.ids) }
  claim if succeeds { result.size == roster.ids.size and are_mutual(result) }
  claim if succeeds {
    every pair in pairs { lists_pair(result, pair, roster.ids) }
  }

  var rivals = List.filled(guests.size, List<Size>())
  for pair in pairs {
    (first, second) = roster.pair_numbers(pair)
    rivals[first].push(second)
    rivals[second].push(first)
  }

  rivals
}
