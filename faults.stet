// Which requests are accepted, and what a refusal means, for claims to use. None of this runs.

import ./request { Earlier, Fault, Group, Guest, Pair, Pin, Problem, Request, Table, Wish }
import ./rules { is_guest }

pub spec fn is_sound(request: Request) -> Bool {
  has_sound_event(request)
    and (every wish in request.wishes { is_sound_wish(wish, request.guests()) })
    and are_sound_ids(listed_ids(request.earlier))
}

pub spec fn has_sound_event(request: Request) -> Bool {
  guests = request.guests()
  are_sound_ids(guests.map(guest => guest.id))
    and are_sound_ids(request.households.map(household => household.id))
    and are_sound_ids(request.tables.map(place => place.id))
    and are_sound_minimums(request.tables)
    and are_sound_groups(request.groups, guests)
    and are_sound_pins(request.pins, guests, request.tables)
    and (every guest in guests { names_sound_adults(guest, guests) })
    and every pair in request.keep_apart { is_sound_pair(pair, guests) }
}

pub spec fn are_sound_minimums(tables: [Table]) -> Bool {
  every place in tables { 0 <= place.minimum <= place.capacity }
}

pub spec fn are_sound_groups(groups: [Group], guests: [Guest]) -> Bool {
  are_sound_ids(groups.map(group => group.id))
    and are_distinct_guests(groups.flat_map(group => group.guests), guests)
}

pub spec fn are_sound_pins(pins: [Pin], guests: [Guest], tables: [Table]) -> Bool {
  are_distinct_guests(pins.map(pin => pin.guest), guests)
    and every pin in pins { is_table(pin.table_id, tables) }
}

pub spec fn are_distinct_guests(ids: [Text], guests: [Guest]) -> Bool {
  are_sound_ids(ids) and every id in ids { is_guest(id, guests) }
}

// None is empty or repeated.
pub spec fn are_sound_ids(ids: [Text]) -> Bool {
  every at, id in ids {
    not id.is_empty() and every before in 0..at { ids[before] != id }
  }
}

// Only a young child names adults, and each is a guest who isn't a young child.
pub spec fn names_sound_adults(guest: Guest, guests: [Guest]) -> Bool {
  (guest.is_young_child or guest.adults.is_empty())
    and every id in guest.adults { is_guest(id, guests) and not is_child(id, guests) }
}

pub spec fn is_sound_pair(pair: Pair, guests: [Guest]) -> Bool {
  pair.first != pair.second and is_guest(pair.first, guests) and is_guest(pair.second, guests)
}

pub spec fn is_sound_wish(wish: Wish, guests: [Guest]) -> Bool {
  match wish {
    :together(pair) => is_sound_pair(pair, guests)
    :near_family(limit) | :away_from_speakers(limit) => is_guest(limit.guest, guests)
  }
}

// The request has the problem's fault, at the problem's id.
pub spec fn is_real(problem: Problem, request: Request) -> Bool {
  is_of_event(problem, request)
    or (any wish in request.wishes { is_of_wish(problem, wish, request.guests()) })
    or is_of_ids(problem, listed_ids(request.earlier), :listed_twice)
}

pub spec fn is_of_event(problem: Problem, request: Request) -> Bool {
  guests = request.guests()
  is_of_ids(problem, guests.map(guest => guest.id), :duplicate_guest)
    or is_of_ids(problem, request.households.map(household => household.id), :duplicate_household)
    or is_of_ids(problem, request.tables.map(place => place.id), :duplicate_table)
    or is_of_minimums(problem, request.tables)
    or is_of_groups(problem, request.groups, guests)
    or is_of_pins(problem, request.pins, guests, request.tables)
    or (any guest in guests { is_of_adults(problem, guest, guests) })
    or any pair in request.keep_apart { is_of_pair(problem, pair, guests) }
}

pub spec fn is_of_ids(problem: Problem, ids: [Text], if_repeated: Fault) -> Bool {
  any at, id in ids {
    id == problem.id
      and ((problem.fault == :empty_id and id.is_empty())
        or (problem.fault == if_repeated and any before in 0..at { ids[before] == id }))
  }
}

pub spec fn is_of_minimums(problem: Problem, tables: [Table]) -> Bool {
  problem.fault == :bad_minimum and any place in tables {
    place.id == problem.id and not (0 <= place.minimum <= place.capacity)
  }
}

pub spec fn is_of_groups(problem: Problem, groups: [Group], guests: [Guest]) -> Bool {
  ids = groups.map(group => group.id)
  (problem.fault == :empty_group_id and problem.id.is_empty() and ids.has(problem.id))
    or is_of_ids(problem, ids, :duplicate_group)
    or is_of_guest_ids(problem, groups.flat_map(group => group.guests), guests, :grouped_twice)
}

pub spec fn is_of_pins(problem: Problem, pins: [Pin], guests: [Guest], tables: [Table]) -> Bool {
  is_of_guest_ids(problem, pins.map(pin => pin.guest), guests, :pinned_twice)
    or (problem.fault == :unknown_table
      and not is_table(problem.id, tables)
      and any pin in pins { pin.table_id == problem.id })
}

pub spec fn is_of_guest_ids(
  problem: Problem,
  ids: [Text],
  guests: [Guest],
  if_repeated: Fault,
) -> Bool {
  (problem.fault == :unknown_guest and ids.has(problem.id) and not is_guest(problem.id, guests))
    or is_of_ids(problem, ids, if_repeated)
}

pub spec fn is_of_adults(problem: Problem, guest: Guest, guests: [Guest]) -> Bool {
  match problem.fault {
    :not_a_child =>
      problem.id == guest.id and not guest.is_young_child and not guest.adults.is_empty()
    :unknown_guest => guest.adults.has(problem.id) and not is_guest(problem.id, guests)
    :adult_is_child => guest.adults.has(problem.id) and is_child(problem.id, guests)
    else => false
  }
}

pub spec fn is_of_pair(problem: Problem, pair: Pair, guests: [Guest]) -> Bool {
  match problem.fault {
    :paired_with_self => problem.id == pair.first and problem.id == pair.second
    :unknown_guest =>
      (problem.id == pair.first or problem.id == pair.second) and not is_guest(problem.id, guests)
    else => false
  }
}

pub spec fn is_of_wish(problem: Problem, wish: Wish, guests: [Guest]) -> Bool {
  match wish {
    :together(pair) => is_of_pair(problem, pair, guests)
    :near_family(limit) | :away_from_speakers(limit) => problem.fault == :unknown_guest
      and problem.id == limit.guest
      and not is_guest(problem.id, guests)
  }
}

pub spec fn listed_ids(earlier: Earlier) -> [Text] {
  earlier.seats.map(seat => seat.guest) + earlier.unplaced
}

spec fn is_table(id: Str, tables: [Table]) -> Bool {
  any place in tables { place.id == id }
}

spec fn is_child(id: Str, guests: [Guest]) -> Bool {
  any guest in guests { guest.id == id and guest.is_young_child }
}

pub proof fn sound_has_no_problem(request: Request) {
  claim if is_sound(request) {
    every problem: Problem { not is_real(problem, request) }
  }
}
