// Small, crowded events, in which the rules often get in each other's way.

import random { Rng }
import /request { Group, Guest, Honor, Household, Limit, Pair, Pin, Position, Request, Table, Wish }
import ./samples { adult, child, clan, head_lily_and_rose, home, seats_at, spot }

const languages: List<Text> = ["Spanish", "English", "ASL"]

pub fn random_event(edit rng: Rng, guest_count: Size, table_count: Size) -> Request {
  var guests = List.filled_by(guest_count, number => Guest { id: "g{number}" })
  for edit guest in guests {
    guest.is_young_child = rng.chance(0.25)
    guest.has_cancelled = rng.chance(0.1)
    guest.honor = Honor.all[rng.below(Honor.all.size)]
    guest.languages = rng.sample(languages, rng.below(3))
    if rng.chance(0.15) { guest.needs.push("wheelchair") }
  }

  adults = guests.filter(guest => not guest.is_young_child).map(guest => guest.id)
  for edit guest in guests {
    if guest.is_young_child {
      guest.adults = rng.sample(adults, min(rng.below(3) + 1, adults.size))
    }
  }

  var households = List<Household>()
  for guest in guests {
    if households.is_empty() or rng.chance(0.4) {
      households.push(Household { id: guest.id, guests: [] })
    }

    households[households.size - 1].guests.push(guest)
  }

  var tables = List<Table>()
  for number in 0..table_count {
    access: List<Text> = if rng.chance(0.5) { ["wheelchair"] } else { [] }
    tables.push(Table {
      id: "t{number}",
      capacity: rng.below(7),
      position: random_spot(edit rng),
      access,
    })
  }

  var speakers = List<Position>()
  for _ in 0..rng.below(3) { speakers.push(random_spot(edit rng)) }

  var wishes = random_pairs(edit rng, guests).map(pair => Wish.together(pair))
  for guest in guests {
    limit = Limit { guest: guest.id, distance: u32(10 * rng.below(4)) }
    if rng.chance(0.1) { wishes.push(:near_family(limit)) }
    if rng.chance(0.1) { wishes.push(:away_from_speakers(limit)) }
  }

  Request { households, tables, speakers, wishes, keep_apart: random_pairs(edit rng, guests) }
}

fn random_spot(edit rng: Rng) -> Position { spot(10 * rng.between(-2, 2), 10 * rng.below(3)) }

fn random_pairs(edit rng: Rng, guests: [Guest]) -> List<Pair> {
  var pairs = List<Pair>()
  for _ in 0..rng.below(guests.size / 2 + 1) {
    two = rng.sample(guests, 2)
    pairs.push(Pair { first: two[0].id, second: two[1].id })
  }

  pairs
}

// Two to eight guests at one to four tables, with many more pairs to keep apart.
// There's about a seat each, and the best plan often has to leave out one guest to let in others.
pub fn tangled_event(edit rng: Rng) -> Request {
  var request = random_event(edit rng, 2 + rng.below(7), 1 + rng.below(4))
  guests = request.households.flat_map(household => household.guests)
  for _ in 0..rng.below(4) { request.keep_apart += random_pairs(edit rng, guests) }

  share = guests.size.ceil_div(request.tables.size)
  for edit place in request.tables { place.capacity = share + rng.below(3) - 1 }

  if rng.chance(0.5) { request.households = guests.map(guest => home([guest])) }
  request
}

// Replaces the groups, the pins and the reservations. The pins often can't all be met.
pub fn with_choices(take request: Request, edit rng: Rng) -> Request {
  request.groups = List.filled_by(rng.below(3), number => Group { id: "group{number}", guests: [] })
  request.pins = []
  for edit place in request.tables { place.is_reserved = rng.chance(0.2) }

  pin_chance = 0.5 * rng.float()
  for guest in request.guests() {
    if not request.groups.is_empty() and rng.chance(0.4) {
      request.groups[rng.below(request.groups.size)].guests.push(guest.id)
    }

    if rng.choice(request.tables) is some(place)
        and rng.chance(if place.is_reserved { 0.6 } else { pin_chance }) {
      request.pins.push(Pin { guest: guest.id, table_id: place.id })
    }
  }

  request
}

// Replaces the minimums. They often can't all be met.
pub fn with_random_minimums(take request: Request, edit rng: Rng) -> Request {
  for edit place in request.tables {
    place.minimum = max(rng.below(place.capacity + 1), rng.below(place.capacity + 1))
  }

  request
}

// Two or three households, most with family in them, about fill Head, and another may be at Lily.
// Some of them have a late reply, and one more household is all late.
pub fn crowded_head(edit rng: Rng) -> Request {
  var request = Request { households: [], tables: [] }
  at_head = rng.between(2, 3)
  for number in 0..at_head + rng.below(2) {
    var household =
      random_household(edit rng, "h{number}", if number < at_head { 0.7 } else { 0.1 })
    ids = household.guests.map(guest => guest.id)
    request.earlier.seats += seats_at(if number < at_head { "Head" } else { "Lily" }, ids)
    if rng.chance(0.4) {
      var late = if rng.chance(0.3) {
        child("late{number}", [ids[0]])
      } else {
        adult("late{number}")
      }

      if rng.chance(0.5) { late.honor = household.guests[0].honor }
      household.guests.push(late)
    }

    request.households.push(household)
  }

  request.households.push(random_household(edit rng, "new", 0.4))
  taken = request.earlier.seats.count(seat => seat.table_id == "Head")
  request.tables = head_lily_and_rose(taken + rng.below(3), 3 + rng.below(4), 2 + rng.below(3))
  request
}

// One to three adults. If the first is family, the others may be too.
fn random_household(edit rng: Rng, id: Str, family_chance: F64) -> Household {
  var household = clan(id, 1 + rng.below(3))
  if rng.chance(family_chance) {
    for at, edit guest in household.guests {
      if at == 0 or rng.chance(0.5) { guest.honor = :family }
    }
  }

  household
}
