// Drawn repairs in which more guests want the head table than it seats. The search may miss the
// best one in general, so the events are fixed ones.

import random
import /request { Household, Request, Seat }
import /tableplan { arrange }
import ./model { family_households, is_at_head, relatives_at_head, reseat }
import ./random_events { crowded_head }
import ./samples { adults, seats_at }

// From seed 300 on, Head is full of the family, and its first household is three larger.
fn crowded(seed: Int) -> Request {
  var rng = random.new(seed)
  var request = crowded_head(edit rng)
  if seed < 300 { return request }

  request.households[0].guests += adults(["Ana", "Beto", "Cruz"]).guests
  request.earlier.seats += seats_at("Head", ["Ana", "Beto", "Cruz"])
  at_head = request.earlier.seats.filter(seat => seat.table_id == "Head").map(seat => seat.guest)
  request.tables[0].capacity = at_head.size
  for edit household in request.households {
    for edit guest in household.guests {
      if at_head.has(guest.id) { guest.honor = :family }
    }
  }

  request
}

fn ids_of(households: [Household]) -> List<Text> {
  households.flat_map(household => household.guests.map(guest => guest.id))
}

fn is_whole_at_head(household: Household, request: Request, seats: [Seat]) -> Bool {
  household.guests.all(guest => is_at_head(guest.id, request, seats))
}

test "a household of the family that's whole at Head stays there, unless that costs a seat" {
  request = crowded(each(0..450))
  plan = arrange(request).seats
  whole = family_households(request)
    .filter(household => is_whole_at_head(household, request, request.earlier.seats))
  if reseat(request, plan, at_head: ids_of(whole)) is none { return }

  expect whole.all(household => is_whole_at_head(household, request, plan))
}

test "a household that has grown only leaves Head if it can't be whole beside the family there" {
  request = crowded(each(0..450))
  plan = arrange(request).seats
  for household in family_households(request) {
    has_left = household.guests.any(guest => {
      guest.honor == :family
        and is_at_head(guest.id, request, request.earlier.seats)
        and not is_at_head(guest.id, request, plan)
    })

    if has_left {
      at_head = relatives_at_head(request, plan) + ids_of([household])
      expect reseat(request, plan, at_head) == none
    }
  }
}

test "the family's households all have Head, if its free seats are enough for those who are late" {
  request = crowded(each(0..450))
  (earlier, plan) = (request.earlier.seats, arrange(request).seats)
  relatives = ids_of(family_households(request))
  if earlier.any(seat => relatives.has(seat.guest) and seat.table_id != "Head") { return }

  were_there = earlier.filter(seat => seat.table_id == "Head").map(seat => seat.guest)
  if reseat(request, plan, at_head: relatives + were_there) is none { return }

  expect plan.size < request.guests().size or relatives_at_head(request, plan) == relatives
}
