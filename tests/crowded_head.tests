// Drawn repairs in which more guests want the head table than it seats. The search may miss the
// best one in general, so the events are fixed ones.

import random
import /request { Household, Request, Seat }
import /tableplan { arrange }
import ./model { family_households, is_allowed, is_at_head }
import ./random_events { crowded_head }
import ./samples { seats_at }

fn crowded(seed: Int) -> Request {
  var rng = random.new(seed)
  crowded_head(edit rng)
}

// Returns every allowed seating of the plan's guests that has the given seats.
fn reseatings(request: Request, plan: [Seat], given: List<Seat>) -> List<List<Seat>> {
  var seatings: List<List<Seat>> = [[]]
  for guest in request.guests().sorted_by(guest => guest.is_young_child) {
    if not plan.any(seat => seat.guest == guest.id) { continue }

    var choices = given.filter(seat => seat.guest == guest.id)
    if choices.is_empty() {
      choices = request.tables.map(place => Seat { guest: guest.id, table_id: place.id })
    }

    seatings = seatings
      .flat_map(seats => choices.map(seat => seats + [seat]))
      .filter(seats => is_allowed(request, seats))
  }

  seatings
}

fn ids_of(households: [Household]) -> List<Text> {
  households.flat_map(household => household.guests.map(guest => guest.id))
}

fn is_whole_at_head(household: Household, request: Request, seats: [Seat]) -> Bool {
  household.guests.all(guest => is_at_head(guest.id, request, seats))
}

test "a household of the family that's whole at Head stays there, unless that costs a seat" {
  request = crowded(each(0..300))
  plan = arrange(request).seats
  whole = family_households(request)
    .filter(household => is_whole_at_head(household, request, request.earlier.seats))
  if whole.all(household => is_whole_at_head(household, request, plan)) { return }

  expect reseatings(request, plan, seats_at("Head", ids_of(whole))).first() is none
}

test "one that has grown only leaves if it can't be whole beside those of them who are at Head" {
  request = crowded(each(0..300))
  plan = arrange(request).seats
  households = family_households(request)
  staying = ids_of(households).filter(id => is_at_head(id, request, plan))
  for household in households {
    has_left = household.guests.any(guest => {
      guest.honor == :family
        and is_at_head(guest.id, request, request.earlier.seats)
        and not is_at_head(guest.id, request, plan)
    })

    if has_left {
      expect reseatings(request, plan, seats_at("Head", staying + ids_of([household]))).first()
        is none
    }
  }
}
