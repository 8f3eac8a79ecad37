// Compares the search with trying every seating of a small event. The search may miss the best one
// in general, so the events are fixed ones.

import random
import /request { Earlier, Request, Seat }
import /tableplan { arrange }
import ./model { coming, is_allowed }
import ./random_events { random_event }
import ./samples { home }

// The search once missed the best seating for those after the first hundred.
const seeds: List<Int> = List.filled_by(100, seed => Int(seed)) + [153, 443, 622, 852, 978]

fn allowed_seatings(request: Request) -> List<List<Seat>> {
  var seatings: List<List<Seat>> = [[]]

  // With the adults first, a seating that's allowed stays so as its last guests are taken away.
  for guest in coming(request).sorted_by(guest => guest.is_young_child) {
    for at in 0..seatings.size {
      for place in request.tables {
        seats = seatings[at] + [Seat { guest: guest.id, table_id: place.id }]
        if is_allowed(request, seats) { seatings.push(seats) }
      }
    }
  }

  seatings
}

fn count_splits(request: Request, seats: [Seat]) -> Int {
  request.households.sum(household => {
    own = seats.filter(seat => household.guests.any(guest => guest.id == seat.guest))
    max(Set.of(own.map(seat => seat.table_id)).size - 1, 0)
  })
}

test "as many are seated as can be, and if that's everyone, with the fewest splits" {
  var rng = random.new(each(seeds))
  request = random_event(edit rng, 7, 3)
  seatings = allowed_seatings(request)
  plan = arrange(request)
  expect seatings.all(seats => seats.size <= plan.seats.size)

  if plan.unplaced.is_empty() {
    full = seatings.filter(seats => seats.size == plan.seats.size)
    expect full.all(seats => count_splits(request, seats) >= count_splits(request, plan.seats))
  }
}

test "with no households to keep together, a repair seats everyone with the fewest moves" {
  var rng = random.new(each(seeds))
  var request = random_event(edit rng, 7, 3)
  request.households =
    request.households.flat_map(household => household.guests.map(guest => home([guest])))

  // One guest has replied late, and the others were seated with no regard for the rules.
  guests = coming(request)
  for at in 1..guests.size {
    request.earlier.seats.push(Seat { guest: guests[at].id, table_id: "t{rng.below(3)}" })
  }

  plan = arrange(request)
  for seats in allowed_seatings(request) {
    if seats.size < guests.size { continue }
    expect plan.unplaced == []
    expect plan.moves.size <= request.earlier.seats.count(seat => not seats.has(seat))
  }
}
