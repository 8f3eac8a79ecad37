// Seats a large family celebration.

import ./costs { Costs }
import ./event { Event }
import ./plan { Plan, moves_of, seats_of, splits_of, unplaced_of }
import ./repair { read_pasts, restore }
import ./request { Problem, Request }
import ./rules
import ./search { improve }
import ./wishes { number_wishes, unmet_wishes }

// Seats the guests, starting from the earlier plan if the request has one.
export fn arrange(request: Request) -> Plan fails Problem {
  spec guests = request.guests()

  claim if succeeds {
    rules.lists_everyone_once(guests, result.seats, result.unplaced)
  }

  claim if succeeds { rules.are_guests(guests, result.unplaced) }
  claim if succeeds { rules.is_within_capacity(request.tables, result.seats) }
  claim if succeeds { rules.children_have_adults(guests, result.seats) }
  claim if succeeds {
    every pair in request.keep_apart { rules.are_apart(pair, result.seats) }
  }

  claim if succeeds {
    every seat in result.seats { rules.is_usable(seat, guests, request.tables) }
  }

  event = Event(request)
  wishes = number_wishes(request, event)
  pasts = read_pasts(request.earlier, event)
  var seating = improve(restore(event, pasts), Costs(request, event, wishes, pasts))
  seating.fill()
  Plan {
    seats: seats_of(seating),
    unplaced: unplaced_of(seating),
    moves: moves_of(request.earlier, seating),
    unmet_wishes: unmet_wishes(wishes, seating),
    split_households: splits_of(request, seating),
  }
}
