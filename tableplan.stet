// Seats a large family celebration.

import ./costs { Costs }
import ./event { Event }
import ./plan { Plan, moves_of, seats_of, splits_of, unplaced_of }
import ./repair { read_pasts, restore }
import ./request { Problem, Request }
import ./search { improve }
import ./wishes { number_wishes, unmet_wishes }

// Seats the guests, starting from the earlier plan if the request has one.
export fn arrange(request: Request) -> Plan fails Problem {
  event = Event(request)
  wishes = number_wishes(request, event)
  pasts = read_pasts(request.earlier, event)
  var seating = improve(restore(event, pasts), Costs(request, event, wishes, pasts))
  seating.fill()
  Plan {
    seats: seats_of(seating),
    unplaced: unplaced_of(seating),
    moves: moves_of(request.earlier, seating),
    unmet_wishes: unmet_wishes(wishes, seating),
    split_households: splits_of(request, seating),
  }
}
