// Seats a large family celebration.

import ./costs { Costs }
import ./event { Event }
import ./plan { Plan, seats_of, split_households, unplaced_of }
import ./request { Problem, Request }
import ./search { improve }
import ./seating { Seating }
import ./wishes { number_wishes, unmet_wishes }

// Seats the guests.
export fn arrange(request: Request) -> Plan fails Problem {
  event = Event(request)
  wishes = number_wishes(request, event)
  var seating = improve(Seating(event), Costs(request, event, wishes))
  seating.fill()
  Plan {
    seats: seats_of(seating),
    unplaced: unplaced_of(seating),
    unmet_wishes: unmet_wishes(wishes, seating),
    split_households: split_households(request, seating),
  }
}
