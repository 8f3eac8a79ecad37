// Seats a large family celebration.

import ./costs { Costs }
import ./event { Event }
import ./plan { Plan, seats_of, split_households, unplaced_of }
import ./request { Problem, Request }
import ./search { improve }
import ./seating { Seating }

// Seats the guests.
export fn arrange(request: Request) -> Plan fails Problem {
  event = Event(request)
  var seating = improve(Seating(event), Costs(request, event))
  seating.fill()
  Plan {
    seats: seats_of(seating),
    unplaced: unplaced_of(seating),
    split_households: split_households(request, seating),
  }
}
