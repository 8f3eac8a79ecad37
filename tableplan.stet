// Seats a large family celebration.

import ./event { Event }
import ./plan { Plan, seats_of, unplaced_of }
import ./request { Problem, Request }
import ./seating { Seating }

// Seats the guests.
export fn arrange(request: Request) -> Plan fails Problem {
  event = Event(request)
  var seating = Seating(event)
  seating.fill()
  Plan { seats: seats_of(seating), unplaced: unplaced_of(seating) }
}
