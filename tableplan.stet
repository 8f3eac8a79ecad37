// Seats a large family celebration.

import ./event { Event }
import ./request { Problem, Request }

// Fails if the request can't be planned as it's written.
export fn validate(request: Request) fails Problem { _ = Event(request) }
