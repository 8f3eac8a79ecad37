// Starts a new plan from an earlier one.

import ./event { Event }
import ./request { Earlier, Problem }
import ./seating { Seating }

// What the earlier plan had for a guest. With no earlier plan, everyone is unlisted.
pub type Past =
  | unlisted
  | unplaced
  | seated(Size)
  | table_removed
  // A young child whom a cancellation has left without a named adult at their table.
  | stranded(Size)

// Returns each guest's past. A guest who is no longer in the request is taken to have cancelled.
pub fn read_pasts(earlier: Earlier, event: Event) -> List<Past> {
  var listed = Set<Text>()
  for id in earlier.seats.map(seat => seat.guest) + earlier.unplaced {
    if listed.has(id) { fail Problem { fault: :listed_twice, id } }
    listed.add(id)
  }

  var pasts = List.filled(event.guests.size, Past.unlisted)
  for id in earlier.unplaced {
    if event.coming_guest(id) is some(guest) { pasts[guest] = :unplaced }
  }

  var has_cancellation = List.filled(event.tables.size, false)
  for seat in earlier.seats {
    match (event.coming_guest(seat.guest), event.table_roster.find(seat.table_id)) {
      (some(guest), some(at)) => pasts[guest] = :seated(at)
      (some(guest), none) => pasts[guest] = :table_removed
      (none, some(at)) => has_cancellation[at] = true
      (none, none) => {}
    }
  }

  for child in 0..pasts.size {
    if pasts[child] is :seated(at)
        and has_cancellation[at]
        and lacks_adult(child, at, pasts, event) {
      pasts[child] = :stranded(at)
    }
  }

  pasts
}

fn lacks_adult(guest: Size, at: Size, pasts: [Past], event: Event) -> Bool {
  event.guests[guest].is_young_child
    and not event.adults[guest].any(adult => pasts[adult] == :seated(at))
}

// Puts the guests back where they were, as far as the rules allow. If nothing but cancellations
// has happened, they're fixed there, and only those who were unplaced can still be given seats.
pub fn restore(event: Event, pasts: [Past]) -> Seating {
  claim identical(result.event, event)

  var seating = Seating(event)
  for guest, past in pasts {
    if past is :seated(at) and not event.guests[guest].is_young_child {
      _ = seating.seat(guest, at)
    }
  }

  for guest, past in pasts {
    if past is :seated(at) and event.guests[guest].is_young_child { _ = seating.seat(guest, at) }
  }

  if needs_repair(seating, pasts) { return seating }

  for guest, past in pasts {
    if past != :unplaced { seating.fix(guest) }
  }

  seating
}

// Says whether someone has replied late, or can't have their seat for a reason other than a
// cancellation.
fn needs_repair(seating: Seating, pasts: [Past]) -> Bool {
  for guest, past in pasts {
    if seating.is_waiting(guest) and past is not :unplaced | :stranded(_) { return true }
  }

  false
}
