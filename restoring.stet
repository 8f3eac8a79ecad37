// Gives the guests their earlier seats, as the seating that every search starts from.

part proofs/restoring

import ./earlier_plan { Past, may_all_stay, may_stay, nobody_is_unlisted }
import ./event { Event }
import ./seating { Seating }

// Puts the guests back where they were, as far as the rules allow. If nothing but cancellations
// has happened, they're fixed there, and only those who were unplaced can still be given seats. One
// of those may be a stranded child's adult, so the child can have their own seat back, but no
// other. Only `mend` may then move anyone.
pub fn restore(event: Event, pasts: [Past]) -> Seating {
  proved require pasts.size == event.guests.size
  claim identical(result.event, event)
  claim fixes_nobody_out(result)
  claim every number, past in pasts {
    if result.tied_to[number] is some(at) {
      past == :stranded(at) and nobody_is_unlisted(pasts, event)
    }
  }

  claim if may_all_stay(pasts, event) { is_seated_as_before(result, pasts) }
  claim if may_all_stay(pasts, event) and nobody_is_unlisted(pasts, event) {
    is_fixed_as_before(result, pasts)
  }

  var seating = seat_as_before(event, pasts)
  if needs_repair(seating, pasts) { return seating }

  for guest, past in pasts {
    match past {
      :unplaced => {}
      :stranded(at) => seating.tie(guest, at)
      else => seating.fix(guest)
    }
  }

  seating
}

fn seat_as_before(event: Event, pasts: [Past]) -> Seating {
  proved require pasts.size == event.guests.size
  claim identical(result.event, event)
  claim every number, guest in event.guests {
    result.is_fixed[number] == guest.has_cancelled
      and result.tied_to[number] is none
      and (pasts[number] is :seated(_) or result.table_of[number] is none)
  }

  claim if may_all_stay(pasts, event) { is_seated_as_before(result, pasts) }

  var seating = Seating(event)
  seat_again(edit seating, pasts, children: false)
  seat_again(edit seating, pasts, children: true)
  seating
}

// Gives the adults, or else the children, their earlier seats where the rules allow it.
fn seat_again(edit seating: Seating, pasts: [Past], children: Bool) {
  proved require pasts.size == seating.table_of.size
  claim every guest, past in pasts {
    if past is not :seated(_) { seating.table_of[guest] == (old seating).table_of[guest] }
  }

  spec is_ready = may_all_stay(pasts, (old seating).event)
    and is_partly_restored(old seating, pasts, if children { pasts.size } else { 0 }, 0)
  claim if is_ready {
    is_partly_restored(seating, pasts, pasts.size, if children { pasts.size } else { 0 })
  }

  for guest, past in pasts {
    invariant if is_ready {
      is_partly_restored(
        seating,
        pasts,
        if children { pasts.size } else { guest },
        if children { guest } else { 0 },
      )
    }

    if past is :seated(at) and seating.event.guests[guest].is_young_child == children {
      prove if is_ready { may_stay(guest, at, pasts, seating.event) }
      prove if is_ready { seating.has_room(at) } by {
        counts_fewer(seating.table_of, pasts, at, guest)
      }

      _ = seating.seat(guest, at)
    }
  }
}

// Says whether someone has replied late, or can't have their seat for a reason other than a
// cancellation.
pub fn needs_repair(seating: Seating, pasts: [Past]) -> Bool {
  proved require pasts.size == seating.table_of.size
  claim result == any guest, past in pasts {
    seating.is_waiting(guest) and past is not :unplaced | :stranded(_)
  }

  for guest, past in pasts {
    if seating.is_waiting(guest) and past is not :unplaced | :stranded(_) { return true }
  }

  false
}

// A stranded child doesn't count.
pub fn seats_all_who_had_one(seating: Seating, pasts: [Past]) -> Bool {
  proved require pasts.size == seating.table_of.size
  claim result == every guest, past in pasts {
    if past.had_seat() { seating.table_of[guest] is not none }
  }

  for guest, past in pasts {
    if past.had_seat() and seating.table_of[guest] is none { return false }
  }

  true
}
