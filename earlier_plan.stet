// Reads the earlier plan, and says what it had for each guest.

part proofs/earlier_plan

import ./event { Event }
import ./faults
import ./request { Earlier, Guest, Seat }
import ./roster { Roster }
import ./rules

// What the earlier plan had for a guest. With no earlier plan, everyone is unlisted.
pub type Past =
  | unlisted
  | unplaced
  | seated(Size)
  | table_removed
  // A young child with no named adult left at their table, where someone has just cancelled. One
  // who is now pinned to another table has to move like anyone else, and so isn't stranded.
  | stranded(Size)

pub fn Past.had_seat(self) -> Bool { self is :seated(_) | :table_removed }

pub fn Past.earlier_table(self) -> Size? {
  if self is :seated(at) | :stranded(at) { at } else { none }
}

// Returns each guest's past. A guest who is no longer in the request is taken to have cancelled.
pub fn read_pasts(earlier: Earlier, event: Event) -> List<Past> {
  claim if succeeds { faults.are_sound_ids(faults.listed_ids(earlier)) }
  claim if fails problem {
    faults.is_of_ids(problem, faults.listed_ids(earlier), :listed_twice)
  }

  claim if succeeds { result.size == event.guests.size }
  claim if succeeds {
    every number, guest in event.guests {
      if result[number] is :stranded(at) { is_stranded_at(guest, at, earlier.seats, event) }
    }
  }

  claim if succeeds {
    nobody_is_unlisted(result, event) == rules.nobody_is_late(event.guests, earlier)
  }

  claim if succeeds and fits(earlier, event) { may_all_stay(result, event) }
  claim if succeeds and fits(earlier, event) { follow_seats(result, earlier.seats, event) }

  recorded = recorded_pasts(earlier, event)
  var pasts = copy recorded
  for guest, past in recorded {
    // These are what the lemmas below start from.
    invariant pasts.size == recorded.size and pasts[guest..] == recorded[guest..]
    invariant every done in 0..guest {
      is_marked(pasts[done], done, recorded, earlier.seats, event)
    }

    invariant every at in 0..event.tables.size {
      pasts.count(each => each == :seated(at)) <= recorded.count(each => each == :seated(at))
    }

    if past is :seated(at)
        and event.admits(guest, at)
        and lacks_adult(guest, at, recorded, event)
        and has_cancellation(at, earlier.seats, event) {
      pasts[guest] = :stranded(at)
    }
  }

  // Without this, the claim about stranded children takes a long search.
  proof marking_strands_rightly(pasts, recorded, earlier, event)
  proof if fits(earlier, event) { marking_lets_all_stay(pasts, recorded, earlier, event) }
  proof if fits(earlier, event) { marking_follows_seats(pasts, recorded, earlier, event) }
  pasts
}

// Returns what the earlier plan says of each guest who is coming, with nobody yet marked as
// stranded.
fn recorded_pasts(earlier: Earlier, event: Event) -> List<Past> {
  claim if succeeds { faults.are_sound_ids(faults.listed_ids(earlier)) }
  claim if fails problem {
    faults.is_of_ids(problem, faults.listed_ids(earlier), :listed_twice)
  }

  claim if succeeds { are_recorded(result, earlier, event) }

  roster = Roster(earlier.seats.map(seat => seat.guest) + earlier.unplaced, :listed_twice)
  prove every position, seat in earlier.seats { roster.ids[position] == seat.guest }

  var pasts = List.filled(event.guests.size, Past.unlisted)
  for position, id in earlier.unplaced {
    invariant lists_unplaced(pasts, earlier.unplaced[..position], event)

    invariant come_from_unplaced(pasts, earlier.unplaced, event)

    if event.coming_guest(id) is some(guest) { pasts[guest] = :unplaced }
  }

  for position, seat in earlier.seats {
    invariant lists_seats(pasts, earlier.seats[..position], event)
    invariant come_from_seats(pasts, earlier.seats, event)
    invariant count_seats(pasts, earlier.seats[..position], event)

    guest = event.coming_guest(seat.guest) else continue
    pasts[guest] = if event.table_roster.find(seat.table_id) is some(at) {
      :seated(at)
    } else {
      :table_removed
    }
  }

  pasts
}

fn lacks_adult(guest: Size, at: Size, pasts: [Past], event: Event) -> Bool {
  event.guests[guest].is_young_child
    and not event.adults[guest].any(adult => pasts[adult] == :seated(at))
}

// A request can't show whom a child used to name, so anyone who cancels may have been their adult.
fn has_cancellation(at: Size, seats: [Seat], event: Event) -> Bool {
  proved require at < event.tables.size
  claim result == rules.has_cancellation(event.tables[at].id, event.guests, seats)

  seats.any(seat => seat.table_id == event.tables[at].id and event.coming_guest(seat.guest) is none)
}
