// Starts a new plan from an earlier one.

part proofs/repair

import ./costs { Costs }
import ./event { Event, lists_only }
import ./faults
import ./goal { Goal }
import ./head_table { avoid_thin_tables, search_from }
import ./plan
import ./request { Earlier, Guest, Request, Seat, Table }
import ./roster { Roster }
import ./rules
import ./search { improve }
import ./seating { Seating }

// What the earlier plan had for a guest. With no earlier plan, everyone is unlisted.
pub type Past =
  | unlisted
  | unplaced
  | seated(Size)
  | table_removed
  // A young child with no named adult left at their table, where someone has just cancelled. One
  // who is now pinned to another table has to move like anyone else, and so isn't stranded.
  | stranded(Size)

pub fn Past.had_seat(self) -> Bool { self is :seated(_) | :table_removed }

pub fn Past.earlier_table(self) -> Size? {
  if self is :seated(at) | :stranded(at) { at } else { none }
}

// Returns each guest's past. A guest who is no longer in the request is taken to have cancelled.
pub fn read_pasts(earlier: Earlier, event: Event) -> List<Past> {
  claim if succeeds { faults.are_sound_ids(faults.listed_ids(earlier)) }
  claim if fails problem {
    faults.is_of_ids(problem, faults.listed_ids(earlier), :listed_twice)
  }

  claim if succeeds { result.size == event.guests.size }
  claim if succeeds {
    every number, guest in event.guests {
      if result[number] is :stranded(at) { is_stranded_at(guest, at, earlier.seats, event) }
    }
  }

  claim if succeeds {
    nobody_is_unlisted(result, event) == rules.nobody_is_late(event.guests, earlier)
  }

  claim if succeeds and fits(earlier, event) { may_all_stay(result, event) }
  claim if succeeds and fits(earlier, event) { follow_seats(result, earlier.seats, event) }

  listed = listed_pasts(earlier, event)
  var pasts = copy listed
  for guest, past in listed {
    // These are what the lemmas below start from.
    invariant pasts.size == listed.size and pasts[guest..] == listed[guest..]
    invariant every done in 0..guest { is_marked(pasts[done], done, listed, earlier.seats, event) }
    invariant every at in 0..event.tables.size {
      pasts.count(each => each == :seated(at)) <= listed.count(each => each == :seated(at))
    }

    if past is :seated(at)
        and event.admits(guest, at)
        and lacks_adult(guest, at, listed, event)
        and has_cancellation(at, earlier.seats, event) {
      pasts[guest] = :stranded(at)
    }
  }

  // Without this, the claim about stranded children takes a long search.
  proof marking_strands_rightly(pasts, listed, earlier, event)
  proof if fits(earlier, event) { marking_lets_all_stay(pasts, listed, earlier, event) }
  proof if fits(earlier, event) { marking_follows_seats(pasts, listed, earlier, event) }
  pasts
}

// Returns what the earlier plan says of each guest who is coming.
fn listed_pasts(earlier: Earlier, event: Event) -> List<Past> {
  claim if succeeds { faults.are_sound_ids(faults.listed_ids(earlier)) }
  claim if fails problem {
    faults.is_of_ids(problem, faults.listed_ids(earlier), :listed_twice)
  }

  claim if succeeds { are_listed(result, earlier, event) }

  listed = Roster(earlier.seats.map(seat => seat.guest) + earlier.unplaced, :listed_twice)
  prove every position, seat in earlier.seats { listed.ids[position] == seat.guest }

  var pasts = List.filled(event.guests.size, Past.unlisted)
  for position, id in earlier.unplaced {
    invariant lists_unplaced(pasts, earlier.unplaced[..position], event)

    invariant come_from_unplaced(pasts, earlier.unplaced, event)

    if event.coming_guest(id) is some(guest) { pasts[guest] = :unplaced }
  }

  for position, seat in earlier.seats {
    invariant lists_seats(pasts, earlier.seats[..position], event)
    invariant come_from_seats(pasts, earlier.seats, event)
    invariant count_seats(pasts, earlier.seats[..position], event)

    guest = event.coming_guest(seat.guest) else continue
    pasts[guest] = if event.table_roster.find(seat.table_id) is some(at) {
      :seated(at)
    } else {
      :table_removed
    }
  }

  pasts
}

fn lacks_adult(guest: Size, at: Size, pasts: [Past], event: Event) -> Bool {
  event.guests[guest].is_young_child
    and not event.adults[guest].any(adult => pasts[adult] == :seated(at))
}

// A request can't show whom a child used to name, so anyone who cancels may have been their adult.
fn has_cancellation(at: Size, seats: [Seat], event: Event) -> Bool {
  proved require at < event.tables.size
  claim result == rules.has_cancellation(event.tables[at].id, event.guests, seats)

  seats.any(seat => seat.table_id == event.tables[at].id and event.coming_guest(seat.guest) is none)
}

// Puts the guests back where they were, as far as the rules allow. If nothing but cancellations
// has happened, they're fixed there, and only those who were unplaced can still be given seats. One
// of those may be a stranded child's adult, so the child can have their own seat back, but no
// other. Only `mend` may then move anyone.
pub fn restore(event: Event, pasts: [Past]) -> Seating {
  proved require pasts.size == event.guests.size
  claim identical(result.event, event)
  claim every number, guest in event.guests {
    if result.is_fixed[number] and result.table_of[number] is none { guest.has_cancelled }
  }

  claim every number, past in pasts {
    if result.tied_to[number] is some(at) {
      past == :stranded(at) and nobody_is_unlisted(pasts, event)
    }
  }

  claim if may_all_stay(pasts, event) { is_seated_as_before(result, pasts) }
  claim if may_all_stay(pasts, event) and nobody_is_unlisted(pasts, event) {
    is_fixed_as_before(result, pasts)
  }

  var seating = seat_as_before(event, pasts)
  if needs_repair(seating, pasts) { return seating }

  for guest, past in pasts {
    match past {
      :unplaced => {}
      :stranded(at) => seating.tie(guest, at)
      else => seating.fix(guest)
    }
  }

  seating
}

fn seat_as_before(event: Event, pasts: [Past]) -> Seating {
  proved require pasts.size == event.guests.size
  claim identical(result.event, event)
  claim every number, guest in event.guests {
    result.is_fixed[number] == guest.has_cancelled
      and result.tied_to[number] is none
      and (pasts[number] is :seated(_) or result.table_of[number] is none)
  }

  claim if may_all_stay(pasts, event) { is_seated_as_before(result, pasts) }

  var seating = Seating(event)
  seat_again(edit seating, pasts, children: false)
  seat_again(edit seating, pasts, children: true)
  seating
}

// Gives the adults, or else the children, their earlier seats where the rules allow it.
fn seat_again(edit seating: Seating, pasts: [Past], children: Bool) {
  proved require pasts.size == seating.table_of.size
  claim every guest, past in pasts {
    if past is not :seated(_) { seating.table_of[guest] == (old seating).table_of[guest] }
  }

  spec is_ready = may_all_stay(pasts, (old seating).event)
    and is_partly_restored(old seating, pasts, if children { pasts.size } else { 0 }, 0)
  claim if is_ready {
    is_partly_restored(seating, pasts, pasts.size, if children { pasts.size } else { 0 })
  }

  for guest, past in pasts {
    invariant if is_ready {
      is_partly_restored(
        seating,
        pasts,
        if children { pasts.size } else { guest },
        if children { guest } else { 0 },
      )
    }

    if past is :seated(at) and seating.event.guests[guest].is_young_child == children {
      prove if is_ready { may_stay(guest, at, pasts, seating.event) }
      prove if is_ready { seating.has_room(at) } by {
        counts_fewer(seating.table_of, pasts, at, guest)
      }

      _ = seating.seat(guest, at)
    }
  }
}

// Says whether someone has replied late, or can't have their seat for a reason other than a
// cancellation.
fn needs_repair(seating: Seating, pasts: [Past]) -> Bool {
  proved require pasts.size == seating.table_of.size
  claim result == any guest, past in pasts {
    seating.is_waiting(guest) and past is not :unplaced | :stranded(_)
  }

  for guest, past in pasts {
    if seating.is_waiting(guest) and past is not :unplaced | :stranded(_) { return true }
  }

  false
}

// Searches on from a restored seating. The costs should keep a guest from giving up their seat for
// newcomers, but that isn't proved. If one does, this searches again with everyone fixed where they
// were.
pub fn rearrange(take restored: Seating, pasts: [Past], costs: Costs) -> Seating {
  proved require pasts.size == restored.table_of.size
  spec start = old restored

  claim identical(result.event, start.event) and result.tied_to == start.tied_to
  claim if is_seated_as_before(start, pasts) { is_still_seated(result, pasts) }
  claim if is_fixed_as_before(start, pasts) { is_fixed_as_before(result, pasts) }
  claim every guest, place in result.table_of {
    if result.is_fixed[guest] and place is none {
      start.is_fixed[guest] and start.table_of[guest] is none
    }
  }

  improved = search_from(restored, costs)
  if not costs_a_seat(restored, improved, pasts) { return improved }

  restored.fix_seated()
  improve(restored, costs, Goal { dues: costs.head.dues_from_earlier_plan() })
}

// Says whether all that calls for a repair is a thin table that the earlier plan doesn't list. A
// request can't show that a minimum was raised, so one in which anyone has just cancelled is a
// cancellation alone.
pub fn needs_only_mending(earlier: Earlier, restored: Seating, pasts: [Past]) -> Bool {
  proved require pasts.size == restored.table_of.size
  claim if result {
    rules.asks_for_mending(restored.event.guests, restored.event.tables, earlier)
  }

  event = restored.event
  not needs_repair(restored, pasts)
    and earlier.seats.all(seat => event.coming_guest(seat.guest) is not none)
    and earlier.unplaced.all(id => event.coming_guest(id) is not none)
    and event.tables.any(
      place => was_thin(place, earlier) and not earlier.thin_tables.has(place.id)
    )
}

// This goes by today's minimum.
fn was_thin(place: Table, earlier: Earlier) -> Bool {
  place.minimum > 0 and place.is_thin_with(earlier.seats.count(seat => seat.table_id == place.id))
}

// Returns a repair in place of `unmoved`, if moving guests can leave fewer thin tables, apart from
// those that the earlier plan lists. One that can't be mended is no reason to move anyone for a
// waiting guest, or for a listed table.
pub fn mend(take unmoved: Seating, earlier: Earlier, pasts: [Past], costs: Costs) -> Seating {
  proved require pasts.size == unmoved.table_of.size and fixes_nobody_out(unmoved)
  claim identical(result.event, (old unmoved).event) and fixes_nobody_out(result)
  claim result.tied_to == (old unmoved).tied_to
  claim if is_still_seated(old unmoved, pasts) { is_still_seated(result, pasts) }

  listed = unmoved.thin_tables().filter(at => {
    place = unmoved.event.tables[at]
    was_thin(place, earlier) and earlier.thin_tables.has(place.id)
  })

  thin_count = count_thin_besides(listed, unmoved)
  if thin_count == 0 { return unmoved }

  var start = unmoved
  for guest, place in unmoved.table_of {
    if place is not none { start.unfix(guest) }
  }

  // As in `rearrange`, the costs should keep everyone seated, but that isn't proved.
  repaired = avoid_thin_tables(start, costs, :weighed)
  if not seats_all_who_had_one(repaired, pasts) { return unmoved }
  if count_thin_besides(listed, repaired) < thin_count { return repaired }
  if repaired.table_of == unmoved.table_of { return unmoved }

  // Waiting guests or a listed table may have been given what would have mended another.
  for guest, place in unmoved.table_of {
    if place is none { start.fix(guest) }
  }

  tried = avoid_thin_tables(start, costs, :weighed_except(listed))
  if count_thin_besides(listed, tried) < thin_count { repaired } else { unmoved }
}

fn count_thin_besides(listed: [Size], seating: Seating) -> Int {
  seating.thin_tables().count(at => not listed.has(at))
}

// Says whether a guest has lost their seat, though the earlier seats were all still possible.
fn costs_a_seat(restored: Seating, improved: Seating, pasts: [Past]) -> Bool {
  proved require pasts.size == restored.table_of.size and pasts.size == improved.table_of.size
  claim if is_seated_as_before(restored, pasts) { result == not is_still_seated(improved, pasts) }

  seats_all_who_had_one(restored, pasts) and not seats_all_who_had_one(improved, pasts)
}

// A stranded child doesn't count.
pub fn seats_all_who_had_one(seating: Seating, pasts: [Past]) -> Bool {
  proved require pasts.size == seating.table_of.size
  claim result == every guest, past in pasts {
    if past.had_seat() { seating.table_of[guest] is not none }
  }

  for guest, past in pasts {
    if past.had_seat() and seating.table_of[guest] is none { return false }
  }

  true
}
