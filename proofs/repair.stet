// Why a cancellation alone moves nobody, and a late reply costs nobody their seat.

part of repair

pub spec fn fits(earlier: Earlier, event: Event) -> Bool {
  rules.have_room(event.tables, event.guests, earlier.seats)
    and rules.still_suit(event.guests, event.tables, event.pins, earlier.seats)
    and rivals_are_apart(earlier.seats, event)
}

pub spec fn rivals_are_apart(seats: [Seat], event: Event) -> Bool {
  every guest, rivals in event.rivals {
    every rival in rivals {
      every one in seats {
        every other in seats {
          if one.guest == event.guests[guest].id
              and other.guest == event.guests[rival].id
              and not event.guests[guest].has_cancelled
              and not event.guests[rival].has_cancelled {
            one.table_id != other.table_id
          }
        }
      }
    }
  }
}

pub spec fn follow_seats(pasts: [Past], seats: [Seat], event: Event) -> Bool {
  pasts.size == event.guests.size and every number, guest in event.guests {
    every seat in seats {
      if seat.guest == guest.id and not guest.has_cancelled {
        match pasts[number] {
          :seated(at) => at < event.tables.size and event.tables[at].id == seat.table_id
          :stranded(at) => at < event.tables.size
            and event.tables[at].id == seat.table_id
            and guest.is_young_child
            and not rules.has_adult_left(guest, seat, event.guests, seats)
          else => false
        }
      }
    }
  }
}

pub spec fn is_stranded_at(child: Guest, at: Size, seats: [Seat], event: Event) -> Bool {
  rules.is_stranded(child, event.guests, seats)
    and at < event.tables.size
    and rules.admits(child, event.tables[at], event.pins)
    and every seat in seats {
      if seat.guest == child.id { seat.table_id == event.tables[at].id }
    }
}

spec fn are_listed(pasts: [Past], earlier: Earlier, event: Event) -> Bool {
  lists_unplaced(pasts, earlier.unplaced, event)
    and lists_seats(pasts, earlier.seats, event)
    and come_from_unplaced(pasts, earlier.unplaced, event)
    and come_from_seats(pasts, earlier.seats, event)
    and count_seats(pasts, earlier.seats, event)
}

spec fn lists_unplaced(pasts: [Past], unplaced: [Text], event: Event) -> Bool {
  pasts.size == event.guests.size and every number, guest in event.guests {
    if unplaced.has(guest.id) and not guest.has_cancelled { pasts[number] != :unlisted }
  }
}

spec fn lists_seats(pasts: [Past], seats: [Seat], event: Event) -> Bool {
  pasts.size == event.guests.size and every number, guest in event.guests {
    every seat in seats {
      if seat.guest == guest.id and not guest.has_cancelled {
        is_past_of(pasts[number], seat, event)
      }
    }
  }
}

spec fn is_past_of(past: Past, seat: Seat, event: Event) -> Bool {
  match past {
    :seated(at) => at < event.tables.size and event.tables[at].id == seat.table_id
    :table_removed => every place in event.tables { place.id != seat.table_id }
    else => false
  }
}

spec fn come_from_unplaced(pasts: [Past], unplaced: [Text], event: Event) -> Bool {
  pasts.size == event.guests.size and every number, guest in event.guests {
    if pasts[number] == :unplaced { unplaced.has(guest.id) }
  }
}

spec fn come_from_seats(pasts: [Past], seats: [Seat], event: Event) -> Bool {
  pasts.size == event.guests.size and every number, guest in event.guests {
    pasts[number] is :unlisted | :unplaced
      or (not guest.has_cancelled and any seat in seats {
        seat.guest == guest.id and is_past_of(pasts[number], seat, event)
      })
  }
}

spec fn count_seats(pasts: [Past], seats: [Seat], event: Event) -> Bool {
  every at, place in event.tables {
    pasts.count(past => past == :seated(at)) <= seats.count(
      seat => seat.table_id == place.id and rules.is_coming(seat.guest, event.guests)
    )
  }
}

spec fn is_marked(past: Past, guest: Int, listed: [Past], seats: [Seat], event: Event) -> Bool {
  0 <= guest < listed.size
    and listed.size == event.guests.size
    and if listed[guest] is :seated(at)
        and at < event.tables.size
        and rules.admits(event.guests[guest], event.tables[at], event.pins)
        and event.guests[guest].is_young_child
        and (every adult in event.adults[guest] { listed[adult] != :seated(at) })
        and rules.has_cancellation(event.tables[at].id, event.guests, seats) {
          past == :stranded(at)
        } else {
          past == listed[guest]
        }
}

pub spec fn nobody_is_unlisted(pasts: [Past], event: Event) -> Bool {
  every number, past in pasts {
    if number < event.guests.size and past == :unlisted { event.guests[number].has_cancelled }
  }
}

proof fn marking_lets_all_stay(pasts: [Past], listed: [Past], earlier: Earlier, event: Event) {
  require fits(earlier, event), are_listed(listed, earlier, event), pasts.size == listed.size
  require every guest, past in pasts { is_marked(past, guest, listed, earlier.seats, event) }
  require every at in 0..event.tables.size {
    pasts.count(each => each == :seated(at)) <= listed.count(each => each == :seated(at))
  }

  claim may_all_stay(pasts, event)
}

proof fn marking_strands_rightly(pasts: [Past], listed: [Past], earlier: Earlier, event: Event) {
  require are_listed(listed, earlier, event), pasts.size == listed.size
  require every guest, past in pasts { is_marked(past, guest, listed, earlier.seats, event) }
  claim every number, guest in event.guests {
    if pasts[number] is :stranded(at) { is_stranded_at(guest, at, earlier.seats, event) }
  }
}

proof fn marking_follows_seats(pasts: [Past], listed: [Past], earlier: Earlier, event: Event) {
  require fits(earlier, event), are_listed(listed, earlier, event), pasts.size == listed.size
  require every guest, past in pasts { is_marked(past, guest, listed, earlier.seats, event) }
  claim follow_seats(pasts, earlier.seats, event)

  // Without these, the claim takes a long search.
  prove every past in listed { past != :table_removed }
  prove every number, guest in event.guests {
    every seat in earlier.seats {
      if seat.guest == guest.id and pasts[number] is :stranded(_) {
        not rules.has_adult_left(guest, seat, event.guests, earlier.seats)
      }
    }
  }
}

// The rules let everyone who was seated stay.
pub spec fn may_all_stay(pasts: [Past], event: Event) -> Bool {
  pasts.size == event.guests.size
    and (every at, place in event.tables {
      pasts.count(past => past == :seated(at)) <= place.capacity
    })
    and every guest, past in pasts {
      match past {
        :seated(at) => may_stay(guest, at, pasts, event)
        :table_removed => false
        :unlisted | :unplaced | :stranded(_) => true
      }
    }
}

spec fn may_stay(guest: Int, at: Size, pasts: [Past], event: Event) -> Bool {
  0 <= guest < pasts.size
    and pasts.size == event.guests.size
    and at < event.tables.size
    and not event.guests[guest].has_cancelled
    and rules.can_use(event.guests[guest], event.tables[at])
    and rules.admits(event.guests[guest], event.tables[at], event.pins)
    and (every rival in event.rivals[guest] { pasts[rival] != :seated(at) })
    and (not event.guests[guest].is_young_child
      or any adult in event.adults[guest] { pasts[adult] == :seated(at) })
}

spec fn seat_in(past: Past) -> Size? {
  if past is :seated(at) { at } else { none }
}

pub spec fn is_seated_as_before(seating: Seating, pasts: [Past]) -> Bool {
  pasts.size == seating.table_of.size and every guest, past in pasts {
    past != :table_removed and seating.table_of[guest] == seat_in(past)
  }
}

pub spec fn is_still_seated(seating: Seating, pasts: [Past]) -> Bool {
  pasts.size == seating.table_of.size and every guest, past in pasts {
    if past is :seated(_) { seating.table_of[guest] is not none }
  }
}

pub spec fn fixes_nobody_out(seating: Seating) -> Bool {
  every number, guest in seating.event.guests {
    if seating.is_fixed[number] and seating.table_of[number] is none { guest.has_cancelled }
  }
}

pub spec fn is_fixed_as_before(seating: Seating, pasts: [Past]) -> Bool {
  pasts.size == seating.table_of.size and every guest, past in pasts {
    match past {
      :unplaced => true
      :stranded(at) => seating.tied_to[guest] == at
      else => seating.is_fixed[guest] and seating.table_of[guest] == seat_in(past)
    }
  }
}

// The adults and the children below these numbers have their earlier seats, and nobody else has
// one.
spec fn is_partly_restored(seating: Seating, pasts: [Past], adults: Int, children: Int) -> Bool {
  pasts.size == seating.table_of.size and every guest, each in seating.event.guests {
    is_done = guest < if each.is_young_child { children } else { adults }
    seating.table_of[guest] == (if is_done { seat_in(pasts[guest]) } else { none })
      and seating.is_fixed[guest] == each.has_cancelled
      and seating.tied_to[guest] is none
  }
}

proof fn counts_fewer(table_of: [Size?], pasts: [Past], at: Size, missing: Int) {
  require table_of.size == pasts.size
  require every guest, place in table_of {
    if place == at { pasts[guest] == :seated(at) }
  }

  claim table_of.count(place => place == at) + Int(
    0 <= missing < pasts.size and table_of[missing] is none and pasts[missing] == :seated(at)
  ) <= pasts.count(past => past == :seated(at))

  if pasts.size > 0 {
    counts_fewer(table_of[..pasts.size - 1], pasts[..pasts.size - 1], at, missing)
  }
}

// Once everyone is settled, only a stranded child's tie can keep a guest from a free seat.
pub proof fn no_seat_is_wasted(request: Request, seats: [Seat], seating: Seating) {
  spec event = seating.event

  require event.guests == request.guests(),
    event.tables == request.tables,
    event.pins == request.pins
  require lists_only(event.rivals, request.keep_apart, event.roster.ids),
    plan.are_seats_of(seats, seating)
  require every number in 0..seating.table_of.size { seating.is_settled(number) }
  require every number, guest in event.guests {
    if seating.is_fixed[number] and seating.table_of[number] is none { guest.has_cancelled }
  }

  require every number, guest in event.guests {
    if seating.tied_to[number] is some(at) {
      is_stranded_at(guest, at, request.earlier.seats, event)
        and rules.nobody_is_late(event.guests, request.earlier)
    }
  }

  claim rules.wastes_no_seat(request, seats)

  plan.free_seats_are_open(request.keep_apart, request.pins, seats, seating)
}

// Guests who are fixed where they were have the same seats in the new plan.
pub proof fn fixed_seats_are_kept(earlier: [Seat], seats: [Seat], pasts: [Past], seating: Seating) {
  require follow_seats(pasts, earlier, seating.event), is_fixed_as_before(seating, pasts)
  require plan.are_seats_of(seats, seating)
  claim rules.nobody_changes_table(earlier, seats)
  claim rules.seats_are_kept(seating.event.guests, earlier, seats)
}

pub proof fn seated_guests_are_listed(
  earlier: [Seat],
  seats: [Seat],
  pasts: [Past],
  seating: Seating,
) {
  require follow_seats(pasts, earlier, seating.event), is_still_seated(seating, pasts)
  require plan.are_seats_of(seats, seating)
  claim rules.nobody_loses_seat(seating.event.guests, earlier, seats)
}
