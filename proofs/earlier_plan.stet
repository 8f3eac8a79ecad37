// Why the guests' pasts agree with the earlier plan, and let all stay if its seats still work.

part of earlier_plan

spec fn fits(earlier: Earlier, event: Event) -> Bool {
  rules.have_room(event.tables, event.guests, earlier.seats)
    and rules.still_suit(event.guests, event.tables, event.pins, earlier.seats)
    and rivals_are_apart(earlier.seats, event)
}

pub spec fn rivals_are_apart(seats: [Seat], event: Event) -> Bool {
  every guest, rivals in event.rivals {
    every rival in rivals {
      every one in seats {
        every other in seats {
          if one.guest == event.guests[guest].id
              and other.guest == event.guests[rival].id
              and not event.guests[guest].has_cancelled
              and not event.guests[rival].has_cancelled {
            one.table_id != other.table_id
          }
        }
      }
    }
  }
}

pub spec fn follow_seats(pasts: [Past], seats: [Seat], event: Event) -> Bool {
  pasts.size == event.guests.size and every number, guest in event.guests {
    every seat in seats {
      if seat.guest == guest.id and not guest.has_cancelled {
        match pasts[number] {
          :seated(at) => at < event.tables.size and event.tables[at].id == seat.table_id
          :stranded(at) => at < event.tables.size
            and event.tables[at].id == seat.table_id
            and guest.is_young_child
            and not rules.has_adult_left(guest, seat, event.guests, seats)
          else => false
        }
      }
    }
  }
}

pub spec fn is_stranded_at(child: Guest, at: Size, seats: [Seat], event: Event) -> Bool {
  rules.is_stranded(child, event.guests, seats)
    and at < event.tables.size
    and rules.admits(child, event.tables[at], event.pins)
    and every seat in seats {
      if seat.guest == child.id { seat.table_id == event.tables[at].id }
    }
}

spec fn are_recorded(pasts: [Past], earlier: Earlier, event: Event) -> Bool {
  lists_unplaced(pasts, earlier.unplaced, event)
    and lists_seats(pasts, earlier.seats, event)
    and come_from_unplaced(pasts, earlier.unplaced, event)
    and come_from_seats(pasts, earlier.seats, event)
    and count_seats(pasts, earlier.seats, event)
}

spec fn lists_unplaced(pasts: [Past], unplaced: [Text], event: Event) -> Bool {
  pasts.size == event.guests.size and every number, guest in event.guests {
    if unplaced.has(guest.id) and not guest.has_cancelled { pasts[number] != :unlisted }
  }
}

spec fn lists_seats(pasts: [Past], seats: [Seat], event: Event) -> Bool {
  pasts.size == event.guests.size and every number, guest in event.guests {
    every seat in seats {
      if seat.guest == guest.id and not guest.has_cancelled {
        is_past_of(pasts[number], seat, event)
      }
    }
  }
}

spec fn is_past_of(past: Past, seat: Seat, event: Event) -> Bool {
  match past {
    :seated(at) => at < event.tables.size and event.tables[at].id == seat.table_id
    :table_removed => every place in event.tables { place.id != seat.table_id }
    else => false
  }
}

spec fn come_from_unplaced(pasts: [Past], unplaced: [Text], event: Event) -> Bool {
  pasts.size == event.guests.size and every number, guest in event.guests {
    if pasts[number] == :unplaced { unplaced.has(guest.id) }
  }
}

spec fn come_from_seats(pasts: [Past], seats: [Seat], event: Event) -> Bool {
  pasts.size == event.guests.size and every number, guest in event.guests {
    pasts[number] is :unlisted | :unplaced
      or (not guest.has_cancelled and any seat in seats {
        seat.guest == guest.id and is_past_of(pasts[number], seat, event)
      })
  }
}

spec fn count_seats(pasts: [Past], seats: [Seat], event: Event) -> Bool {
  every at, place in event.tables {
    pasts.count(past => past == :seated(at)) <= seats.count(
      seat => seat.table_id == place.id and rules.is_coming(seat.guest, event.guests)
    )
  }
}

spec fn is_marked(past: Past, guest: Int, recorded: [Past], seats: [Seat], event: Event) -> Bool {
  0 <= guest < recorded.size
    and recorded.size == event.guests.size
    and if recorded[guest] is :seated(at)
        and at < event.tables.size
        and rules.admits(event.guests[guest], event.tables[at], event.pins)
        and event.guests[guest].is_young_child
        and (every adult in event.adults[guest] { recorded[adult] != :seated(at) })
        and rules.has_cancellation(event.tables[at].id, event.guests, seats) {
          past == :stranded(at)
        } else {
          past == recorded[guest]
        }
}

pub spec fn nobody_is_unlisted(pasts: [Past], event: Event) -> Bool {
  every number, past in pasts {
    if number < event.guests.size and past == :unlisted { event.guests[number].has_cancelled }
  }
}

proof fn marking_lets_all_stay(pasts: [Past], recorded: [Past], earlier: Earlier, event: Event) {
  require fits(earlier, event), are_recorded(recorded, earlier, event), pasts.size == recorded.size
  require every guest, past in pasts { is_marked(past, guest, recorded, earlier.seats, event) }
  require every at in 0..event.tables.size {
    pasts.count(each => each == :seated(at)) <= recorded.count(each => each == :seated(at))
  }

  claim may_all_stay(pasts, event)
}

proof fn marking_strands_rightly(pasts: [Past], recorded: [Past], earlier: Earlier, event: Event) {
  require are_recorded(recorded, earlier, event), pasts.size == recorded.size
  require every guest, past in pasts { is_marked(past, guest, recorded, earlier.seats, event) }
  claim every number, guest in event.guests {
    if pasts[number] is :stranded(at) { is_stranded_at(guest, at, earlier.seats, event) }
  }
}

proof fn marking_follows_seats(pasts: [Past], recorded: [Past], earlier: Earlier, event: Event) {
  require fits(earlier, event), are_recorded(recorded, earlier, event), pasts.size == recorded.size
  require every guest, past in pasts { is_marked(past, guest, recorded, earlier.seats, event) }
  claim follow_seats(pasts, earlier.seats, event)

  // Without these, the claim takes a long search.
  prove every past in recorded { past != :table_removed }
  prove every number, guest in event.guests {
    every seat in earlier.seats {
      if seat.guest == guest.id and pasts[number] is :stranded(_) {
        not rules.has_adult_left(guest, seat, event.guests, earlier.seats)
      }
    }
  }
}

// The rules let everyone who was seated stay.
pub spec fn may_all_stay(pasts: [Past], event: Event) -> Bool {
  pasts.size == event.guests.size
    and (every at, place in event.tables {
      pasts.count(past => past == :seated(at)) <= place.capacity
    })
    and every guest, past in pasts {
      match past {
        :seated(at) => may_stay(guest, at, pasts, event)
        :table_removed => false
        :unlisted | :unplaced | :stranded(_) => true
      }
    }
}

pub spec fn may_stay(guest: Int, at: Size, pasts: [Past], event: Event) -> Bool {
  0 <= guest < pasts.size
    and pasts.size == event.guests.size
    and at < event.tables.size
    and not event.guests[guest].has_cancelled
    and rules.can_use(event.guests[guest], event.tables[at])
    and rules.admits(event.guests[guest], event.tables[at], event.pins)
    and (every rival in event.rivals[guest] { pasts[rival] != :seated(at) })
    and (not event.guests[guest].is_young_child
      or any adult in event.adults[guest] { pasts[adult] == :seated(at) })
}
