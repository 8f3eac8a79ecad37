// Carries what's known of a seating's numbers over to a plan's ids.

part of plan

pub proof fn listed_pair_is_apart(pair: Pair, seats: [Seat], seating: Seating) {
  require lists_pair(seating.event.rivals, pair, seating.event.roster.ids)
  require every seat in seats {
    any number in 0..seating.event.guests.size { is_seat_of(seat, number, seating) }
  }

  claim rules.are_apart(pair, seats)
}

pub proof fn seats_are_admitted(seats: [Seat], seating: Seating) {
  require are_seats_of(seats, seating)
  claim rules.keeps_pins(seating.event.pins, seats)
  claim rules.keeps_reservations(
    seating.event.guests, seating.event.tables, seating.event.pins, seats,
  )
}

pub proof fn free_seats_are_open(keep_apart: [Pair], pins: [Pin], seats: [Seat], seating: Seating) {
  require lists_only(seating.event.rivals, keep_apart, seating.event.roster.ids),
    pins == seating.event.pins,
    are_seats_of(seats, seating)
  claim every number, guest in seating.event.guests {
    every at, place in seating.event.tables {
      if rules.could_join(guest, place, keep_apart, pins, seats)
          and allows(seating.tied_to[number], at) {
        seating.is_open_to(number, at)
      }
    }
  }

  prove every number, guest in seating.event.guests {
    every at, place in seating.event.tables {
      if any seat in seats { seat.table_id == place.id and guest.adults.has(seat.guest) } {
        any adult in seating.event.adults[number] {
          seating.table_of[adult] is some(own) and own == at
        }
      }
    }
  }

  prove every number, guest in seating.event.guests {
    every rival in seating.event.rivals[number] {
      if seating.table_of[rival] is some(at) {
        not rules.could_join(guest, seating.event.tables[at], keep_apart, pins, seats)
      }
    }
  }
}
