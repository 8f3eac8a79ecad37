// Why a cancellation alone moves nobody, and a late reply costs nobody their seat.

part of repair

// Once everyone is settled, only a stranded child's tie can keep a guest from a free seat.
pub proof fn no_seat_is_wasted(request: Request, seats: [Seat], seating: Seating) {
  spec event = seating.event

  require event.guests == request.guests(),
    event.tables == request.tables,
    event.pins == request.pins
  require lists_only(event.rivals, request.keep_apart, event.roster.ids),
    plan.are_seats_of(seats, seating)
  require every number in 0..seating.table_of.size { seating.is_settled(number) }
  require fixes_nobody_out(seating)
  require every number, guest in event.guests {
    if seating.tied_to[number] is some(at) {
      is_stranded_at(guest, at, request.earlier.seats, event)
        and rules.nobody_is_late(event.guests, request.earlier)
    }
  }

  claim rules.wastes_no_seat(request, seats)

  plan.free_seats_are_open(request.keep_apart, request.pins, seats, seating)
}

// Guests who are fixed where they were have the same seats in the new plan.
pub proof fn fixed_seats_are_kept(earlier: [Seat], seats: [Seat], pasts: [Past], seating: Seating) {
  require follow_seats(pasts, earlier, seating.event), is_fixed_as_before(seating, pasts)
  require plan.are_seats_of(seats, seating)
  claim rules.nobody_changes_table(earlier, seats)
  claim rules.seats_are_kept(seating.event.guests, earlier, seats)
}

pub proof fn seated_guests_have_seats(
  earlier: [Seat],
  seats: [Seat],
  pasts: [Past],
  seating: Seating,
) {
  require follow_seats(pasts, earlier, seating.event), is_still_seated(seating, pasts)
  require plan.are_seats_of(seats, seating)
  claim rules.nobody_loses_seat(seating.event.guests, earlier, seats)
}
