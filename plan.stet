// What the hall's program gets back.

part proofs/plan

import ./event as events { lists_only, lists_pair }
import ./request { Earlier, Pair, Pin, Request, Seat }
import ./rules
import ./seating { Seating, allows }

// Every list is in the order of the request.
pub data Plan {
  seats: List<Seat>,
  unplaced: List<Unplaced>,
  // The guests who are still coming, and no longer have the seat that the earlier plan gave them.
  moves: List<Move>,
  // Positions in the request's wishes. A wish that names a guest who has cancelled is left out.
  unmet_wishes: List<Size>,
  // The households that sit at more than one table, not counting anyone who is in a group.
  split_households: List<Text>,
  // The groups that sit at more than one table.
  split_groups: List<Text>,
  // The tables at which someone sits, but fewer guests than their minimum.
  thin_tables: List<Text>,
}

// `to` is none if the guest is now unplaced.
pub data Move { guest: Text, from: Text, to: Text? }

// A guest who is coming and has no seat.
pub data Unplaced { guest: Text, reason: Reason }

// For a pinned guest, only their table and those seated at it are looked at.
pub type Reason =
  // The tables that the guest could use are full.
  | no_room
  // There's a free seat, but only beside someone that the guest is kept apart from.
  | kept_apart
  // No table meets the guest's access needs. For a young child, no named adult's table does.
  | needs_not_met
  // None of this young child's named adults has a seat.
  | no_adult
  // This young child has no adult left at their table, where someone has just cancelled, and a
  // cancellation moves nobody. Repairing this plan in its turn gives them a free seat beside
  // another of their adults, if any.
  | adult_cancelled
  // The guest has no pin, and only a reservation keeps them from some free seat.
  | reserved

pub spec fn is_seat_of(seat: Seat, guest: Int, seating: Seating) -> Bool {
  0 <= guest < seating.table_of.size
    and seat.guest == seating.event.guests[guest].id
    and seating.table_of[guest] is some(at)
    and seat.table_id == seating.event.tables[at].id
}

pub spec fn are_seats_of(seats: [Seat], seating: Seating) -> Bool {
  (every seat in seats {
    any number in 0..seating.event.guests.size { is_seat_of(seat, number, seating) }
  })
    and (every number, place in seating.table_of {
      if place is not none {
        any seat in seats { is_seat_of(seat, number, seating) }
      }
    })
    and every at, each in seating.event.tables {
      seats.count(seat => seat.table_id == each.id) == seating.taken[at]
    }
}

pub fn seats_of(seating: Seating) -> List<Seat> {
  spec event = seating.event

  claim are_seats_of(result, seating)
  claim rules.children_have_adults(event.guests, result)
  claim every number, guest in event.guests {
    result.count(seat => seat.guest == guest.id) == Int(seating.table_of[number] is not none)
  }

  var seats = List<Seat>()
  for number, guest in seating.event.guests {
    invariant every seat in seats {
      any done in 0..number { is_seat_of(seat, done, seating) }
    }

    invariant every done in 0..number {
      if seating.table_of[done] is not none {
        any seat in seats { is_seat_of(seat, done, seating) }
      }
    }

    invariant every other, each in event.guests {
      seats.count(seat => seat.guest == each.id)
        == Int(other < number and seating.table_of[other] is not none)
    }

    invariant every at, each in event.tables {
      seats.count(seat => seat.table_id == each.id)
        == seating.table_of[..number].count(place => place == at)
    }

    if seating.table_of[number] is some(at) {
      seats.push(Seat { guest: guest.id, table_id: seating.event.tables[at].id })
    }
  }

  seats
}

pub fn unplaced_of(seating: Seating) -> List<Unplaced> {
  claim rules.are_guests(seating.event.guests, result)
  claim every number, guest in seating.event.guests {
    result.count(each => each.guest == guest.id)
      == Int(seating.table_of[number] is none and not guest.has_cancelled)
  }

  var unplaced = List<Unplaced>()
  for number, guest in seating.event.guests {
    invariant every other, listed in seating.event.guests {
      unplaced.count(each => each.guest == listed.id)
        == Int(other < number and seating.table_of[other] is none and not listed.has_cancelled)
    }

    if seating.table_of[number] is none and not guest.has_cancelled {
      unplaced.push(Unplaced { guest: guest.id, reason: why_unplaced(seating, number) })
    }
  }

  unplaced
}

fn why_unplaced(seating: Seating, guest: Size) -> Reason {
  if seating.tied_to[guest] is not none { return :adult_cancelled }

  event = seating.event
  pin = event.pinned_to[guest]
  has_adult =
    event.adults[guest].any(adult => seating.table_of[adult] is some(at) and allows(pin, at))
  if event.guests[guest].is_young_child and not has_adult { return :no_adult }

  var has_suitable_table = false, has_free_seat = false
  for at in 0..event.tables.size {
    if not allows(pin, at) or not seating.suits(guest, at) { continue }
    has_suitable_table = true
    if not seating.has_room(at) { continue }
    has_free_seat = true
    if not event.admits(guest, at) and not seating.has_rival_at(guest, at) { return :reserved }
  }

  if has_free_seat { return :kept_apart }
  if has_suitable_table or event.tables.is_empty() { :no_room } else { :needs_not_met }
}

pub fn moves_of(earlier: Earlier, seating: Seating, seats: ProofOnly<List<Seat>>) -> List<Move> {
  proved require are_seats_of(seats, seating)
  claim rules.are_the_moves(result, seating.event.guests, earlier.seats, seats)

  var moves = List<Move>()
  for position, seat in earlier.seats {
    invariant rules.are_the_moves(moves, seating.event.guests, earlier.seats[..position], seats)

    guest = seating.event.coming_guest(seat.guest) else continue
    to = seating.table_of[guest].map(at => copy seating.event.tables[at].id)
    if to != seat.table_id {
      moves.push(Move { guest: seat.guest, from: seat.table_id, to })
    }
  }

  moves
}

// Returns the ids of the units that sit at more than one table. `ids` starts at the unit `first`.
pub fn splits_of(ids: [Text], first: Size, seating: Seating) -> List<Text> {
  var split = List<Text>()
  for number, id in ids {
    members = seating.event.members[first + number]
    tables = Set.of(members.filter_map(guest => seating.table_of[guest]))
    if tables.size > 1 { split.push(id) }
  }

  split
}

pub fn thin_tables_of(seating: Seating, seats: ProofOnly<List<Seat>>) -> List<Text> {
  proved require are_seats_of(seats, seating)
  claim result == rules.thin_ids(seating.event.tables, seats)

  var thin = List<Text>()
  for at, place in seating.event.tables {
    if seating.is_thin(at) { thin.push(place.id) }
  }

  thin
}
