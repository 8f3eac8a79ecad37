// The rules in the caller's terms, for claims to use. None of this runs.

import ./plan { Move, Unplaced }
import ./request { Earlier, Guest, Pair, Pin, Position, Request, Seat, Table, Wish }

// Each guest is in one of the lists, once, unless they've cancelled. Then they're in neither.
pub spec fn lists_everyone_once(guests: [Guest], seats: [Seat], unplaced: [Unplaced]) -> Bool {
  every guest in guests {
    seats.count(seat => seat.guest == guest.id) + unplaced.count(each => each.guest == guest.id)
      == if guest.has_cancelled { 0 } else { 1 }
  }
}

pub spec fn are_guests(guests: [Guest], unplaced: [Unplaced]) -> Bool {
  every each in unplaced {
    any guest in guests { guest.id == each.guest }
  }
}

pub spec fn is_within_capacity(tables: [Table], seats: [Seat]) -> Bool {
  every place in tables {
    seats.count(seat => seat.table_id == place.id) <= place.capacity
  }
}

// Someone sits at the table, but fewer guests than its minimum.
pub spec fn is_thin(place: Table, seats: [Seat]) -> Bool {
  0 < seats.count(seat => seat.table_id == place.id) < place.minimum
}

pub spec fn thin_ids(tables: [Table], seats: [Seat]) -> [Text] {
  tables.filter(place => is_thin(place, seats)).map(place => place.id)
}

// The seat is a real guest's, at a real table that meets their needs.
pub spec fn is_usable(seat: Seat, guests: [Guest], tables: [Table]) -> Bool {
  any guest in guests {
    any place in tables {
      guest.id == seat.guest and place.id == seat.table_id and can_use(guest, place)
    }
  }
}

pub spec fn can_use(guest: Guest, place: Table) -> Bool {
  every need in guest.needs { place.access.has(need) }
}

pub spec fn keeps_pins(pins: [Pin], seats: [Seat]) -> Bool {
  every pin in pins {
    every seat in seats {
      if seat.guest == pin.guest { seat.table_id == pin.table_id }
    }
  }
}

// Whoever sits at a reserved table is pinned there, or is the young child of someone who is pinned
// and seated there.
pub spec fn keeps_reservations(
  guests: [Guest],
  tables: [Table],
  pins: [Pin],
  seats: [Seat],
) -> Bool {
  every place in tables {
    every seat in seats {
      if place.is_reserved and seat.table_id == place.id {
        is_pinned_to(seat.guest, place.id, pins) or any child in guests {
          child.id == seat.guest and child.is_young_child and any other in seats {
            other.table_id == place.id
              and child.adults.has(other.guest)
              and is_pinned_to(other.guest, place.id, pins)
          }
        }
      }
    }
  }
}

pub spec fn is_pinned_to(id: Str, table_id: Str, pins: [Pin]) -> Bool {
  any pin in pins { pin.guest == id and pin.table_id == table_id }
}

// No pin or reservation forbids the guest this table. A reservation only keeps a young child away
// by keeping their adults away.
pub spec fn admits(guest: Guest, place: Table, pins: [Pin]) -> Bool {
  (every pin in pins {
    if pin.guest == guest.id { pin.table_id == place.id }
  }) and (not place.is_reserved or guest.is_young_child or is_pinned_to(guest.id, place.id, pins))
}

pub spec fn has_adult_beside(child: Guest, seat: Seat, seats: [Seat]) -> Bool {
  any other in seats {
    other.table_id == seat.table_id and child.adults.has(other.guest)
  }
}

pub spec fn children_have_adults(guests: [Guest], seats: [Seat]) -> Bool {
  every guest in guests {
    every seat in seats {
      if guest.is_young_child and seat.guest == guest.id { has_adult_beside(guest, seat, seats) }
    }
  }
}

pub spec fn are_apart(pair: Pair, seats: [Seat]) -> Bool {
  every one in seats {
    every other in seats {
      if one.guest == pair.first and other.guest == pair.second { one.table_id != other.table_id }
    }
  }
}

// There's a free seat at the table, and no rule keeps the guest from it.
pub spec fn could_join(
  guest: Guest,
  place: Table,
  keep_apart: [Pair],
  pins: [Pin],
  seats: [Seat],
) -> Bool {
  seats.count(seat => seat.table_id == place.id) < place.capacity
    and can_use(guest, place)
    and admits(guest, place, pins)
    and (not guest.is_young_child
      or any seat in seats { seat.table_id == place.id and guest.adults.has(seat.guest) })
    and every pair in keep_apart {
      every seat in seats {
        if seat.table_id == place.id { not is_pair_of(pair, guest.id, seat.guest) }
      }
    }
}

pub spec fn is_pair_of(pair: Pair, one: Str, other: Str) -> Bool {
  (pair.first == one and pair.second == other) or (pair.first == other and pair.second == one)
}

pub spec fn wastes_no_seat(request: Request, seats: [Seat]) -> Bool {
  every guest in request.guests() {
    guest.has_cancelled or has_seat(guest, seats) or every place in request.tables {
      if could_join(guest, place, request.keep_apart, request.pins, seats) {
        must_not_move_to(guest, place, request)
      }
    }
  }
}

// A cancellation alone mustn't move a stranded child to another table. That never keeps a pinned
// child from their own.
pub spec fn must_not_move_to(child: Guest, place: Table, request: Request) -> Bool {
  is_stranded(child, request.guests(), request.earlier.seats)
    and (every pin in request.pins { pin.guest != child.id })
    and nobody_is_late(request.guests(), request.earlier)
    and every seat in request.earlier.seats {
      if seat.guest == child.id { seat.table_id != place.id }
    }
}

// This young child has no adult left at their earlier table, where someone has just cancelled.
pub spec fn is_stranded(child: Guest, guests: [Guest], earlier: [Seat]) -> Bool {
  child.is_young_child and any seat in earlier {
    seat.guest == child.id
      and has_cancellation(seat.table_id, guests, earlier)
      and not has_adult_left(child, seat, guests, earlier)
  }
}

// Someone who was seated at the table has been marked as cancelled, or deleted.
pub spec fn has_cancellation(table_id: Str, guests: [Guest], earlier: [Seat]) -> Bool {
  any seat in earlier {
    seat.table_id == table_id and not is_coming(seat.guest, guests)
  }
}

pub spec fn is_guest(id: Str, guests: [Guest]) -> Bool {
  any guest in guests { guest.id == id }
}

pub spec fn has_seat(guest: Guest, seats: [Seat]) -> Bool {
  any seat in seats { seat.guest == guest.id }
}

// The earlier plan would do as it is, but for any guests in it who have now cancelled. Those may be
// marked as cancelled, or deleted from the request.
pub spec fn has_only_cancellations(request: Request) -> Bool {
  earlier_seats_still_work(request)
    and nobody_is_late(request.guests(), request.earlier)
    and not asks_for_mending(request.guests(), request.tables, request.earlier)
}

// The earlier plan has a thin table that it doesn't list, and nobody in it has cancelled, with a
// seat or without.
pub spec fn asks_for_mending(guests: [Guest], tables: [Table], earlier: Earlier) -> Bool {
  (any place in tables {
    is_thin(place, earlier.seats) and not earlier.thin_tables.has(place.id)
  })
    and (every seat in earlier.seats { is_coming(seat.guest, guests) })
    and every id in earlier.unplaced { is_coming(id, guests) }
}

// The earlier seats of those who are still coming keep the rules, apart from a stranded child's.
pub spec fn earlier_seats_still_work(request: Request) -> Bool {
  guests = request.guests()
  seats = request.earlier.seats
  have_room(request.tables, guests, seats)
    and still_suit(guests, request.tables, request.pins, seats)
    and every pair in request.keep_apart {
      if is_coming(pair.first, guests) and is_coming(pair.second, guests) { are_apart(pair, seats) }
    }
}

pub spec fn is_coming(id: Str, guests: [Guest]) -> Bool {
  any guest in guests { guest.id == id and not guest.has_cancelled }
}

pub spec fn have_room(tables: [Table], guests: [Guest], earlier: [Seat]) -> Bool {
  every place in tables {
    earlier.count(seat => seat.table_id == place.id and is_coming(seat.guest, guests))
      <= place.capacity
  }
}

pub spec fn still_suit(guests: [Guest], tables: [Table], pins: [Pin], earlier: [Seat]) -> Bool {
  every guest in guests {
    every seat in earlier {
      if seat.guest == guest.id and not guest.has_cancelled {
        (any place in tables {
          place.id == seat.table_id and can_use(guest, place) and admits(guest, place, pins)
        })
          and (not guest.is_young_child
            or has_adult_left(guest, seat, guests, earlier)
            or has_cancellation(seat.table_id, guests, earlier))
      }
    }
  }
}

pub spec fn nobody_is_late(guests: [Guest], earlier: Earlier) -> Bool {
  every guest in guests {
    guest.has_cancelled or earlier.unplaced.has(guest.id) or has_seat(guest, earlier.seats)
  }
}

pub spec fn nobody_changes_table(earlier: [Seat], seats: [Seat]) -> Bool {
  every before in earlier {
    every after in seats {
      if before.guest == after.guest { before.table_id == after.table_id }
    }
  }
}

// Everyone who is coming keeps their seat, unless they're a child with no adult left at the table.
pub spec fn seats_are_kept(guests: [Guest], earlier: [Seat], seats: [Seat]) -> Bool {
  every guest in guests {
    every seat in earlier {
      if seat.guest == guest.id
          and not guest.has_cancelled
          and (not guest.is_young_child or has_adult_left(guest, seat, guests, earlier)) {
        seats.has(seat)
      }
    }
  }
}

// The same guests have a seat, though it may be at another table.
pub spec fn nobody_loses_seat(guests: [Guest], earlier: [Seat], seats: [Seat]) -> Bool {
  every guest in guests {
    every seat in earlier {
      if seat.guest == guest.id
          and not guest.has_cancelled
          and (not guest.is_young_child or has_adult_left(guest, seat, guests, earlier)) {
        has_seat(guest, seats)
      }
    }
  }
}

pub spec fn has_adult_left(child: Guest, seat: Seat, guests: [Guest], earlier: [Seat]) -> Bool {
  any adult in guests {
    any other in earlier {
      other.guest == adult.id
        and other.table_id == seat.table_id
        and child.adults.has(adult.id)
        and not adult.has_cancelled
    }
  }
}

// In the earlier plan's order, each seat that a guest who is still coming no longer has, and where
// they are now.
pub spec fn are_the_moves(moves: [Move], guests: [Guest], earlier: [Seat], seats: [Seat]) -> Bool {
  left = earlier.filter(seat => is_coming(seat.guest, guests) and not seats.has(seat))
  moves.size == left.size and every at, move in moves {
    move.guest == left[at].guest and move.from == left[at].table_id and leads_to_seat(move, seats)
  }
}

pub spec fn leads_to_seat(move: Move, seats: [Seat]) -> Bool {
  match move.to {
    some(to) => any seat in seats { seat.guest == move.guest and seat.table_id == to }
    none => every seat in seats { seat.guest != move.guest }
  }
}

// The positions of the unmet wishes, each once and in order.
pub spec fn are_the_unmet_wishes(unmet: [Size], request: Request, seats: [Seat]) -> Bool {
  (every at, position in unmet {
    position < request.wishes.size and (at == 0 or unmet[at - 1] < position)
  })
    and every position, wish in request.wishes {
      unmet.any(each => each == position) == is_unmet(wish, request, seats)
    }
}

// A wish that names a guest who has cancelled is neither met nor unmet.
pub spec fn is_unmet(wish: Wish, request: Request, seats: [Seat]) -> Bool {
  guests = request.guests()
  match wish {
    :together(pair) =>
      is_coming(pair.first, guests) and is_coming(pair.second, guests) and are_apart(pair, seats)
    :near_family(limit) | :away_from_speakers(limit) => is_coming(limit.guest, guests)
      and every seat in seats {
        every place in request.tables {
          if seat.guest == limit.guest and seat.table_id == place.id {
            not grants(place, wish, request)
          }
        }
      }
  }
}

pub spec fn grants(place: Table, wish: Wish, request: Request) -> Bool {
  match wish {
    :together(_) => false
    :near_family(limit) =>
      squared_gap(place.position, request.place_of_honor) <= square(limit.distance)
    :away_from_speakers(limit) => every speaker in request.speakers {
      squared_gap(place.position, speaker) >= square(limit.distance)
    }
  }
}

spec fn squared_gap(one: Position, other: Position) -> Int {
  square(Int(one.x) - other.x) + square(Int(one.y) - other.y)
}

spec fn square(length: Int) -> Int { length * length }
