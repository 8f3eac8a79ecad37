// The rules in the caller's terms, for claims to use. None of this runs.

import ./plan { Unplaced }
import ./request { Guest, Pair, Seat, Table }

// Each guest is in one of the lists, once, unless they've cancelled. Then they're in neither.
pub spec fn lists_everyone_once(guests: [Guest], seats: [Seat], unplaced: [Unplaced]) -> Bool {
  every guest in guests {
    seats.count(seat => seat.guest == guest.id) + unplaced.count(each => each.guest == guest.id)
      == if guest.has_cancelled { 0 } else { 1 }
  }
}

pub spec fn are_guests(guests: [Guest], unplaced: [Unplaced]) -> Bool {
  every each in unplaced {
    any guest in guests { guest.id == each.guest }
  }
}

pub spec fn is_within_capacity(tables: [Table], seats: [Seat]) -> Bool {
  every place in tables {
    seats.count(seat => seat.table_id == place.id) <= place.capacity
  }
}

// The seat is a real guest's, at a real table that meets their needs.
pub spec fn is_usable(seat: Seat, guests: [Guest], tables: [Table]) -> Bool {
  any guest in guests {
    any place in tables {
      guest.id == seat.guest and place.id == seat.table_id and can_use(guest, place)
    }
  }
}

pub spec fn can_use(guest: Guest, place: Table) -> Bool {
  every need in guest.needs { place.access.has(need) }
}

pub spec fn has_adult_beside(child: Guest, seat: Seat, seats: [Seat]) -> Bool {
  any other in seats {
    other.table_id == seat.table_id and child.adults.has(other.guest)
  }
}

pub spec fn children_have_adults(guests: [Guest], seats: [Seat]) -> Bool {
  every guest in guests {
    every seat in seats {
      if guest.is_young_child and seat.guest == guest.id { has_adult_beside(guest, seat, seats) }
    }
  }
}

pub spec fn are_apart(pair: Pair, seats: [Seat]) -> Bool {
  every one in seats {
    every other in seats {
      if one.guest == pair.first and other.guest == pair.second { one.table_id != other.table_id }
    }
  }
}
