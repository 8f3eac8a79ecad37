// What it means for a seating to be as it was, and why there's room to restore it.

part of restoring

spec fn seat_in(past: Past) -> Size? {
  if past is :seated(at) { at } else { none }
}

pub spec fn is_seated_as_before(seating: Seating, pasts: [Past]) -> Bool {
  pasts.size == seating.table_of.size and every guest, past in pasts {
    past != :table_removed and seating.table_of[guest] == seat_in(past)
  }
}

pub spec fn is_still_seated(seating: Seating, pasts: [Past]) -> Bool {
  pasts.size == seating.table_of.size and every guest, past in pasts {
    if past is :seated(_) { seating.table_of[guest] is not none }
  }
}

// Only those who have cancelled are fixed with no seat.
pub spec fn fixes_nobody_out(seating: Seating) -> Bool {
  every number, guest in seating.event.guests {
    if seating.is_fixed[number] and seating.table_of[number] is none { guest.has_cancelled }
  }
}

pub spec fn is_fixed_as_before(seating: Seating, pasts: [Past]) -> Bool {
  pasts.size == seating.table_of.size and every guest, past in pasts {
    match past {
      :unplaced => true
      :stranded(at) => seating.tied_to[guest] == at
      else => seating.is_fixed[guest] and seating.table_of[guest] == seat_in(past)
    }
  }
}

// The adults and the children below these numbers have their earlier seats, and nobody else has
// one.
spec fn is_partly_restored(seating: Seating, pasts: [Past], adults: Int, children: Int) -> Bool {
  pasts.size == seating.table_of.size and every guest, each in seating.event.guests {
    is_done = guest < if each.is_young_child { children } else { adults }
    seating.table_of[guest] == (if is_done { seat_in(pasts[guest]) } else { none })
      and seating.is_fixed[guest] == each.has_cancelled
      and seating.tied_to[guest] is none
  }
}

proof fn counts_fewer(table_of: [Size?], pasts: [Past], at: Size, missing: Int) {
  require table_of.size == pasts.size
  require every guest, place in table_of {
    if place == at { pasts[guest] == :seated(at) }
  }

  claim table_of.count(place => place == at) + Int(
    0 <= missing < pasts.size and table_of[missing] is none and pasts[missing] == :seated(at)
  ) <= pasts.count(past => past == :seated(at))

  if pasts.size > 0 {
    counts_fewer(table_of[..pasts.size - 1], pasts[..pasts.size - 1], at, missing)
  }
}
