// Lets whole tables trade places. The search's rounds lift only a few parties, so they can't move
// several units that are linked by children.

import ./draft { Draft }

// Makes each trade that lowers the cost, until there's none left or the work is used up.
pub fn trade_tables(edit draft: Draft, budget: Int) {
  end = draft.work + budget
  loop {
    cost_before = draft.cost
    for one in 0..draft.company.size {
      if draft.work >= end { return }
      for other in 0..one { try_trade(edit draft, one, other) }
    }

    if draft.cost == cost_before { return }
  }
}

// A trade that the rules don't allow leaves someone without a seat, and so costs more.
fn try_trade(edit draft: Draft, one: Size, other: Size) {
  cost_before = draft.cost
  both = draft.company[one] + draft.company[other]
  middle = draft.company[one].size
  (leaving, coming) = (both[..middle], both[middle..])
  draft.lift_all(both)

  // This takes two turns, since a child can't sit down before their adult.
  for _ in 0..2 {
    for guest in leaving { _ = draft.seat(guest, other) }
    for guest in coming { _ = draft.seat(guest, one) }
  }

  if draft.cost >= cost_before { draft.undo_to(0) }
  draft.keep()
  draft.add_work(1)
}
