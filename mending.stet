// Mends the thin tables of a plan that's passed back with no other call for a repair.

import ./costs { Costs }
import ./earlier_plan { Past }
import ./head_table { avoid_thin_tables }
import ./request { Earlier, Table }
import ./restoring { fixes_nobody_out, is_still_seated, needs_repair, seats_all_who_had_one }
import ./rules
import ./seating { Seating }

// How a table stood in the earlier plan, going by today's minimum.
type Thinness =
  | not_thin
  // The plan lists it as thin, so the hall knows, and has let it be.
  | accepted
  | to_mend

fn earlier_thinness(place: Table, earlier: Earlier) -> Thinness {
  was_thin =
    place.minimum > 0 and place.is_thin_with(earlier.seats.count(seat => seat.table_id == place.id))
  if not was_thin { return :not_thin }
  if earlier.thin_tables.has(place.id) { :accepted } else { :to_mend }
}

// Says whether all that calls for a repair is a thin table that the earlier plan doesn't list. A
// request can't show that a minimum was raised, so one in which anyone has just cancelled is a
// cancellation alone.
pub fn needs_only_mending(earlier: Earlier, restored: Seating, pasts: [Past]) -> Bool {
  proved require pasts.size == restored.table_of.size
  claim if result {
    rules.asks_for_mending(restored.event.guests, restored.event.tables, earlier)
  }

  event = restored.event
  not needs_repair(restored, pasts)
    and earlier.seats.all(seat => event.coming_guest(seat.guest) is not none)
    and earlier.unplaced.all(id => event.coming_guest(id) is not none)
    and event.tables.any(place => earlier_thinness(place, earlier) == :to_mend)
}

// Returns a repair in place of `unmoved`, if moving guests can leave fewer thin tables, apart from
// those that are accepted. One that can't be mended is no reason to move anyone for a waiting
// guest, or for an accepted table.
pub fn mend(take unmoved: Seating, earlier: Earlier, pasts: [Past], costs: Costs) -> Seating {
  proved require pasts.size == unmoved.table_of.size and fixes_nobody_out(unmoved)
  claim identical(result.event, (old unmoved).event) and fixes_nobody_out(result)
  claim result.tied_to == (old unmoved).tied_to
  claim if is_still_seated(old unmoved, pasts) { is_still_seated(result, pasts) }

  accepted = unmoved.thin_tables()
    .filter(at => earlier_thinness(unmoved.event.tables[at], earlier) == :accepted)
  thin_count = count_thin_besides(accepted, unmoved)
  if thin_count == 0 { return unmoved }

  var start = unmoved
  for guest, place in unmoved.table_of {
    if place is not none { start.unfix(guest) }
  }

  // As in `rearrange`, the costs should keep everyone seated, but that isn't proved.
  repaired = avoid_thin_tables(start, costs, :weighed)
  if not seats_all_who_had_one(repaired, pasts) { return unmoved }
  if count_thin_besides(accepted, repaired) < thin_count { return repaired }
  if repaired.table_of == unmoved.table_of { return unmoved }

  // Waiting guests or an accepted table may have been given what would have mended another. If so,
  // the repair was still called for.
  if count_unmendable(start, accepted, costs) < thin_count { repaired } else { unmoved }
}

// Counts the thin tables that would be left if no waiting guest or accepted table competed with
// them. This takes a search that's only a test. Its seating isn't used, since it seats nobody who
// is waiting.
fn count_unmendable(take start: Seating, accepted: [Size], costs: Costs) -> Int {
  for guest in 0..start.table_of.size {
    if start.table_of[guest] is none { start.fix(guest) }
  }

  count_thin_besides(accepted, avoid_thin_tables(start, costs, :weighed_except(accepted)))
}

fn count_thin_besides(accepted: [Size], seating: Seating) -> Int {
  seating.thin_tables().count(at => not accepted.has(at))
}
