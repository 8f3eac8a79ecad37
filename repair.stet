// Searches on from the earlier seats, and checks that doing so cost nobody theirs.

part proofs/repair

import ./costs { Costs }
import ./earlier_plan { Past, follow_seats, is_stranded_at }
import ./event { lists_only }
import ./goal { Goal }
import ./head_table { search_from }
import ./plan
import ./request { Request, Seat }
import ./restoring {
  fixes_nobody_out, is_fixed_as_before, is_seated_as_before, is_still_seated, seats_all_who_had_one,
}
import ./rules
import ./search { improve }
import ./seating { Seating }

// Searches on from a restored seating. The costs should keep a guest from giving up their seat for
// newcomers, but that isn't proved. If one does, this searches again with everyone fixed where they
// were.
pub fn rearrange(take restored: Seating, pasts: [Past], costs: Costs) -> Seating {
  proved require pasts.size == restored.table_of.size
  spec start = old restored

  claim identical(result.event, start.event) and result.tied_to == start.tied_to
  claim if is_seated_as_before(start, pasts) { is_still_seated(result, pasts) }
  claim if is_fixed_as_before(start, pasts) { is_fixed_as_before(result, pasts) }
  claim every guest, place in result.table_of {
    if result.is_fixed[guest] and place is none {
      start.is_fixed[guest] and start.table_of[guest] is none
    }
  }

  improved = search_from(restored, costs)
  if not costs_a_seat(restored, improved, pasts) { return improved }

  restored.fix_seated()
  improve(restored, costs, Goal { dues: costs.head.dues_from_earlier_plan() })
}

// Says whether a guest has lost their seat, though the earlier seats were all still possible.
fn costs_a_seat(restored: Seating, improved: Seating, pasts: [Past]) -> Bool {
  proved require pasts.size == restored.table_of.size and pasts.size == improved.table_of.size
  claim if is_seated_as_before(restored, pasts) { result == not is_still_seated(improved, pasts) }

  seats_all_who_had_one(restored, pasts) and not seats_all_who_had_one(improved, pasts)
}
