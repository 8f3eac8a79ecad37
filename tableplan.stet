// Seats a large family celebration.

import ./costs { Costs }
import ./earlier_plan { read_pasts }
import ./event { Event }
import ./faults
import ./mending { mend, needs_only_mending }
import ./plan { Plan, moves_of, seats_of, splits_of, thin_tables_of, unplaced_of }
import ./repair { rearrange }
import ./request { Problem, Request }
import ./restoring { restore, seats_all_who_had_one }
import ./rules
import ./wishes { number_wishes, numbered_wishes_agree, unmet_wishes }

// Seats the guests, starting from the earlier plan if the request has one.
export fn arrange(request: Request) -> Plan fails Problem {
  spec guests = request.guests()

  // A sound request is never refused, nor any other accepted, and a refusal names a real fault.
  claim succeeds == faults.is_sound(request)
  claim if fails problem { faults.is_real(problem, request) }

  claim if succeeds {
    rules.lists_everyone_once(guests, result.seats, result.unplaced)
  }

  claim if succeeds { rules.are_guests(guests, result.unplaced) }
  claim if succeeds { rules.is_within_capacity(request.tables, result.seats) }
  claim if succeeds { rules.children_have_adults(guests, result.seats) }
  claim if succeeds {
    every pair in request.keep_apart { rules.are_apart(pair, result.seats) }
  }

  claim if succeeds {
    every seat in result.seats { rules.is_usable(seat, guests, request.tables) }
  }

  claim if succeeds { rules.keeps_pins(request.pins, result.seats) }
  claim if succeeds {
    rules.keeps_reservations(guests, request.tables, request.pins, result.seats)
  }

  // Leaving everyone out would keep the rules above.
  claim if succeeds { rules.wastes_no_seat(request, result.seats) }

  claim if succeeds {
    rules.are_the_unmet_wishes(result.unmet_wishes, request, result.seats)
  }

  claim if succeeds {
    result.thin_tables == rules.thin_ids(request.tables, result.seats)
  }

  // The hall reprints its place cards from these.
  claim if succeeds {
    rules.are_the_moves(result.moves, guests, request.earlier.seats, result.seats)
  }

  // A cancellation alone never moves anyone else.
  claim if succeeds and rules.has_only_cancellations(request) {
    rules.nobody_changes_table(request.earlier.seats, result.seats)
  }

  claim if succeeds and rules.has_only_cancellations(request) {
    rules.seats_are_kept(guests, request.earlier.seats, result.seats)
  }

  // A late reply costs nobody their seat.
  claim if succeeds and rules.earlier_seats_still_work(request) {
    rules.nobody_loses_seat(guests, request.earlier.seats, result.seats)
  }

  // Every refusal below names a real fault, and a sound request has none.
  proof faults.sound_has_no_problem(request)
  event = Event(request)
  prove if rules.earlier_seats_still_work(request) {
    earlier_plan.rivals_are_apart(request.earlier.seats, event)
  }

  wishes = number_wishes(request, event)
  pasts = read_pasts(request.earlier, event)
  restored = restore(event, pasts)
  costs = Costs(request, event, wishes, pasts, can_all_stay: seats_all_who_had_one(restored, pasts))
  var seating = rearrange(restored, pasts, costs)
  if needs_only_mending(request.earlier, restored, pasts) {
    seating = mend(seating, request.earlier, pasts, costs)
  }

  seating.fill()
  prove identical(seating.event, event)
  seats = seats_of(seating)
  proof if rules.has_only_cancellations(request) {
    repair.fixed_seats_are_kept(request.earlier.seats, seats, pasts, seating)
  }

  // `rearrange` left them all seated, so they're all in the list.
  proof if rules.earlier_seats_still_work(request) {
    repair.seated_guests_have_seats(request.earlier.seats, seats, pasts, seating)
  }

  proof numbered_wishes_agree(wishes, request, seats, seating)
  proof plan.seats_are_admitted(seats, seating)
  proof repair.no_seat_is_wasted(request, seats, seating)
  prove every pair in request.keep_apart { rules.are_apart(pair, seats) } by {
    plan.listed_pair_is_apart(pair, seats, seating)
  }

  Plan {
    seats,
    unplaced: unplaced_of(seating),
    moves: moves_of(request.earlier, seating, proof_only(seats)),
    unmet_wishes: unmet_wishes(wishes, seating),
    split_households: splits_of(request.households.map(household => household.id), 0, seating),
    split_groups: splits_of(request.groups.map(group => group.id), event.household_count, seating),
    thin_tables: thin_tables_of(seating, proof_only(seats)),
  }
}
