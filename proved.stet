// A rule about two calls: one that makes a plan, and the next, after some guests have cancelled.

import ./faults
import ./plan { Plan }
import ./request { Guest, Request }
import ./rules
import ./tableplan { arrange }

// This doesn't rest on how rules.stet tells a cancellation from any other change. Nobody need have
// cancelled, and `before` is any request, so it holds however often a plan is passed back. It
// leaves out a call with no cancellation that drops a thin table from the list, which asks to mend
// it.
pub proof fn cancelling_moves_nobody(before: Request, after: Request) {
  claim if arrange(before) returns first
      and only_cancels(before, first, after)
      and (keeps_thin_tables(first, after) or someone_cancels(before, after))
      and arrange(after) returns second {
    rules.nobody_changes_table(first.seats, second.seats)
      and rules.seats_are_kept(after.guests(), first.seats, second.seats)
  }

  if arrange(before) returns first and only_cancels(before, first, after) {
    plan_still_works(before, first, after)
    no_mending_is_asked(before, first, after)
  }
}

// `after` passes the plan back for the same tables, with no new guest, no new pair to keep apart
// and the same pins for those who are still coming. Any guests may have been marked as cancelled,
// or deleted, and the groups may have changed in any way.
spec fn only_cancels(before: Request, plan: Plan, after: Request) -> Bool {
  after.earlier.seats == plan.seats
    and after.earlier.unplaced == plan.unplaced.map(each => each.guest)
    and after.tables == before.tables
    and (every pair in after.keep_apart { before.keep_apart.has(pair) })
    and (every pin in after.pins {
      before.pins.has(pin) or not rules.is_coming(pin.guest, after.guests())
    })
    and (every pin in before.pins {
      after.pins.has(pin) or not rules.is_coming(pin.guest, after.guests())
    })
    and every guest in after.guests() {
      guest.has_cancelled or any was in before.guests() { is_unchanged(guest, was, after.guests()) }
    }
}

spec fn keeps_thin_tables(plan: Plan, after: Request) -> Bool {
  every id in plan.thin_tables { after.earlier.thin_tables.has(id) }
}

spec fn someone_cancels(before: Request, after: Request) -> Bool {
  any was in before.guests() {
    not was.has_cancelled and not rules.is_coming(was.id, after.guests())
  }
}

// A child may stop naming an adult who is no longer coming.
spec fn is_unchanged(guest: Guest, was: Guest, guests: [Guest]) -> Bool {
  not was.has_cancelled
    and guest.id == was.id
    and guest.needs == was.needs
    and guest.is_young_child == was.is_young_child
    and every id in was.adults { guest.adults.has(id) or not rules.is_coming(id, guests) }
}

spec fn keeps_the_rules(plan: Plan, request: Request) -> Bool {
  opaque
  guests = request.guests()
  faults.is_sound(request)
    and rules.lists_everyone_once(guests, plan.seats, plan.unplaced)
    and rules.is_within_capacity(request.tables, plan.seats)
    and plan.thin_tables == rules.thin_ids(request.tables, plan.seats)
    and rules.children_have_adults(guests, plan.seats)
    and (every pair in request.keep_apart { rules.are_apart(pair, plan.seats) })
    and rules.keeps_pins(request.pins, plan.seats)
    and rules.keeps_reservations(guests, request.tables, request.pins, plan.seats)
    and every seat in plan.seats { rules.is_usable(seat, guests, request.tables) }
}

proof fn plan_still_works(before: Request, plan: Plan, after: Request) {
  require keeps_the_rules(plan, before), only_cancels(before, plan, after)
  claim rules.earlier_seats_still_work(after)
    and rules.nobody_is_late(after.guests(), after.earlier)

  prove rules.have_room(after.tables, after.guests(), plan.seats)
  prove rules.still_suit(after.guests(), after.tables, after.pins, plan.seats)
}

proof fn no_mending_is_asked(before: Request, plan: Plan, after: Request) {
  require keeps_the_rules(plan, before), only_cancels(before, plan, after)
  claim if keeps_thin_tables(plan, after) or someone_cancels(before, after) {
    not rules.asks_for_mending(after.guests(), after.tables, after.earlier)
  }
}
