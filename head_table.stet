// Settles who has the head table. That depends on who could sit there together, which only a search
// can tell, so it takes several. `search_from` lists the steps. The aims are README.md's, and the
// numbered rules are NOTES.md's.
//
// Here a household is one of the family's, and is judged by its core (head_policy.stet).

import ./costs { Costs }
import ./draft { Draft }
import ./goal { Goal, Minimums, keep_whole }
import ./head_policy { Dues, HeadPolicy }
import ./numbers { numbers_where }
import ./search { improve }
import ./seating { Seating }

// Returns the best seating that it finds. Each step after the first only searches if it's needed.
pub fn search_from(take restored: Seating, take costs: Costs) -> Seating {
  claim keeps_fixes_and_ties(result, old restored)

  // 1. Those who had the head table only leave it for a rule, or for someone's seat (rule 9).
  first = best_draft(restored, costs, Goal { dues: costs.head.dues_from_earlier_plan() })

  // 2. If a newcomer needs a seat there, it's their own household that gives one up (rule 9).
  held = make_crowding_households_yield(first, restored)

  // 3. A household that can't be whole there may leave, if that weighs less (the fifth aim).
  var seating = let_split_households_leave(held)

  // 4. The family's households get its free seats, with nobody moved for honor (the fourth aim).
  bystanders = bystanders_in(seating, costs)
  if bring_family_to_head(seating, bystanders, restored, costs) is some(brought) {
    // 5. With those seats taken, the bystanders are weighed as in any repair (the fifth aim).
    seating = if bystanders.is_empty() { brought } else { reweigh_bystanders(brought, costs) }
  }

  // 6. Minimums come last, so that none can cost the family the head table (rule 13).
  if seating.thin_tables().is_empty() { return seating }
  avoid_thin_tables(seating, costs, :weighed)
}

// What no search may change: the event, which guests are fixed and where they sit, and which are
// tied to one table. The claims about cancellations rest on these.
pub spec fn keeps_fixes_and_ties(seating: Seating, start: Seating) -> Bool {
  identical(seating.event, start.event)
    and seating.tied_to == start.tied_to
    and seating.is_fixed == start.is_fixed
    and every guest, place in seating.table_of {
      if start.is_fixed[guest] { place == start.table_of[guest] }
    }
}

// Searches, and returns the outcome as that goal judges it.
fn best_draft(
  take start: Seating,
  take costs: Costs,
  take goal: Goal,
  is_brief: Bool = false,
) -> Draft {
  claim keeps_fixes_and_ties(result.seating, old start)

  Draft(improve(start, costs, goal, is_brief), costs, goal)
}

// Step 2. Puts any household that has crowded someone out last for the head table, and searches
// again. `found` is the outcome of a search from `start`.
fn make_crowding_households_yield(take found: Draft, take start: Seating) -> Draft {
  claim keeps_fixes_and_ties(result.seating, (old found).seating)

  head = found.costs.head
  crowding = head.households_due(found.goal.dues)
    .filter(household => crowds_someone_out(household, found, start))
  if crowding.is_empty() { return found }

  goal = Goal { ..found.goal, dues: head.with_outgrown(found.goal.dues, crowding) }
  best_draft(found.seating, found.costs, goal, is_brief: true)
}

// Says whether a newcomer of the household, such as a late child who needs their adult, has cost
// someone the head table, by taking a seat there or by drawing one of its own away.
fn crowds_someone_out(household: Size, found: Draft, start: Seating) -> Bool {
  head = found.costs.head
  core = head.cores[household]
  table_of = found.seating.table_of
  ousted = found.all_off_head().filter(guest => head.is_at_head(start.table_of[guest]))
  arrivals = core.filter(guest => {
    place = table_of[guest]
    start.table_of[guest] is none
      and place is not none
      and (head.is_at_head(place) or ousted.any(own => core.has(own) and table_of[own] == place))
  })

  // One who is due it is no newcomer, and has only won their own seat back, as from a rival.
  not ousted.is_empty()
    and not arrivals.is_empty()
    and arrivals.all(guest => found.goal.dues[guest] is none)
}

// Step 3. In `held`, households are split rather than leave the head table. This lets those leave
// it, or smaller ones in their place.
fn let_split_households_leave(take held: Draft) -> Seating {
  claim keeps_fixes_and_ties(result, (old held).seating)

  households = held.costs.head.households_due(held.goal.dues)
  split = households.filter(household => held.new_core_splits(household) > 0)
  split_released = release(split, held)
  if split_released.cost <= held.cost { return split_released.seating }

  // If someone had to give up a seat there, chance may have chosen a larger household than it had
  // to.
  smaller = households.filter(household => could_go_instead(household, held, split_released))
  if smaller.is_empty() { return split_released.seating }

  more_released = release(split + smaller, held)
  if more_released.cost < split_released.cost { return more_released.seating }
  split_released.seating
}

// Lets any of these households leave the head table, if that weighs less and it can't be whole
// there. The outcome is judged by `held`'s goal, so that its cost counts those who have gone.
fn release(take may_leave: List<Size>, take held: Draft) -> Draft {
  claim keeps_fixes_and_ties(result.seating, (old held).seating)

  head = held.costs.head
  while not may_leave.is_empty() {
    goal = Goal { dues: head.with_free_to_leave(held.goal.dues, may_leave) }
    seating = improve(copy held.seating, copy held.costs, goal)
    released = Draft(seating, copy held.costs, copy held.goal)
    if released.cost < held.cost { return released }

    leaving = may_leave.filter(household => {
      head.cores[household].any(
        guest => released.is_off_head(guest) and not held.is_off_head(guest)
      )
    })

    staying = leaving.first_where(household => could_stay(household, leaving, held, released))
      else return released
    may_leave.retain(household => household != staying)
  }

  held
}

// Says whether the household is whole, has fewer members than have left the head table, and has no
// better claim to it than someone who had to leave.
fn could_go_instead(household: Size, held: Draft, released: Draft) -> Bool {
  core = held.costs.head.cores[household]
  dues = held.goal.dues
  unmet = held.all_off_head().map(guest => dues[guest])
  held.new_core_splits(household) == 0
    and core.size < released.all_off_head().size
    and core.any(guest => unmet.has(dues[guest]))
}

// Says whether the household could be as whole at the head table as it is for leaving, once the
// others have left. Any guests may make room for it, but none of the family's other households is
// split for it. This takes a search, whose seating isn't used.
fn could_stay(household: Size, leaving: [Size], held: Draft, released: Draft) -> Bool {
  head = held.costs.head
  others = head.households_due(held.goal.dues).filter(other => other != household)
  goal = Goal {
    dues: head.with_free_to_leave(held.goal.dues, leaving.filter(other => other != household)),
    // At equal weights, splitting another to make this one whole would cost nothing.
    kept_whole: keep_whole(others, weight: 2) + keep_whole([household], weight: 1),
  }

  trial = best_draft(held.seating, held.costs, goal)
  trial.new_core_splits(household) <= released.new_core_splits(household)
}

// Returns the guests whom step 4 mustn't move, though a repair may: those in their earlier seats.
fn bystanders_in(seating: Seating, costs: Costs) -> List<Size> {
  dues = costs.head.dues_for_all_households()
  numbers_where(seating.table_of.size, guest => {
    not seating.is_fixed[guest]
      and seating.table_of[guest] is some(at)
      and costs.earlier_table(guest) == at
      and (dues[guest] is not none or not may_follow_child(guest, seating, costs))
  })
}

// Says whether a young child of the guest's unit has taken a free seat beside them at the head
// table. If the family gets that seat, the child can't leave alone.
fn may_follow_child(guest: Size, seating: Seating, costs: Costs) -> Bool {
  event = seating.event
  place = seating.table_of[guest]
  if not costs.head.is_at_head(place) { return false }

  event.members[event.unit_of[guest]].any(other => {
    event.guests[other].is_young_child
      and seating.table_of[other] == place
      and costs.earlier_table(other) != place
  })
}

// Step 4. Returns a seating in which the family's households have the head table, and no bystander
// has moved. Returns none if they have it already, or can't have it without doing harm.
fn bring_family_to_head(
  take before: Seating,
  bystanders: [Size],
  take restored: Seating,
  take costs: Costs,
) -> Seating? {
  claim if result is some(seating) { keeps_fixes_and_ties(seating, old before) }

  head = costs.head
  households = head.family_households()
  if head.households_whole_at_head(before.table_of) == households { return none }

  // They're kept whole too, or they might be split between two head tables in a tie.
  goal = Goal { dues: head.dues_for_all_households(), kept_whole: keep_whole(households) }
  if not free_seats_are_enough(restored, costs, goal) { return none }

  brought = improve_without_moving(bystanders, before, costs, goal)
  if seats_family_elsewhere(brought, head)
      or moves_someone_for_honor(brought, restored, head)
      or unseats_due_or_waiting_guest(brought, before, costs, goal.dues) {
    return none
  }

  brought
}

// Says whether the family's households could have the head table's free seats, if nobody else
// wanted one. This takes a search, whose seating isn't used.
fn free_seats_are_enough(restored: Seating, costs: Costs, goal: Goal) -> Bool {
  (event, head) = (restored.event, costs.head)
  var seats_needed = head.cores.sum(core => core.size)
  for at, place in event.tables {
    if head.is_head[at] { seats_needed -= min(place.capacity, seats_needed) }
  }

  if seats_needed > 0 { return false }

  // A child's adult from another household may come too, but only for the child's sake.
  var start = restored
  start.fix_seated()
  for guest, children in event.wards {
    if goal.dues[guest] is none and children.all(child => goal.dues[child] is none) {
      start.fix(guest)
    }
  }

  trial = improve(start, costs, Goal { ..goal, weighs_seats: false })
  head.cores.all(core => are_gathered_as_pins_allow(core, trial, head))
}

// The guests are only fixed for this one search.
fn improve_without_moving(
  guests: [Size],
  take start: Seating,
  take costs: Costs,
  take goal: Goal,
) -> Seating {
  claim keeps_fixes_and_ties(result, old start)

  var seating = start
  for guest in guests {
    invariant every other, was_fixed in start.is_fixed { not was_fixed or seating.is_fixed[other] }

    seating.fix(guest)
  }

  seating = improve(seating, costs, goal)
  for guest, was_fixed in start.is_fixed {
    if not was_fixed { seating.unfix(guest) }
  }

  seating
}

// Other guests' seats may keep some of a household away. Those with no seat don't count.
fn seats_family_elsewhere(seating: Seating, head: HeadPolicy) -> Bool {
  head.cores.any(core => {
    seated = core.filter(guest => seating.table_of[guest] is not none)
    not are_gathered_as_pins_allow(seated, seating, head)
  })
}

// Says whether the guests are all at one head table, or in a tie, at others that some are pinned
// to.
fn are_gathered_as_pins_allow(guests: [Size], seating: Seating, head: HeadPolicy) -> Bool {
  pinned = Set.of(guests.filter_map(guest => seating.event.pinned_to[guest]))
  used = Set.of(guests.filter_map(guest => seating.table_of[guest]))
  guests.all(guest => head.is_at_head(seating.table_of[guest]))
    and used.difference(pinned).size <= 1
}

// Says whether anyone who could have kept a seat at the head table has left it, other than to be
// with their unit.
fn moves_someone_for_honor(brought: Seating, restored: Seating, head: HeadPolicy) -> Bool {
  for guest, place in restored.table_of {
    has_left_head = head.is_at_head(place) and brought.table_of[guest] != place
    if has_left_head and not sits_with_newcomers(guest, brought, restored) { return true }
  }

  false
}

// Says whether the guest's unit has seated members who had no seat to keep, all beside the guest.
fn sits_with_newcomers(guest: Size, seating: Seating, restored: Seating) -> Bool {
  event = seating.event
  tables = event.members[event.unit_of[guest]]
    .filter(other => restored.table_of[other] is none)
    .filter_map(other => seating.table_of[other])
  not tables.is_empty() and tables.all(at => seating.table_of[guest] == at)
}

fn unseats_due_or_waiting_guest(
  brought: Seating,
  before: Seating,
  costs: Costs,
  dues: Dues,
) -> Bool {
  for guest, place in brought.table_of {
    is_unseated = place is none and before.table_of[guest] is not none
    if is_unseated and (dues[guest] is not none or costs.was_waiting(guest)) { return true }
  }

  false
}

// Step 5. Searches again with the bystanders free to move, as to join a late partner whose seat the
// family has taken.
fn reweigh_bystanders(take brought: Seating, take costs: Costs) -> Seating {
  claim keeps_fixes_and_ties(result, old brought)

  goal = goal_of_keeping_head(brought, costs.head, minimums: :ignored)
  improve(brought, costs, goal, is_brief: true)
}

// Step 6, which is also how a plan is mended. Searches on from a seating that has settled who is at
// the head table. That may seat a newcomer, so step 2 is taken again.
pub fn avoid_thin_tables(
  take settled: Seating,
  take costs: Costs,
  take minimums: Minimums,
) -> Seating {
  claim keeps_fixes_and_ties(result, old settled)

  goal = goal_of_keeping_head(settled, costs.head, minimums)
  make_crowding_households_yield(best_draft(settled, costs, goal), settled).seating
}

// Those who have the head table keep it. The households that are whole there are kept whole, or in
// a tie they might be split between two head tables.
fn goal_of_keeping_head(settled: Seating, head: HeadPolicy, minimums: Minimums) -> Goal {
  Goal {
    dues: head.dues_from_seating(settled.table_of),
    kept_whole: keep_whole(head.households_whole_at_head(settled.table_of)),
    minimums,
  }
}
