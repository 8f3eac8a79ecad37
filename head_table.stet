// Settles when the family has the head table. That depends on whether they could all sit there,
// which only a search can tell, so this may search more than once. Minimums are weighed last.
//
// Here a household is judged by its core, which leaves out anyone who is in a group or pinned away.

import ./costs { Costs }
import ./draft { Draft }
import ./goal { Goal, Minimums, keep_whole }
import ./head_policy { Dues }
import ./search { improve }
import ./seating { Seating }

// Returns the best seating that it finds.
pub fn search_from(take restored: Seating, take costs: Costs) -> Seating {
  claim keeps_limits(result, old restored)

  plan = bring_family_to_head(keep_family_at_head(restored, costs), restored, costs)
  if plan.thin_tables().is_empty() { plan } else { avoid_thin_tables(plan, costs, :weighed) }
}

pub spec fn keeps_limits(seating: Seating, start: Seating) -> Bool {
  identical(seating.event, start.event)
    and seating.tied_to == start.tied_to
    and seating.is_fixed == start.is_fixed
    and every guest, place in seating.table_of {
      if start.is_fixed[guest] { place == start.table_of[guest] }
    }
}

// Searches for a seating in which those of the family who had the head table keep it. They may
// still leave to keep their own household whole, if it can't be whole there.
fn keep_family_at_head(take restored: Seating, take costs: Costs) -> Seating {
  claim keeps_limits(result, old restored)

  dues = costs.head.dues_from_earlier_plan()
  households = costs.head.households_due(dues)
  kept = hold_head(restored, costs, Goal { dues })
  split = households.filter(household => kept.new_core_splits(household) > 0)
  left = let_leave(split, kept)
  if left.cost <= kept.cost { return left.seating }

  // If someone had to give up a seat there, chance may have chosen a larger household than it had
  // to.
  smaller = households.filter(household => could_go_instead(household, kept, left))
  if smaller.is_empty() { return left.seating }

  other = let_leave(split + smaller, kept)
  if other.cost < left.cost { other.seating } else { left.seating }
}

// Lets any of these households leave the head table, if that weighs less and it can't be whole
// there.
fn let_leave(take may_leave: List<Size>, take kept: Draft) -> Draft {
  claim keeps_limits(result.seating, (old kept).seating)

  while not may_leave.is_empty() {
    relaxed = Goal { dues: kept.costs.head.with_free_to_leave(kept.goal.dues, may_leave) }
    freed =
      Draft(improve(copy kept.seating, copy kept.costs, relaxed), copy kept.costs, copy kept.goal)
    if freed.cost < kept.cost { return freed }

    leaving = may_leave.filter(household => {
      core = kept.costs.head.cores[household]
      core.any(guest => freed.is_off_head(guest) and not kept.is_off_head(guest))
    })

    staying = leaving.first_where(household => could_stay(household, leaving, kept, freed))
      else return freed
    may_leave.retain(household => household != staying)
  }

  kept
}

// Searches for a seating in which those who are due the head table only leave it for a rule, or for
// someone's seat.
fn hold_head(take start: Seating, take costs: Costs, take goal: Goal) -> Draft {
  claim keeps_limits(result.seating, old start)

  kept = Draft(improve(start, costs, goal), costs, goal)
  crowding = costs.head.households_due(goal.dues)
    .filter(household => crowds_someone_out(household, kept, start))
  if crowding.is_empty() { return kept }

  yielding = Goal { ..goal, dues: costs.head.with_outgrown(goal.dues, crowding) }
  Draft(improve(kept.seating, costs, yielding, is_brief: true), costs, yielding)
}

// Says whether a newcomer of the household, such as a late child who needs their adult, has cost
// someone the head table, by taking a seat there or by drawing one of its own away.
fn crowds_someone_out(household: Size, kept: Draft, start: Seating) -> Bool {
  costs = kept.costs
  core = costs.head.cores[household]
  table_of = kept.seating.table_of
  ousted = kept.all_off_head().filter(guest => costs.head.is_at_head(start.table_of[guest]))
  arrivals = core.filter(guest => {
    place = table_of[guest]
    start.table_of[guest] is none
      and place is not none
      and (costs.head.is_at_head(place)
        or ousted.any(own => core.has(own) and table_of[own] == place))
  })

  // One who is due it is no newcomer, and has only won their own seat back, as from a rival.
  not ousted.is_empty()
    and not arrivals.is_empty()
    and arrivals.all(guest => kept.goal.dues[guest] is none)
}

// Says whether the household is whole, has fewer members than have left the head table, and has no
// better claim to it than someone who had to leave.
fn could_go_instead(household: Size, kept: Draft, left: Draft) -> Bool {
  core = kept.costs.head.cores[household]
  precedence = kept.goal.dues
  lost = kept.all_off_head().map(guest => precedence[guest])
  kept.new_core_splits(household) == 0
    and core.size < left.all_off_head().size
    and core.any(guest => lost.has(precedence[guest]))
}

// Says whether the household could be as whole at the head table as it is for leaving, once the
// others have left. Any guests may make room for it, but none of the family's other households is
// split for it.
fn could_stay(household: Size, leaving: [Size], kept: Draft, freed: Draft) -> Bool {
  head = kept.costs.head
  others = head.households_due(kept.goal.dues).filter(other => other != household)
  goal = Goal {
    dues: head.with_free_to_leave(kept.goal.dues, leaving.filter(other => other != household)),
    kept_whole: keep_whole(others, weight: 2) + keep_whole([household], weight: 1),
  }

  gathered = Draft(improve(kept.seating, kept.costs, goal), kept.costs, goal)
  gathered.new_core_splits(household) <= freed.new_core_splits(household)
}

// Seats the households that have family in them at the head table, if its free seats are enough
// and nobody is moved just for their honor. Otherwise this leaves the plan as it is.
fn bring_family_to_head(take plan: Seating, take restored: Seating, take costs: Costs) -> Seating {
  claim keeps_limits(result, old plan)

  households = costs.head.family_households()
  if households.all(
    household => costs.head.share_one_head_table(costs.head.cores[household], plan.table_of)
  ) {
    return plan
  }

  dues = costs.head.dues_for_all_households()
  if not fit_at_head(households, restored, costs, dues) { return plan }

  var start = plan
  for guest, place in plan.table_of {
    is_unmoved = place is not none and costs.earlier_table(guest) == place
    if is_unmoved and not may_follow_child(guest, plan, costs, dues) { start.fix(guest) }
  }

  // Other guests' seats may keep some of them away.
  var brought = improve(start, costs, Goal { dues, kept_whole: keep_whole(households) })
  if not have_head(households, brought, costs)
      or not is_harmless(brought, plan, restored, costs, dues) {
    return plan
  }

  if start.is_fixed == plan.is_fixed { return brought }

  // With those seats taken, the other guests are weighed as in any repair.
  for guest, was_fixed in plan.is_fixed {
    if not was_fixed { brought.unfix(guest) }
  }

  improve(brought, costs, goal_of_keeping_head(brought, costs, minimums: :ignored), is_brief: true)
}

// Says whether a young child of the guest's unit has taken a free seat beside them at the head
// table. If the family gets that seat, the child can't leave alone.
fn may_follow_child(guest: Size, plan: Seating, costs: Costs, dues: Dues) -> Bool {
  event = plan.event
  place = plan.table_of[guest]
  if not costs.head.is_at_head(place) or dues[guest] is not none { return false }

  event.members[event.unit_of[guest]].any(other => {
    event.guests[other].is_young_child
      and plan.table_of[other] == place
      and costs.earlier_table(other) != place
  })
}

// Searches on from a plan that has settled who is at the head table, so that no thin table can draw
// the family from it.
pub fn avoid_thin_tables(
  take plan: Seating,
  take costs: Costs,
  take minimums: Minimums,
) -> Seating {
  claim keeps_limits(result, old plan)

  hold_head(plan, costs, goal_of_keeping_head(plan, costs, minimums)).seating
}

// Returns the goal for a search that follows one which has settled who has the head table. The
// households that are whole there are kept whole, or in a tie they might be split between two.
fn goal_of_keeping_head(settled: Seating, costs: Costs, minimums: Minimums) -> Goal {
  head = costs.head
  whole = head.family_households()
    .filter(household => head.share_one_head_table(head.cores[household], settled.table_of))
  Goal { dues: head.dues_from_seating(settled.table_of), kept_whole: keep_whole(whole), minimums }
}

// Says whether the households could have the head table's free seats, if nobody else wanted one.
fn fit_at_head(households: [Size], restored: Seating, costs: Costs, dues: Dues) -> Bool {
  event = restored.event
  var seats_needed = households.sum(household => costs.head.cores[household].size)
  for at, place in event.tables {
    if costs.head.is_head[at] { seats_needed -= min(place.capacity, seats_needed) }
  }

  if seats_needed > 0 { return false }

  // A child's adult from another household may come too, but only for the child's sake.
  var alone = restored
  alone.fix_seated()
  for guest, children in event.wards {
    if dues[guest] is none and not children.any(child => dues[child] is not none) {
      alone.fix(guest)
    }
  }

  tried =
    improve(alone, costs, Goal { dues, kept_whole: keep_whole(households), weighs_seats: false })
  households.all(household => sit_at_head(costs.head.cores[household], tried, costs))
}

// Says whether anyone who could have kept a seat at the head table has only left it to be with
// their unit, and it has cost no seat of the family's households, or of a guest who was waiting.
fn is_harmless(
  brought: Seating,
  plan: Seating,
  restored: Seating,
  costs: Costs,
  dues: Dues,
) -> Bool {
  for guest, place in brought.table_of {
    has_left_head =
      costs.head.is_at_head(restored.table_of[guest]) and place != restored.table_of[guest]
    if has_left_head and not sits_with_newcomers(guest, brought, restored) { return false }

    is_left_out = place is none and plan.table_of[guest] is not none
    if is_left_out and (dues[guest] is not none or costs.was_waiting(guest)) { return false }
  }

  true
}

// Says whether the guest's unit has seated members who had no seat to keep, all beside the guest.
fn sits_with_newcomers(guest: Size, seating: Seating, restored: Seating) -> Bool {
  event = seating.event
  tables = event.members[event.unit_of[guest]]
    .filter(other => restored.table_of[other] is none)
    .filter_map(other => seating.table_of[other])
  not tables.is_empty() and tables.all(at => seating.table_of[guest] == at)
}

// Says whether the households sit at the head table, apart from any of them who have no seat.
fn have_head(households: [Size], seating: Seating, costs: Costs) -> Bool {
  households.all(household => {
    seated = costs.head.cores[household].filter(guest => seating.table_of[guest] is not none)
    sit_at_head(seated, seating, costs)
  })
}

// Says whether the guests share one head table, or in a tie, others too that some are pinned to.
fn sit_at_head(guests: [Size], seating: Seating, costs: Costs) -> Bool {
  pinned = Set.of(guests.filter_map(guest => seating.event.pinned_to[guest]))
  used = Set.of(guests.filter_map(guest => seating.table_of[guest]))
  guests.all(guest => seating.table_of[guest] is some(at) and costs.head.is_head[at])
    and used.difference(pinned).size <= 1
}
