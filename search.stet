// Looks for a seating that costs little. Each round lifts a few parties from their seats, seats
// them again where they cost least, and keeps the outcome unless it's too much worse. What counts
// as too much shrinks to nothing as the search goes on. Last, whole tables may trade places.
//
// A party is a unit, along with any children from elsewhere who have to sit with it.

import random { Rng }
import ./costs { Costs }
import ./draft { Draft }
import ./event { Event }
import ./goal { Goal }
import ./numbers { numbers_where }
import ./seating { Seating }
import ./trades { trade_tables }

// The work that's allowed grows with the square of the number of guests, and beyond this many, in
// proportion to it.
const large_event = 200
const large_event_if_brief = 50
const work_per_pair = 2_500

// How much worse a round may leave the preferences at the start. It may leave nothing else worse.
const first_slack = 600.0

// How often the list of guests who need attention is made again, in rounds.
const rounds_per_review = 40

// How often a round makes each of its choices, where it applies. Every plan depends on these, and
// on the order in which they're drawn.
const troubled_focus_chance = 0.5
const clear_table_chance = 0.5
const lift_alone_chance = 0.2
const make_way_chance = 0.5
const earlier_table_chance = 0.5
const pinned_alone_chance = 0.5
const send_back_chance = 0.3
const scatter_chance = 0.5
const scatter_with_unit_chance = 0.5
const largest_first_chance = 0.3
const skipping_round_chance = 0.3
const skip_table_chance = 0.4
const top_up_chance = 0.5

type Search { draft: Draft, rng: Rng, party_of: List<Size>, parties: List<List<Size>> }

// The guest that a round is about, as they stood before it lifted anyone.
type Focus {
  guest: Size,
  is_troubled: Bool,
  is_off_head: Bool,
  is_family_seat_in_doubt: Bool,
  table_needs_mending: Bool,
}

// Returns the best seating that it finds. The same arguments always give the same answer. A brief
// search is for a seating that has been searched already, and has changed little since.
pub fn improve(
  take seating: Seating,
  take costs: Costs,
  take goal: Goal,
  is_brief: Bool = false,
) -> Seating {
  claim identical(result.event, (old seating).event)
  claim result.is_fixed == (old seating).is_fixed and result.fixed_at == (old seating).fixed_at
  claim result.tied_to == (old seating).tied_to

  party_of = List.filled_by(seating.table_of.size, guest => party_for(seating.event, guest))
  var parties = List.filled(seating.event.members.size, List<Size>()), movable = List<Size>()
  for guest, party in party_of {
    if seating.is_fixed[guest] { continue }
    parties[party].push(guest)
    movable.push(guest)
  }

  if movable.is_empty() or seating.taken.is_empty() { return seating }

  var search = Search { draft: Draft(seating, costs, goal), rng: random.new(15), party_of, parties }
  search.seat_all(movable)
  large = if is_brief { large_event_if_brief } else { large_event }
  budget = movable.size * min(search.party_of.size, large) * work_per_pair
  best = search.refine(movable, budget)

  var draft = Draft(best, search.draft.costs, search.draft.goal)
  trade_tables(edit draft, budget / 10)
  draft.seating
}

fn party_for(event: Event, guest: Size) -> Size {
  own = event.unit_of[guest]
  adults = event.adults[guest].filter(adult => not event.guests[adult].has_cancelled)
  if adults.any(adult => event.unit_of[adult] == own) { return own }
  if adults.first() is some(adult) { event.unit_of[adult] } else { own }
}

// Makes a first seating. The largest parties are hardest to fit, so they go first.
fn Search.seat_all(edit self, guests: [Size]) {
  var order = Set.of(guests.map(guest => @party_of[guest])).keys()
  order.sort_by(party => -@parties[party].size)
  for party in order { @seat_party(party, 0.0) }
  @draft.keep()
}

// Returns the best seating that any round ended with, since later rounds may have made it worse.
fn Search.refine(edit self, movable: [Size], budget: Int) -> Seating {
  var best = @draft.seating, best_cost = @draft.cost
  end = @draft.work + budget
  while @draft.work < end {
    troubled = movable.filter(guest => @draft.is_troubled(guest))
    waiting = troubled.filter(guest => @draft.seating.is_waiting(guest))
    @draft.add_work(movable.size)

    slack = first_slack * F64(max(end - @draft.work, 0)) / F64(budget)
    for _ in 0..rounds_per_review {
      pool = if not troubled.is_empty() and @rng.chance(troubled_focus_chance) {
        troubled[..]
      } else {
        movable
      }

      @try_round(pool[@rng.below(pool.size)], waiting, slack * @rng.float())
      if @draft.cost < best_cost { (best, best_cost) = (@draft.seating, @draft.cost) }
    }
  }

  best
}

fn Search.try_round(edit self, guest: Size, waiting: [Size], slack: F64) {
  var limit = copy @draft.cost
  limit.preferences += slack.to_int() else panic("the slack is small")
  focus = @focus_on(guest)

  // These stages gather the parties that have guests to seat.
  var order: List<Size> = [@party_of[guest]]
  @make_room(focus, edit order)
  @make_way_for_focus(focus, edit order)
  @call_waiting(waiting, edit order)

  // These seat them.
  @rng.shuffle(edit order)
  @seat_some_at_any_cost(focus, order)
  @seat_the_rest(edit order)
  if focus.table_needs_mending and @rng.chance(top_up_chance) { @top_up_table_of(guest) }

  if @draft.cost > limit { @draft.undo_to(0) }
  @draft.keep()
}

fn Search.focus_on(self, guest: Size) -> Focus {
  Focus {
    guest,
    is_troubled: @draft.is_troubled(guest),
    is_off_head: @draft.is_off_head(guest),
    is_family_seat_in_doubt: @draft.is_family_seat_in_doubt(guest),
    table_needs_mending: @draft.seating.table_of[guest] is some(at) and @draft.needs_mending(at),
  }
}

// Lifts the focus and some other guests, and adds their parties to `lifted`.
fn Search.make_room(edit self, focus: Focus, edit lifted: List<Size>) {
  if focus.table_needs_mending and @rng.chance(clear_table_chance) {
    @clear_table_of(focus.guest, edit lifted)
  }

  @lift_around(focus.guest, edit lifted)
  for at in @tables_to_open(focus.guest) { @open_table(at, edit lifted) }
}

// May seat a focus who outranks others, whoever is in their way.
fn Search.make_way_for_focus(edit self, focus: Focus, edit lifted: List<Size>) {
  if focus.is_off_head and @rng.chance(make_way_chance) {
    @make_way_at_head(focus.guest, edit lifted)
  } else if focus.is_family_seat_in_doubt and @rng.chance(make_way_chance) {
    @make_way_anywhere(focus.guest, edit lifted)
  } else if focus.is_troubled
      and @draft.seating.event.pinned_to[focus.guest] is some(at)
      and @rng.chance(make_way_chance) {
    @make_way_at_pin(focus.guest, at, edit lifted)
  }
}

// Adds the parties of a few waiting guests. One guest may be keeping several others out, and it
// only pays to seat those all at once.
fn Search.call_waiting(edit self, waiting: [Size], edit order: List<Size>) {
  if waiting.is_empty() { return }
  for _ in 0..@rng.below(4) {
    order.push_unique(@party_of[waiting[@rng.below(waiting.size)]])
  }
}

// May send the parties back to their earlier tables, or scatter a few of their guests.
fn Search.seat_some_at_any_cost(edit self, focus: Focus, order: [Size]) {
  if @rng.chance(send_back_chance) {
    if @rng.choice(@parties[order[0]]) is some(guest) { @seat_by_chance(guest) }
    for party in order { @send_back(party) }
  } else if focus.is_troubled and @rng.chance(scatter_chance) {
    @scatter(order)
  }
}

// Seats each party in turn, where it costs least.
fn Search.seat_the_rest(edit self, edit order: List<Size>) {
  if @rng.chance(largest_first_chance) { order.sort_by(party => -@parties[party].size) }

  // Passing over some tables tries choices that only pay off once the others are seated. Whoever
  // that leaves out then gets another turn.
  skip_chance = if @rng.chance(skipping_round_chance) { skip_table_chance } else { 0.0 }
  for party in order { @seat_party(party, skip_chance) }
  for party in order { @seat_party(party, 0.0) }
}

// Returns tables at which to make room: some at random, and one where the guest may want to be.
fn Search.tables_to_open(edit self, focus: Size) -> List<Size> {
  var tables = List<Size>()
  for _ in 0..@rng.between(1, 3) { tables.push(@rng.below(@draft.company.size)) }

  event = @draft.seating.event
  close = event.members[event.unit_of[focus]] + event.adults[focus] + @draft.costs.friends[focus]
  if @rng.choice(close) is some(other) and @draft.seating.table_of[other] is some(at) {
    tables.push(at)
  }

  tables
}

// Takes those of the guest's unit who are due the head table there.
fn Search.make_way_at_head(edit self, focus: Size, edit lifted: List<Size>) {
  event = @draft.seating.event
  due = event.members[event.unit_of[focus]].filter(guest => @draft.goal.dues[guest] is not none)
  heads = numbers_where(@draft.company.size, at => @draft.costs.head.is_head[at])
  @make_way(due, heads[@rng.below(heads.size)], edit lifted)
}

// Takes the guest to their earlier table or to any other, and lets the rivals that they had kept
// out try again.
fn Search.make_way_anywhere(edit self, focus: Size, edit lifted: List<Size>) {
  for rival in @draft.seating.event.rivals[focus] {
    if @draft.seating.is_waiting(rival) { lifted.push_unique(@party_of[rival]) }
  }

  earlier = if @rng.chance(earlier_table_chance) { @draft.costs.earlier_table(focus) } else { none }
  @make_way([focus], earlier else @rng.below(@draft.company.size), edit lifted)
}

// Takes a pinned guest to their table, alone or with those of their unit who may sit there.
fn Search.make_way_at_pin(edit self, focus: Size, at: Size, edit lifted: List<Size>) {
  event = @draft.seating.event
  guests: List<Size> = if @rng.chance(pinned_alone_chance) {
    [focus]
  } else {
    event.members[event.unit_of[focus]].filter(guest => event.admits(guest, at))
  }

  @make_way(guests, at, edit lifted)
}

// Seats the guests at the table, by lifting whoever is in their way and bringing an adult for
// each child. Other rounds lift too few for someone who outranks any number of rivals.
fn Search.make_way(edit self, guests: [Size], at: Size, edit lifted: List<Size>) {
  event = @draft.seating.event
  var arriving = guests.filter(guest => not event.guests[guest].is_young_child)
  for guest in guests.filter(guest => event.guests[guest].is_young_child) {
    adults = event.adults[guest]
    if not adults.any(adult => arriving.has(adult)) and @rng.choice(adults) is some(adult) {
      arriving.push(adult)
    }

    arriving.push(guest)
  }

  for guest in arriving {
    @lift_guest(guest, edit lifted)
    for rival in event.rivals[guest] {
      if @draft.seating.table_of[rival] == at { @lift_guest(rival, edit lifted) }
    }
  }

  for _ in arriving {
    if @draft.company[at].size + arriving.size <= event.tables[at].capacity { break }
    if @rng.choice(@draft.company[at]) is some(other) { @lift_around(other, edit lifted) }
  }

  for guest in arriving { _ = @draft.seat(guest, at) }
}

// Lifts everyone at the guest's table. Emptying a thin table only pays once the last has left.
fn Search.clear_table_of(edit self, focus: Size, edit lifted: List<Size>) {
  at = @draft.seating.table_of[focus] else return
  for guest in copy @draft.company[at] { @lift_guest(guest, edit lifted) }
}

// Brings parties that other tables can spare to the guest's, for as long as it's thin. That too
// only pays once the last has come.
fn Search.top_up_table_of(edit self, focus: Size) {
  at = @draft.seating.table_of[focus] else return
  first = @rng.below(@party_of.size)
  for step in 0..@party_of.size {
    if not @draft.needs_mending(at) { return }
    @draft.add_work(1)
    @bring_if_spare((first + step) % @party_of.size, at)
  }
}

// Moves the guest with those of their party who sit beside them, unless one of them can't come, or
// it would make their own table thin.
fn Search.bring_if_spare(edit self, guest: Size, to: Size) {
  from = @draft.seating.table_of[guest] else return
  if from == to { return }

  (mark, was_thin) = (@draft.mark(), @draft.needs_mending(from))
  leaving = @parties[@party_of[guest]].filter(other => @draft.seating.table_of[other] == from)
  @draft.lift_all(leaving)
  @seat_at(leaving, to)
  have_come = leaving.all(other => @draft.seating.table_of[other] == to)
  if not have_come or (@draft.needs_mending(from) and not was_thin) { @draft.undo_to(mark) }
}

// Lifts a few of a table's guests, and adds their parties to `lifted`.
fn Search.open_table(edit self, at: Size, edit lifted: List<Size>) {
  for _ in 0..@rng.between(1, 4) {
    guest = @rng.choice(@draft.company[at]) else return
    @lift_around(guest, edit lifted)
  }
}

// Lifts the guest's whole party, or now and then just the guest, which lets a split be evened out.
fn Search.lift_around(edit self, guest: Size, edit lifted: List<Size>) {
  if @rng.chance(lift_alone_chance) {
    @lift_guest(guest, edit lifted)
    return
  }

  party = @party_of[guest]
  for at in 0..@parties[party].size { @lift_guest(@parties[party][at], edit lifted) }
}

// Lifts the children who sit with the guest too, since they may not be able to stay.
fn Search.lift_guest(edit self, guest: Size, edit lifted: List<Size>) {
  at = @draft.seating.table_of[guest] else return
  for child in @draft.seating.event.wards[guest] {
    if @draft.seating.table_of[child] != at { continue }
    @draft.lift(child)
    lifted.push_unique(@party_of[child])
  }

  @draft.lift(guest)
  lifted.push_unique(@party_of[guest])
}

// Puts a waiting guest at a table whatever that costs, since a child may be better off for it.
fn Search.seat_by_chance(edit self, guest: Size) {
  open = numbers_where(@draft.company.size, at => @draft.seating.can_seat(guest, at))
  @draft.add_work(@draft.company.size)
  if @rng.choice(open) is some(at) { _ = @draft.seat(guest, at) }
}

// Seats a few guests by chance, some with their unit, and a child with any of their adults.
// That finds seatings which are only better once several have a table that isn't their own best.
fn Search.scatter(edit self, parties: [Size]) {
  event = @draft.seating.event
  for _ in 0..@rng.between(2, 6) {
    guest = @rng.choice(@parties[parties[@rng.below(parties.size)]]) else continue
    if @rng.choice(event.adults[guest]) is some(adult) { @seat_by_chance(adult) }
    @seat_by_chance(guest)

    if @draft.seating.table_of[guest] is some(at) and @rng.chance(scatter_with_unit_chance) {
      for other in event.members[event.unit_of[guest]] { _ = @draft.seat(other, at) }
    }
  }
}

// Returns a party's guests to their tables in the earlier plan, where the rules allow it.
fn Search.send_back(edit self, party: Size) {
  for guest in @parties[party] {
    if @draft.costs.earlier_table(guest) is some(at) { _ = @draft.seat(guest, at) }
  }
}

// Seats a party's waiting guests, at one table if any can take them all.
fn Search.seat_party(edit self, party: Size, skip_chance: F64) {
  var waiting = @parties[party].filter(guest => @draft.seating.is_waiting(guest))
  @rng.shuffle(edit waiting)
  while not waiting.is_empty() {
    at = @best_table(waiting, skip_chance) else return
    @seat_at(waiting, at)
    waiting.retain(guest => @draft.seating.is_waiting(guest))
  }
}

// Returns none if no table can take any of them.
fn Search.best_table(edit self, guests: [Size], skip_chance: F64) -> Size? {
  var best: Size? = none, best_cost = @draft.cost
  mark = @draft.mark()
  @draft.add_work(@draft.company.size)
  for at in 0..@draft.company.size {
    if not @draft.seating.has_room(at) or @rng.chance(skip_chance) { continue }
    @seat_at(guests, at)
    if @draft.cost < best_cost { (best, best_cost) = (at, @draft.cost) }
    @draft.undo_to(mark)
  }

  best
}

// Seats as many as can sit there. An adult's children come straight after them, while there's room.
fn Search.seat_at(edit self, guests: [Size], at: Size) {
  for guest in guests {
    if not @draft.seating.has_room(at) { return }
    if not @draft.seat(guest, at) { continue }
    for child in @draft.seating.event.wards[guest] {
      if @party_of[child] == @party_of[guest] { _ = @draft.seat(child, at) }
    }
  }
}
