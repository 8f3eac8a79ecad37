// Keeps a seating's cost up to date as it changes, and can take changes back.

import ./costs { Cost, Costs, Spread }
import ./goal { Goal }
import ./numbers { numbers_where }
import ./seating { Seating }

pub type Draft {
  pub readonly seating: Seating,
  // The cost, relative to that of seating nobody.
  pub readonly cost: Cost = Cost {},
  // A count of the steps taken so far. It stands in for time, so that plans can be repeated.
  pub readonly work: Int = 0,
  // The guests at each table.
  pub readonly company: List<List<Size>>,
  pub readonly costs: Costs,
  pub readonly goal: Goal,
  // What the goal says of each unit and of each table, in a form that's quick to look up.
  core_weights: List<Int>,
  weighs_minimum: List<Bool>,
  // For each unit, and for its core.
  spreads: List<Spread>,
  core_spreads: List<Spread>,
  changes: List<Change> = [],
}

type Change = seated(Size) | lifted(Size, Size)

pub fn Draft.new(take seating: Seating, take costs: Costs, take goal: Goal) -> Draft {
  var core_weights = List.filled(seating.event.members.size, 0)
  for whole in goal.kept_whole { core_weights[whole.household] = whole.weight }
  weighs_minimum = List.filled_by(seating.taken.size, at => goal.minimums.are_weighed_at(at))

  company = List.filled(seating.taken.size, List<Size>())
  spreads = seating.event.members.map(members => Spread { tables: 0, waiting: members.size })
  core_spreads = costs.head.cores.map(core => Spread { tables: 0, waiting: core.size })
  var draft = Draft {
    seating,
    company,
    costs,
    goal,
    core_weights,
    weighs_minimum,
    spreads,
    core_spreads,
  }

  for guest in 0..draft.seating.table_of.size {
    if draft.seating.table_of[guest] is some(at) { draft.arrive(guest, at) }
  }

  draft
}

// Says whether the guest has no seat, has been moved, is missing from the head table, is at one
// that needs mending, or has had their unit split.
pub fn Draft.is_troubled(self, guest: Size) -> Bool {
  at = @seating.table_of[guest] else return true
  @costs.is_move(guest, at)
    or @is_off_head(guest)
    or @needs_mending(at)
    or @new_splits(@seating.event.unit_of[guest]) > 0
}

// Says whether the table is thin, and the goal weighs its minimum.
pub fn Draft.needs_mending(self, at: Size) -> Bool { @weighs_minimum[at] and @seating.is_thin(at) }

fn Draft.new_splits(self, unit: Size) -> Int { @costs.new_splits(unit, @spreads[unit]) }

pub fn Draft.new_core_splits(self, household: Size) -> Int {
  @costs.new_core_splits(household, @core_spreads[household])
}

// Says whether the guest is due a seat at the head table, and doesn't have one.
pub fn Draft.is_off_head(self, guest: Size) -> Bool {
  @goal.dues[guest] is not none and not @costs.head.is_at_head(@seating.table_of[guest])
}

pub fn Draft.all_off_head(self) -> List<Size> {
  numbers_where(@seating.table_of.size, guest => @is_off_head(guest))
}

// Says whether the guest is family, and either they or one of their rivals has no seat.
pub fn Draft.is_family_seat_in_doubt(self, guest: Size) -> Bool {
  event = @seating.event
  event.guests[guest].honor == :family
    and (@seating.is_waiting(guest) or event.rivals[guest].any(rival => @seating.is_waiting(rival)))
}

// Seats the guest, if the rules allow it.
pub fn Draft.seat(edit self, guest: Size, at: Size) -> Bool {
  @work += 1
  if not @seating.seat(guest, at) { return false }
  @arrive(guest, at)
  @changes.push(:seated(guest))
  true
}

// Takes the guest's seat away, if the rules allow it.
pub fn Draft.lift(edit self, guest: Size) {
  at = @seating.table_of[guest] else return
  if not @seating.unseat(guest) { return }
  @leave(guest, at)
  @changes.push(:lifted(guest, at))
}

// This takes two turns, since an adult can't leave before their child.
pub fn Draft.lift_all(edit self, guests: [Size]) {
  for _ in 0..2 {
    for guest in guests { @lift(guest) }
  }
}

// Returns a point that `undo_to` can go back to, until the next `keep`.
pub fn Draft.mark(self) -> Size { @changes.size }

pub fn Draft.keep(edit self) { @changes.clear() }

// Goes back through the same seatings that it came by, so the rules allow each step.
pub fn Draft.undo_to(edit self, mark: Size) {
  while @changes.size > mark and @changes.pop() is some(change) {
    match change {
      :seated(guest) => {
        at = @seating.table_of[guest] else panic("a guest who was seated last has a table")
        if not @seating.unseat(guest) { panic("a guest who was seated last can leave") }
        @leave(guest, at)
      }
      :lifted(guest, at) => {
        if not @seating.seat(guest, at) { panic("a guest who was lifted last can go back") }
        @arrive(guest, at)
      }
    }
  }
}

// Counts work that changed nothing, such as looking for a table with room.
pub fn Draft.add_work(edit self, steps: Size) { @work += steps }

fn Draft.arrive(edit self, guest: Size, at: Size) {
  @account(guest, at, 1)
  @company[at].push(guest)
}

fn Draft.leave(edit self, guest: Size, at: Size) {
  position = @company[at].find(guest) else panic("a seated guest is in their table's company")
  _ = @company[at].swap_remove(position)
  @account(guest, at, -1)
}

// Updates the cost for a guest who arrives (1) or has left (-1), and so isn't in the company.
fn Draft.account(edit self, guest: Size, at: Size, sign: Int) {
  unit_of = @seating.event.unit_of
  unit = unit_of[guest]
  has_fellow = @company[at].any(other => unit_of[other] == unit)

  before = @spreads[unit]
  after = before.after(sign, has_fellow)
  @spreads[unit] = after
  @cost.upheaval += @costs.of_spread(unit, after) - @costs.of_spread(unit, before)
  if @costs.head.is_in_core[guest] { @account_for_core(unit, at, sign) }

  if @weighs_minimum[at] {
    others = @company[at].size
    @cost.upheaval += sign * (@costs.of_headcount(at, others + 1) - @costs.of_headcount(at, others))
  }

  if @goal.weighs_seats { @cost.seats.add(@costs.of_no_seat[guest], -sign) }
  if @goal.dues[guest] is some(precedence) and @costs.head.is_head[at] {
    @cost.off_head[Int(precedence)] -= sign
  }

  @cost.upheaval += sign * @costs.of_move(guest, at)
  @cost.still_waiting -= sign * Int(@costs.was_waiting(guest))
  @cost.preferences += sign * @costs.of_joining(guest, at, @company[at])
  @work += @company[at].size + 1
}

fn Draft.account_for_core(edit self, unit: Size, at: Size, sign: Int) {
  unit_of = @seating.event.unit_of
  has_fellow = @company[at].any(other => @costs.head.is_in_core[other] and unit_of[other] == unit)

  before = @core_spreads[unit]
  after = before.after(sign, has_fellow)
  @core_spreads[unit] = after
  @cost.family_splits += @core_weights[unit]
    * (@costs.new_core_splits(unit, after) - @costs.new_core_splits(unit, before))
}
