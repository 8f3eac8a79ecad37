// How good a seating is. Lower is better. These weights are the same in every search for a request,
// and goal.stet has what can differ.

import unicode
import ./earlier_plan { Past }
import ./event { Event }
import ./head_policy { HeadPolicy }
import ./request { Earlier, Guest, Honor, Request }
import ./wishes { NumberedWish }

// The fields are compared in order, so no amount of a later one makes up for an earlier one.
pub data Cost {
  seats: SeatCost = SeatCost {},
  // Guests who are due a seat at the head table, and don't have one, for each `Precedence`.
  off_head: [Int; 3] = [0; 3],
  // New splits of the cores that the goal keeps whole.
  family_splits: Int = 0,
  // Split units, thin tables, and guests who are moved.
  upheaval: Int = 0,
  // Guests whom the earlier plan listed as unplaced, and who still are.
  still_waiting: Int = 0,
  // Where guests sit, and with whom.
  preferences: Int = 0,
}

Cost is Ordered

// Counts the guests with no seat. First are those who had one, then stranded children, and then
// everyone, each time with the family ahead of the rest.
pub data SeatCost {
  family_lost: Int = 0,
  lost: Int = 0,
  family_stranded: Int = 0,
  stranded: Int = 0,
  family_unplaced: Int = 0,
  unplaced: Int = 0,
  // Those of them who are pinned.
  pinned: Int = 0,
  // Their honor. At the same honor a young child's is higher, so that they aren't left out while
  // their adults stay.
  standing: Int = 0,
}

SeatCost is Ordered

pub fn SeatCost.add(edit self, other: SeatCost, times: Int) {
  @family_lost += times * other.family_lost
  @lost += times * other.lost
  @family_stranded += times * other.family_stranded
  @stranded += times * other.stranded
  @family_unplaced += times * other.family_unplaced
  @unplaced += times * other.unplaced
  @pinned += times * other.pinned
  @standing += times * other.standing
}

// A split is worth three moves and not four, and a thin table two and not three.
const split_cost = 3_500_000
const thin_cost = 2_500_000
const move_cost = 1_000_000

// A split that the earlier plan had too isn't worth a move. But guests who have to move anyway
// should rejoin their unit if they can.
const earlier_split_cost = 100_000

// When a unit has to be split, nobody should be the only one of it at their table.
const alone_cost = 3_000

const wish_gain = 1_000

// What's gained for each two guests at a table who can talk to each other.
const conversation_gain = 15

// A stranded child comes before any guest who had no seat. They can take one from a guest who had
// only if they're family, and some earlier seats have become impossible.
fn cost_of_no_seat(guest: Guest, past: Past, is_pinned: Bool, can_all_stay: Bool) -> SeatCost {
  (is_family, is_stranded) = (guest.honor == :family, past is :stranded(_))
  SeatCost {
    family_lost: Int(is_family and (past.had_seat() or (is_stranded and not can_all_stay))),
    lost: Int(past.had_seat()),
    family_stranded: Int(is_family and is_stranded),
    stranded: Int(is_stranded),
    family_unplaced: Int(is_family),
    unplaced: 1,
    pinned: Int(is_pinned),
    standing: 2 * Int(guest.honor) + Int(guest.is_young_child),
  }
}

// What each step away from the family costs, where the farthest table is 100 steps away.
table pull_to_family(honor: Honor) -> Int {
  :guest       => 1
  :court       => 8
  :grandparent => 16
  :godparent   => 24
  :family      => 300
}

// The same for each step of loudness.
fn dislike_of_noise(guest: Guest) -> Int {
  if guest.is_young_child or guest.honor == :grandparent { 4 } else { 2 }
}

pub type Costs {
  event: read Event,
  pasts: [Past],
  pub readonly head: HeadPolicy,
  // What it costs to leave each guest out.
  pub readonly of_no_seat: List<SeatCost>,
  // For each unit, how many tables beyond one the earlier plan had it at, and the same for its
  // core.
  earlier_splits: List<Int>,
  earlier_core_splits: List<Int>,
  // For each table, from 0 to 100.
  remoteness: List<Int>,
  loudness: List<Int>,
  // Each guest's languages, by number.
  languages: List<List<Size>>,
  // For each guest: who they wish to sit with, and for each wish of a place, the tables that grant
  // it.
  pub readonly friends: List<List<Size>>,
  wanted_tables: List<List<List<Bool>>>,
}

// `can_all_stay` says whether the earlier seats are all still possible, apart from a stranded
// child's.
pub fn Costs.new(
  request: Request,
  event: Event,
  wishes: [NumberedWish],
  pasts: [Past],
  can_all_stay: Bool,
) -> Costs {
  of_no_seat = List.filled_by(pasts.size, guest => {
    is_pinned = event.pinned_to[guest] is not none
    cost_of_no_seat(event.guests[guest], pasts[guest], is_pinned, can_all_stay)
  })

  var friends = List.filled(event.guests.size, List<Size>())
  var wanted_tables = List.filled(event.guests.size, List<List<Bool>>())
  for wish in wishes {
    match wish {
      :together(first, second) => {
        friends[first].push(second)
        friends[second].push(first)
      }
      :at_one_of(guest, grants) => wanted_tables[guest].push(grants)
      :lapsed => {}
    }
  }

  // Squaring makes the tables beside a speaker much worse than those in the middle of the hall.
  quietness = percents_of_range(request.distances_to_speakers())
  loudness = quietness.map(percent => (100 - percent).pow(2) / 100)

  remoteness = percents_of_range(request.distances_to_family())
  languages = number_languages(event.guests)

  head = HeadPolicy(request, event, pasts)
  Costs {
    event,
    pasts,
    head,
    of_no_seat,
    earlier_splits: count_earlier_splits(request.earlier, event, _ => true),
    earlier_core_splits: count_earlier_splits(
      request.earlier,
      event,
      guest => head.is_in_core[guest],
    ),
    remoteness,
    loudness,
    languages,
    friends,
    wanted_tables,
  }
}

// This goes by the tables' ids, since some of them may be gone.
fn count_earlier_splits(earlier: Earlier, event: Event, counts: fn(Size) -> Bool) -> List<Int> {
  var tables = List.filled(event.members.size, Set<Text>())
  for seat in earlier.seats {
    guest = event.coming_guest(seat.guest) else continue
    if counts(guest) { tables[event.unit_of[guest]].add(seat.table_id) }
  }

  tables.map(ids => max(ids.size - 1, 0))
}

// Puts the shortest distance at 0 and the longest at 100, so that the hall's unit doesn't matter.
fn percents_of_range(distances: [F64]) -> List<Int> {
  shortest = distances.min_by(distance => distance) else return []
  longest = distances.max_by(distance => distance) else return []
  if shortest == longest { return List.filled(distances.size, 0) }

  // Rounding up keeps the nearest table ahead of every other.
  distances.map(distance => {
    share = (distance - shortest) / (longest - shortest)
    (100.0 * share).ceil().to_int(0, 100) else panic("distances that differ are finite")
  })
}

fn number_languages(guests: [Guest]) -> List<List<Size>> {
  var numbers = Map<Text, Size>(), languages = List.filled(guests.size, List<Size>())
  for at, guest in guests {
    for name in guest.languages {
      languages[at].push(numbers.get_or_insert(unicode.name_key(name), numbers.size))
    }
  }

  languages
}

// How many tables a unit is at, and how many of its members have no seat.
pub data Spread { tables: Int, waiting: Int }

// Returns the spread once a member has arrived at a table (1) or left it (-1).
pub fn Spread.after(self, sign: Int, has_fellow: Bool) -> Spread {
  Spread { tables: @tables + if has_fellow { 0 } else { sign }, waiting: @waiting - sign }
}

// Seating only some of a unit counts as one more split, whatever the earlier plan had.
fn Spread.new_splits(self, earlier_splits: Int) -> Int {
  max(@tables - 1 - earlier_splits, 0) + Int(@tables > 0 and @waiting > 0)
}

pub fn Costs.new_splits(self, unit: Size, spread: Spread) -> Int {
  spread.new_splits(@earlier_splits[unit])
}

pub fn Costs.new_core_splits(self, unit: Size, core: Spread) -> Int {
  core.new_splits(@earlier_core_splits[unit])
}

pub fn Costs.of_spread(self, unit: Size, spread: Spread) -> Int {
  @new_splits(unit, spread) * split_cost
    + (spread.tables - 1).clamp(0, @earlier_splits[unit]) * earlier_split_cost
}

pub fn Costs.was_waiting(self, guest: Size) -> Bool { @pasts[guest] == :unplaced }

pub fn Costs.earlier_table(self, guest: Size) -> Size? { @pasts[guest].earlier_table() }

pub fn Costs.is_move(self, guest: Size, at: Size) -> Bool {
  @earlier_table(guest) is some(earlier) and earlier != at
}

pub fn Costs.of_move(self, guest: Size, at: Size) -> Int { Int(@is_move(guest, at)) * move_cost }

pub fn Costs.of_headcount(self, at: Size, guest_count: Int) -> Int {
  if @event.tables[at].is_thin_with(guest_count) { thin_cost } else { 0 }
}

// Returns how the preferences change when a waiting guest joins the company at a table.
pub fn Costs.of_joining(self, guest: Size, at: Size, company: [Size]) -> Int {
  gain = wish_gain * @wishes_granted(guest, at, company)
    + conversation_gain * company.count(other => @can_talk(guest, other))

  @of_table(guest, at) + @of_being_alone(guest, company) - gain
}

fn Costs.wishes_granted(self, guest: Size, at: Size, company: [Size]) -> Int {
  @friends[guest].count(friend => company.has(friend))
    + @wanted_tables[guest].count(grants => grants[at])
}

fn Costs.of_table(self, number: Size, at: Size) -> Int {
  guest = @event.guests[number]
  pull_to_family(guest.honor) * @remoteness[at] + dislike_of_noise(guest) * @loudness[at]
}

fn Costs.can_talk(self, guest: Size, other: Size) -> Bool {
  mine = @languages[guest]
  theirs = @languages[other]
  mine.is_empty() or theirs.is_empty() or mine.any(language => theirs.has(language))
}

fn Costs.of_being_alone(self, guest: Size, company: [Size]) -> Int {
  unit = @event.unit_of[guest]
  if @event.members[unit].size == 1 { return 0 }

  match company.count(other => @event.unit_of[other] == unit) {
    0 => alone_cost
    1 => -alone_cost
    else => 0
  }
}
