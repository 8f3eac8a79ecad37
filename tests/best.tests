// Compares the search with trying every seating of a small event. The search may miss the best one
// in general, so the events are fixed ones.

import random { Rng }
import /request { Earlier, Guest, Household, Request, Seat, Table }
import /tableplan { arrange }
import ./model {
  coming, count_displaced, family_households, groups_as_households, has_family_at_head,
  has_just_lost_adult, is_allowed, is_at_head, relatives_at_head, reseat, reseat_where, thin_ids,
  ungrouped_households,
}
import ./random_events {
  crowded_head, random_event, tangled_event, with_choices, with_random_minimums,
}
import ./samples { as_earlier, cancel, child, home, pair, row, seats_at, single }

// The seed of an event with seven guests and three tables, or of a tangled one of any small size,
// or of either kind with groups, pins and reserved tables, or of any of those with minimums.
type Sample = roomy(Int) | tangled(Int) | chosen(Int) | sparse(Int)

// The search once missed the best plan or repair for these, and for some of the first 300.
const roomy_misses: List<Int> = [
  359, 443, 483, 622, 684, 756, 846, 852, 978, 1167, 1177, 1212, 1578, 2196, 2382, 3945, 4767, 5203,
  13932, 15040,
]

const tangled_misses: List<Int> = [448, 452, 457, 778, 842, 1493, 2792, 7166, 9917]

fn all_samples() -> List<Sample> {
  first = List.filled_by(300, seed => Int(seed))
  (first + roomy_misses).map(seed => Sample.roomy(seed))
    + (first + tangled_misses).map(seed => Sample.tangled(seed))
    + first.map(seed => Sample.chosen(seed))
}

fn Sample.rng(self) -> Rng {
  match self {
    :roomy(seed) | :tangled(seed) | :chosen(seed) | :sparse(seed) => random.new(seed)
  }
}

fn Sample.draw(self, edit rng: Rng) -> Request {
  match self {
    :roomy(_) => random_event(edit rng, 7, 3)
    :tangled(_) => tangled_event(edit rng)
    :chosen(seed) => {
      plain = if seed % 2 == 0 { random_event(edit rng, 7, 3) } else { tangled_event(edit rng) }
      with_choices(plain, edit rng)
    }
    :sparse(seed) => {
      kinds: List<Sample> = [:roomy(seed), :tangled(seed), :chosen(seed)]
      with_random_minimums(kinds[seed % 3].draw(edit rng), edit rng)
    }
  }
}

fn event_of(sample: Sample) -> Request {
  var rng = sample.rng()
  sample.draw(edit rng)
}

// There are no households or groups to keep together. One guest has replied late, and the others
// were seated with no regard for the rules.
fn repair_of(sample: Sample) -> Request {
  var rng = sample.rng()
  var request = sample.draw(edit rng)
  request.households =
    request.households.flat_map(household => household.guests.map(guest => home([guest])))
  request.groups = []

  guests = coming(request)
  for at in 1..guests.size {
    table_id = "t{rng.below(request.tables.size)}"
    request.earlier.seats.push(Seat { guest: guests[at].id, table_id })
  }

  request
}

// A plan was made for most of the guests, with no regard for households, as a family might by hand.
// The rest have replied late. Some guests have cancelled since, and above all the children's
// adults.
fn changes_to(sample: Sample) -> Request {
  var rng = sample.rng()
  var request = sample.draw(edit rng)
  guests = request.guests()
  early = guests.map(guest => home([Guest { ..guest, has_cancelled: rng.chance(0.3) }]))
  request.earlier = as_earlier(arrange(Request { ..request, households: early }))

  for guest in guests {
    if rng.choice(guest.adults) is some(id) and rng.chance(0.7) { cancel(edit request, id) }
  }

  request
}

// The same, but those whom the plan left out are listed as unplaced, so nobody is late.
fn cancellations_from(sample: Sample) -> Request { with_nobody_late(changes_to(sample)) }

fn with_nobody_late(take request: Request) -> Request {
  request.earlier.unplaced =
    coming(request).map(guest => guest.id).filter(id => not is_seated(id, request.earlier.seats))
  request
}

// Seats are short, and few guests are honored. Of those with no seat, some were waiting for one and
// the rest have replied late.
fn queue_for(sample: Sample) -> Request {
  var rng = sample.rng()
  var request = sample.draw(edit rng)
  for edit place in request.tables { place.capacity = min(place.capacity, 2) }
  for edit household in request.households {
    for edit guest in household.guests {
      if rng.chance(0.8) { guest.honor = :guest }
    }
  }

  var early = copy request
  for guest in coming(request) {
    if rng.chance(0.6) { cancel(edit early, guest.id) }
  }

  seats = arrange(early).seats
  left_out = coming(request).map(guest => guest.id).filter(id => not is_seated(id, seats))
  request.earlier = Earlier { seats, unplaced: left_out.filter(_ => rng.chance(0.5)) }
  request
}

// One or two guests are family, and the first table is a large one at the place of honor. Now and
// then another is there too.
fn small_family(sample: Sample) -> Request {
  var rng = sample.rng()
  var request = sample.draw(edit rng)
  chosen = rng.sample(request.guests(), rng.between(1, 2)).map(guest => guest.id)
  for edit household in request.households {
    for edit guest in household.guests {
      guest.honor = if chosen.has(guest.id) { :family } else { :guest }
    }
  }

  request.tables.sort_by(place => -place.capacity)
  request.tables[0].position = request.place_of_honor
  request
}

// A plan was made for most of the family and a few others, with no regard for households, pins,
// reservations or who is to be kept apart. The rest have replied late.
fn late_for_family(sample: Sample) -> Request {
  var request = small_family(sample), rng = sample.rng()
  early = request.guests().map(guest => {
    is_late = rng.chance(if guest.honor == :family { 0.2 } else { 0.6 })
    home([Guest { ..guest, has_cancelled: guest.has_cancelled or is_late }])
  })

  tables = request.tables.map(place => Table { ..place, is_reserved: false })
  request.earlier =
    as_earlier(arrange(Request { ..request, households: early, tables, keep_apart: [], pins: [] }))
  request
}

// A plan was made with no minimums, and is passed back with them.
fn passed_back(sample: Sample) -> Request {
  request = event_of(sample)
  Request { ..request, earlier: as_earlier(arrange(without_minimums(request))) }
}

fn without_minimums(request: Request) -> Request {
  Request { ..request, tables: request.tables.map(place => Table { ..place, minimum: 0 }) }
}

// Its pins go too, or the request would be refused.
fn remove_last_table(edit request: Request) {
  place = request.tables.pop() else panic("every sample has a table")
  request.pins.retain(pin => pin.table_id != place.id)
}

fn allowed_seatings(request: Request) -> List<List<Seat>> {
  var seatings: List<List<Seat>> = [[]]

  // With the adults first, a seating that's allowed stays so as its last guests are taken away.
  for guest in coming(request).sorted_by(guest => guest.is_young_child) {
    for at in 0..seatings.size {
      for place in request.tables {
        seats = seatings[at] + [Seat { guest: guest.id, table_id: place.id }]
        if is_allowed(request, seats) { seatings.push(seats) }
      }
    }
  }

  seatings
}

// How many tables have members of the household who are coming.
fn count_tables(household: Household, seats: [Seat]) -> Int {
  own = seats.filter(
    seat => household.guests.any(guest => guest.id == seat.guest and not guest.has_cancelled)
  )
  Set.of(own.map(seat => seat.table_id)).size
}

fn kept_whole(request: Request) -> List<Household> {
  ungrouped_households(request) + groups_as_households(request)
}

// This leaves out those that the earlier plan had already.
fn count_splits(request: Request, seats: [Seat]) -> Int {
  kept_whole(request).sum(household => {
    before = max(count_tables(household, request.earlier.seats), 1)
    max(count_tables(household, seats) - before, 0)
  })
}

// How many households and groups have both members with a seat and members without.
fn count_part_seated(request: Request, seats: [Seat]) -> Int {
  kept_whole(request).count(household => {
    members = household.guests.filter(guest => not guest.has_cancelled)
    0 < members.count(guest => is_seated(guest.id, seats)) < members.size
  })
}

fn is_moved(seat: Seat, request: Request) -> Bool {
  is_seated(seat.guest, request.earlier.seats) and not request.earlier.seats.has(seat)
}

fn is_seated(guest: Str, seats: [Seat]) -> Bool { seats.any(seat => seat.guest == guest) }

fn seat_the_same_guests(one: [Seat], other: [Seat]) -> Bool {
  one.size == other.size and one.all(seat => is_seated(seat.guest, other))
}

fn has_late_reply(request: Request) -> Bool {
  coming(request).any(guest => {
    not is_seated(guest.id, request.earlier.seats) and not request.earlier.unplaced.has(guest.id)
  })
}

// A child whose table is gone, or who is pinned to another, has to move like anyone else, and so
// isn't stranded.
fn is_stranded(seat: Seat, request: Request) -> Bool {
  has_just_lost_adult(request, seat.guest)
    and request.tables.any(each => each.id == seat.table_id)
    and request.pins.all(pin => pin.guest != seat.guest or pin.table_id == seat.table_id)
}

// The guests, in the ranks that come first for a seat. Seating one more of a rank is worth any
// number from later ranks.
fn ranks_of(request: Request) -> List<List<Text>> {
  everyone = coming(request).map(guest => guest.id)
  family = coming(request).filter(guest => guest.honor == :family).map(guest => guest.id)
  earlier = request.earlier.seats.filter(seat => everyone.has(seat.guest))
  unaffected = earlier.filter(seat => not is_stranded(seat, request))
  (had_seat, not_stranded) = (earlier.map(seat => seat.guest), unaffected.map(seat => seat.guest))

  // While the earlier seats are all possible, nobody loses theirs, even to a stranded child.
  first = if is_allowed(request, unaffected) { not_stranded } else { had_seat }
  [
    first.filter(id => family.has(id)),
    not_stranded,
    had_seat.filter(id => family.has(id)),
    had_seat,
    family,
    everyone,
    request.pins.map(pin => pin.guest),
  ]
}

fn head_counts(ranks: [List<Text>], seats: [Seat]) -> List<Int> {
  ranks.map(rank => Int(rank.count(guest => is_seated(guest, seats))))
}

// Adds up the standing of those who are seated. At the same honor, a young child's is higher.
fn total_standing(request: Request, seats: [Seat]) -> Int {
  coming(request)
    .filter(guest => seats.any(seat => seat.guest == guest.id))
    .sum(guest => 2 * Int(guest.honor) + Int(guest.is_young_child))
}

test "a plan seats most of the family, then most guests, then the honored, with fewest splits" {
  request = event_of(each(all_samples()))
  seatings = allowed_seatings(request)
  plan = arrange(request)
  ranks = ranks_of(request)
  counts = head_counts(ranks, plan.seats)
  expect seatings.all(seats => head_counts(ranks, seats) <= counts)

  full = seatings.filter(seats => head_counts(ranks, seats) == counts)
  expect full.all(seats => total_standing(request, seats) <= total_standing(request, plan.seats))
  if plan.unplaced.is_empty() {
    has_head = has_family_at_head(request, plan.seats)
    for seats in full {
      if has_head and not has_family_at_head(request, seats) { continue }
      expect count_splits(request, seats) >= count_splits(request, plan.seats)
    }
  }
}

test "a repair seats those who had a seat first, and if it can seat everyone, with fewest moves" {
  request = repair_of(each(all_samples()))
  plan = arrange(request)
  ranks = ranks_of(request)
  (guest_count, counts) = (coming(request).size, head_counts(ranks, plan.seats))
  for seats in allowed_seatings(request) {
    expect head_counts(ranks, seats) <= counts
    if seats.size < guest_count { continue }
    expect plan.unplaced == []
    if count_displaced(request, seats) > count_displaced(request, plan.seats) { continue }
    expect plan.moves.size <= request.earlier.seats.count(seat => not seats.has(seat))
  }
}

test "after cancellations, late replies and a smaller table, the family is first in each group" {
  var request = changes_to(each(all_samples()))
  if each(true, false) { request.tables[0].capacity /= 2 } else { remove_last_table(edit request) }
  if not has_late_reply(request) { return }

  ranks = ranks_of(request)
  counts = head_counts(ranks, arrange(request).seats)
  expect allowed_seatings(request).all(seats => head_counts(ranks, seats) <= counts)
}

test "nobody loses their seat who could have one at the cost of only those who had none" {
  sample = each(all_samples())
  request = if each(true, false) { changes_to(sample) } else { cancellations_from(sample) }
  may_move = has_late_reply(request)

  plan = arrange(request)
  had_seats = request.earlier.seats.map(seat => seat.guest)
  kept = had_seats.filter(guest => is_seated(guest, plan.seats))
  for seats in allowed_seatings(request) {
    if not may_move and seats.any(seat => is_moved(seat, request)) { continue }
    if kept.all(guest => is_seated(guest, seats)) {
      expect had_seats.filter(guest => is_seated(guest, seats)) == kept
    }
  }
}

test "a repair only moves guests to seat someone, to avoid a new split, or to leave the family be" {
  var request = changes_to(each(all_samples()))
  if each(true, false) { remove_last_table(edit request) }

  plan = arrange(request)
  moves = plan.seats.count(seat => is_moved(seat, request))
  for seats in allowed_seatings(request) {
    if seat_the_same_guests(seats, plan.seats)
        and count_displaced(request, seats) <= count_displaced(request, plan.seats)
        and count_splits(request, seats) <= count_splits(request, plan.seats) {
      expect moves <= seats.count(seat => is_moved(seat, request))
    }
  }
}

test "a waiting guest gives way to a late reply only for honor, a household or a move" {
  request = queue_for(each(all_samples()))
  (plan, ranks) = (arrange(request).seats, ranks_of(request))
  waited = request.earlier.unplaced
  for seats in allowed_seatings(request) {
    if head_counts(ranks, seats) == head_counts(ranks, plan)
        and total_standing(request, seats) == total_standing(request, plan)
        and count_splits(request, seats) <= count_splits(request, plan)
        and count_part_seated(request, seats) <= count_part_seated(request, plan)
        and seats.all(seat => plan.has(seat) or not is_moved(seat, request)) {
      expect waited.count(id => is_seated(id, seats)) <= waited.count(id => is_seated(id, plan))
    }
  }
}

test "a first plan has the family at the head table, unless that would cost someone a seat" {
  sample = each(all_samples())
  request = if each(true, false) { small_family(sample) } else { event_of(sample) }
  (plan, ranks) = (arrange(request).seats, ranks_of(request))
  if has_family_at_head(request, plan) { return }

  for seats in allowed_seatings(request) {
    if head_counts(ranks, seats) == head_counts(ranks, plan)
        and total_standing(request, seats) == total_standing(request, plan) {
      expect not has_family_at_head(request, seats)
    }
  }
}

test "a repair takes the family from the head table only to seat someone, or to keep them together" {
  sample = each(all_samples())
  request = if each(true, false) { late_for_family(sample) } else { changes_to(sample) }
  plan = arrange(request).seats
  if count_displaced(request, plan) == 0 or not has_late_reply(request) { return }

  own = Request { ..request, households: family_households(request), groups: [] }
  for seats in allowed_seatings(request) {
    if seat_the_same_guests(seats, plan)
        and (has_family_at_head(request, seats)
          or count_splits(own, seats) <= count_splits(own, plan)) {
      expect count_displaced(request, plan) <= count_displaced(request, seats)
    }
  }
}

fn family_at_head(request: Request, seats: [Seat]) -> List<Text> {
  coming(request)
    .filter(guest => guest.honor == :family and is_at_head(guest.id, request, seats))
    .map(guest => guest.id)
}

// The fifth aim, in halves of a move.
fn upheaval(request: Request, seats: [Seat]) -> Int {
  splits_and_moves(request, seats)
    + 7 * count_part_seated(request, seats)
    + 5 * thin_ids(request, seats).size
}

// The part of it that seating more guests can't lessen.
fn splits_and_moves(request: Request, seats: [Seat]) -> Int {
  7 * count_splits(request, seats) + 2 * seats.count(seat => is_moved(seat, request))
}

test "splits, thin tables and moves weigh as little as the earlier aims allow" {
  sample = Sample.sparse(each(0..300))
  request = match each(0..4) {
    0 => event_of(sample)
    1 => small_family(sample)
    2 => passed_back(sample)
    else => changes_to(sample)
  }

  expect better_than(arrange(request).seats, request) == none
}

// Returns a seating that's better by the first five aims, if there is one.
fn better_than(plan: [Seat], request: Request) -> List<Seat>? {
  ranks = ranks_of(request)
  seated = (head_counts(ranks, plan), total_standing(request, plan))
  listed = request.earlier.seats.map(seat => seat.guest) + request.earlier.unplaced
  may_move = has_late_reply(request) or listed.size == coming(request).size

  // If the family's households fit at the head table, they may have it though some have no seat.
  seatings = allowed_seatings(request)
  fit = seatings.any(seats => has_family_at_head(request, seats))
  var present = copy request
  for guest in coming(request) {
    if fit and not is_seated(guest.id, plan) { cancel(edit present, guest.id) }
  }

  // No minimum takes the head table from the family, or from a household of theirs that's all
  // there.
  plain = arrange(without_minimums(request)).seats
  whole = family_households(request)
    .filter(household => count_tables(household, plain) == 1)
    .map(household => household.guests.map(guest => guest.id))
    .filter(ids => ids.all(id => is_at_head(id, request, plain)))
  due = (family_at_head(request, plain) + whole.flat_map(ids => ids)).filter(
    id => is_at_head(id, request, plan)
  )
  for seats in seatings {
    if not may_move and seats.any(seat => is_moved(seat, request)) { continue }
    rival = (head_counts(ranks, seats), total_standing(request, seats))
    if rival > seated { return seats }
    if rival < seated { continue }

    gains_head = has_family_at_head(request, seats) and not has_family_at_head(request, plan)
    if listed.is_empty() and gains_head { return seats }
    if has_family_at_head(present, plan) and not has_family_at_head(present, seats) { continue }
    if count_displaced(request, seats) > count_displaced(request, plan) { continue }
    if not due.all(id => is_at_head(id, request, seats)) { continue }
    if upheaval(request, seats) < upheaval(request, plan) { return seats }
  }

  none
}

test "once the family has its seats at a crowded head table, the rest weighs as little as can be" {
  var rng = random.new(each(0..300))
  var request = crowded_head(edit rng)
  match each(0..3) {
    0 => {}
    1 => request = with_random_minimums(request, edit rng)
    else => _ = request.tables.remove(0)
  }

  plan = arrange(request).seats
  weight = upheaval(request, plan)
  lighter = reseat_where(request, plan, relatives_at_head(request, plan), seats => {
    weight
      > if seats.size < plan.size {
        splits_and_moves(request, seats)
      } else {
        upheaval(request, seats)
      }
  })

  expect lighter == none
}

test "a minimum never costs one of the family the head table, unless that seats another guest" {
  sample = Sample.sparse(each(0..300))
  var rng = sample.rng()
  crowded = with_random_minimums(crowded_head(edit rng), edit rng)
  request = match each(0..5) {
    0 => event_of(sample)
    1 => passed_back(sample)
    2 => late_for_family(sample)
    3 => crowded
    else => with_nobody_late(crowded)
  }

  (plain, plan) = (arrange(without_minimums(request)).seats, arrange(request).seats)
  due = family_at_head(request, plain)

  // The rest of the family's households needn't make room for them.
  staying = relatives_at_head(request, plan)
  expect due.all(id => is_at_head(id, request, plan))
    or (plan.size > plain.size and reseat(request, plan, at_head: due + staying) is none)
}

test "a child gives way to two adults whom they're kept apart from" {
  ben = Guest { id: "ben", honor: :court }
  plan = arrange(Request {
    households: [
      single("ana"),
      home([ben]),
      single("cruz"),
      home([child("dani", ["ben", "cruz"])]),
    ],
    tables: row([4]),
    keep_apart: [pair("dani", "ana"), pair("dani", "cruz")],
  })

  expect plan.seats == seats_at("t0", ["ana", "ben", "cruz"])
}

// This test and the next two have every miss that was found in the first 20,000 roomy and tangled
// seeds, and the first 40,000 chosen ones.
test "where a plan is known to miss the most honored guests, it still seats as many as can be" {
  misses: List<Sample> = [
    :roomy(2432),
    :roomy(4043),
    :tangled(10239),
    :tangled(17930),
    :chosen(8451),
    :chosen(10640),
  ]
  request = each(misses.map(sample => event_of(sample)) + [small_family(:chosen(10640))])
  plan = arrange(request)
  expect allowed_seatings(request).all(seats => seats.size <= plan.seats.size)
}

test "where a repair is known to leave out too many who had a seat, it's only one too many" {
  var shrunk = changes_to(:tangled(18852))
  shrunk.tables[0].capacity /= 2
  request = each(repair_of(:roomy(3940)), repair_of(:chosen(8735)), shrunk)
  kept = count_kept(request, arrange(request).seats)
  expect allowed_seatings(request).all(seats => count_kept(request, seats) <= kept + 1)
}

test "where a repair is known to move too many, or pass over a waiting guest, no seat is lost" {
  var cramped = changes_to(:tangled(7239))
  _ = cramped.tables.pop()
  request = each(cramped, repair_of(:chosen(18686)), queue_for(:tangled(15454)))
  ranks = ranks_of(request)
  counts = head_counts(ranks, arrange(request).seats)
  expect allowed_seatings(request).all(seats => head_counts(ranks, seats) <= counts)
}

// These are all the misses that have been found in the first 10,000 sparse seeds.
test "where a plan with minimums is known to miss the best, no seat is lost" {
  request = each(
    [1573, 4825, 7868, 9470].map(seed => event_of(:sparse(seed)))
      + [3128, 4938, 7412].map(seed => small_family(:sparse(seed)))
      + [4764, 6366].map(seed => passed_back(:sparse(seed)))
      + [4083, 9531].map(seed => changes_to(:sparse(seed)))
  )

  ranks = ranks_of(request)
  counts = head_counts(ranks, arrange(request).seats)
  expect allowed_seatings(request).all(seats => head_counts(ranks, seats) <= counts)
}

fn count_kept(request: Request, seats: [Seat]) -> Int {
  request.earlier.seats.count(before => is_seated(before.guest, seats))
}
