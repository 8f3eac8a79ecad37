// Scores a seating by README.md's aims. Like model.tests, this calls none of the library's code.

import /request { Earlier, Household, Request, Seat }
import ./model {
  coming, count_displaced, family_households, groups_as_households, has_family_at_head,
  has_just_lost_adult, is_allowed, is_at_head, thin_ids, ungrouped_households,
}
import ./samples { cancel }

pub fn allowed_seatings(request: Request) -> List<List<Seat>> {
  var seatings: List<List<Seat>> = [[]]

  // With the adults first, a seating that's allowed stays so as its last guests are taken away.
  for guest in coming(request).sorted_by(guest => guest.is_young_child) {
    for at in 0..seatings.size {
      for place in request.tables {
        seats = seatings[at] + [Seat { guest: guest.id, table_id: place.id }]
        if is_allowed(request, seats) { seatings.push(seats) }
      }
    }
  }

  seatings
}

// How many tables have members of the household who are coming.
fn count_tables(household: Household, seats: [Seat]) -> Int {
  own = seats.filter(
    seat => household.guests.any(guest => guest.id == seat.guest and not guest.has_cancelled)
  )
  Set.of(own.map(seat => seat.table_id)).size
}

fn kept_whole(request: Request) -> List<Household> {
  ungrouped_households(request) + groups_as_households(request)
}

// This leaves out those that the earlier plan had already.
pub fn count_splits(request: Request, seats: [Seat]) -> Int {
  kept_whole(request).sum(household => {
    before = max(count_tables(household, request.earlier.seats), 1)
    max(count_tables(household, seats) - before, 0)
  })
}

// How many households and groups have both members with a seat and members without.
pub fn count_part_seated(request: Request, seats: [Seat]) -> Int {
  kept_whole(request).count(household => {
    members = household.guests.filter(guest => not guest.has_cancelled)
    0 < members.count(guest => is_seated(guest.id, seats)) < members.size
  })
}

pub fn is_moved(seat: Seat, request: Request) -> Bool {
  is_seated(seat.guest, request.earlier.seats) and not request.earlier.seats.has(seat)
}

pub fn is_seated(guest: Str, seats: [Seat]) -> Bool { seats.any(seat => seat.guest == guest) }

pub fn seat_the_same_guests(one: [Seat], other: [Seat]) -> Bool {
  one.size == other.size and one.all(seat => is_seated(seat.guest, other))
}

pub fn has_late_reply(request: Request) -> Bool {
  coming(request).any(guest => {
    not is_seated(guest.id, request.earlier.seats) and not request.earlier.unplaced.has(guest.id)
  })
}

// A child whose table is gone, or who is pinned to another, has to move like anyone else, and so
// isn't stranded.
fn is_stranded(seat: Seat, request: Request) -> Bool {
  has_just_lost_adult(request, seat.guest)
    and request.tables.any(each => each.id == seat.table_id)
    and request.pins.all(pin => pin.guest != seat.guest or pin.table_id == seat.table_id)
}

// The guests, in the ranks that come first for a seat. Seating one more of a rank is worth any
// number from later ranks.
pub fn ranks_of(request: Request) -> List<List<Text>> {
  everyone = coming(request).map(guest => guest.id)
  family = coming(request).filter(guest => guest.honor == :family).map(guest => guest.id)
  earlier = request.earlier.seats.filter(seat => everyone.has(seat.guest))
  unaffected = earlier.filter(seat => not is_stranded(seat, request))
  (had_seat, not_stranded) = (earlier.map(seat => seat.guest), unaffected.map(seat => seat.guest))

  // While the earlier seats are all possible, nobody loses theirs, even to a stranded child.
  first = if is_allowed(request, unaffected) { not_stranded } else { had_seat }
  [
    first.filter(id => family.has(id)),
    not_stranded,
    had_seat.filter(id => family.has(id)),
    had_seat,
    family,
    everyone,
    request.pins.map(pin => pin.guest),
  ]
}

pub fn head_counts(ranks: [List<Text>], seats: [Seat]) -> List<Int> {
  ranks.map(rank => Int(rank.count(guest => is_seated(guest, seats))))
}

// Adds up the standing of those who are seated. At the same honor, a young child's is higher.
pub fn total_standing(request: Request, seats: [Seat]) -> Int {
  coming(request)
    .filter(guest => seats.any(seat => seat.guest == guest.id))
    .sum(guest => 2 * Int(guest.honor) + Int(guest.is_young_child))
}

pub fn family_at_head(request: Request, seats: [Seat]) -> List<Text> {
  coming(request)
    .filter(guest => guest.honor == :family and is_at_head(guest.id, request, seats))
    .map(guest => guest.id)
}

// The fifth aim, in halves of a move.
pub fn upheaval(request: Request, seats: [Seat]) -> Int {
  splits_and_moves(request, seats)
    + 7 * count_part_seated(request, seats)
    + 5 * thin_ids(request, seats).size
}

// The part of it that seating more guests can't lessen.
pub fn splits_and_moves(request: Request, seats: [Seat]) -> Int {
  7 * count_splits(request, seats) + 2 * seats.count(seat => is_moved(seat, request))
}

pub fn count_kept(request: Request, seats: [Seat]) -> Int {
  request.earlier.seats.count(before => is_seated(before.guest, seats))
}

// Returns a seating that's better than the plan by the first five aims, if there is one. `plain` is
// the plan that the request gets with no minimums.
pub fn better_than(plan: [Seat], plain: [Seat], request: Request) -> List<Seat>? {
  (seatings, ranks) = (allowed_seatings(request), ranks_of(request))
  seated = who_is_seated(request, ranks, plan)
  hold = hold_on_head(plan, plain, request, seatings)
  may_move = not is_cancellation_alone(request)

  seatings
    .filter(seats => may_move or not seats.any(seat => is_moved(seat, request)))
    .first_where(seats => {
      rival = who_is_seated(request, ranks, seats)
      if rival != seated { return rival > seated }

      wins_head_in_first_plan(seats, plan, request)
        or (hold.is_kept_by(seats, request) and upheaval(request, seats) < upheaval(request, plan))
    })
}

// The first three aims. Higher is better.
fn who_is_seated(request: Request, ranks: [List<Text>], seats: [Seat]) -> (List<Int>, Int) {
  (head_counts(ranks, seats), total_standing(request, seats))
}

fn count_listed(earlier: Earlier) -> Int { earlier.seats.size + earlier.unplaced.size }

fn is_cancellation_alone(request: Request) -> Bool {
  not has_late_reply(request) and count_listed(request.earlier) > coming(request).size
}

// The fourth aim in a first plan. A repair moves nobody just for honor.
fn wins_head_in_first_plan(seats: [Seat], plan: [Seat], request: Request) -> Bool {
  count_listed(request.earlier) == 0
    and has_family_at_head(request, seats)
    and not has_family_at_head(request, plan)
}

// What a plan gives the family by the fourth aim, which it needn't give up for the fifth.
type HoldOnHead {
  // If their households have the head table, this is the request by which they do.
  all_there: Request?,
  displaced: Int,
  // Those who would have it with no minimums, and have it with them.
  despite_minimums: List<Text>,
}

fn hold_on_head(
  plan: [Seat],
  plain: [Seat],
  request: Request,
  seatings: [List<Seat>],
) -> HoldOnHead {
  // If the family's households fit at the head table, they may have it though some have no seat.
  fit = seatings.any(seats => has_family_at_head(request, seats))
  var present = copy request
  for guest in coming(request) {
    if fit and not is_seated(guest.id, plan) { cancel(edit present, guest.id) }
  }

  HoldOnHead {
    all_there: if has_family_at_head(present, plan) { present } else { none },
    displaced: count_displaced(request, plan),
    despite_minimums: safe_from_minimums(request, plain)
      .filter(id => is_at_head(id, request, plan)),
  }
}

fn HoldOnHead.is_kept_by(self, seats: [Seat], request: Request) -> Bool {
  if @all_there is some(present) and not has_family_at_head(present, seats) { return false }
  count_displaced(request, seats) <= @displaced
    and @despite_minimums.all(id => is_at_head(id, request, seats))
}

// No minimum takes the head table from the family, or from a household of theirs that's all there.
fn safe_from_minimums(request: Request, plain: [Seat]) -> List<Text> {
  whole = family_households(request)
    .filter(household => count_tables(household, plain) == 1)
    .map(household => household.guests.map(guest => guest.id))
    .filter(ids => ids.all(id => is_at_head(id, request, plain)))
  family_at_head(request, plain) + whole.flat_map(ids => ids)
}
