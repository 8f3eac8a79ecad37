// Compares the search with trying every seating of a small event. The search may miss the best one
// in general, so the events are fixed ones, and known_misses.tests has those where it does.

import random
import /request { Request }
import /tableplan { arrange }
import ./drawn_requests {
  Sample, all_samples, cancellations_from, changes_to, event_of, late_for_family, passed_back,
  queue_for, remove_last_table, repair_of, small_family, with_nobody_late, without_minimums,
}
import ./model {
  coming, count_displaced, family_households, has_family_at_head, is_at_head, relatives_at_head,
  reseat, reseat_where,
}
import ./random_events { crowded_head, with_random_minimums }
import ./scores {
  allowed_seatings, better_than, count_part_seated, count_splits, family_at_head, has_late_reply,
  head_counts, is_moved, is_seated, ranks_of, seat_the_same_guests, splits_and_moves,
  total_standing, upheaval,
}

test "a plan seats most of the family, then most guests, then the honored, with fewest splits" {
  request = event_of(each(all_samples()))
  seatings = allowed_seatings(request)
  plan = arrange(request)
  ranks = ranks_of(request)
  counts = head_counts(ranks, plan.seats)
  expect seatings.all(seats => head_counts(ranks, seats) <= counts)

  full = seatings.filter(seats => head_counts(ranks, seats) == counts)
  expect full.all(seats => total_standing(request, seats) <= total_standing(request, plan.seats))
  if plan.unplaced.is_empty() {
    has_head = has_family_at_head(request, plan.seats)
    for seats in full {
      if has_head and not has_family_at_head(request, seats) { continue }
      expect count_splits(request, seats) >= count_splits(request, plan.seats)
    }
  }
}

test "a repair seats those who had a seat first, and if it can seat everyone, with fewest moves" {
  request = repair_of(each(all_samples()))
  plan = arrange(request)
  ranks = ranks_of(request)
  (guest_count, counts) = (coming(request).size, head_counts(ranks, plan.seats))
  for seats in allowed_seatings(request) {
    expect head_counts(ranks, seats) <= counts
    if seats.size < guest_count { continue }
    expect plan.unplaced == []
    if count_displaced(request, seats) > count_displaced(request, plan.seats) { continue }
    expect plan.moves.size <= request.earlier.seats.count(seat => not seats.has(seat))
  }
}

test "after cancellations, late replies and a smaller table, the family is first in each group" {
  var request = changes_to(each(all_samples()))
  if each(true, false) { request.tables[0].capacity /= 2 } else { remove_last_table(edit request) }
  if not has_late_reply(request) { return }

  ranks = ranks_of(request)
  counts = head_counts(ranks, arrange(request).seats)
  expect allowed_seatings(request).all(seats => head_counts(ranks, seats) <= counts)
}

test "nobody loses their seat who could have one at the cost of only those who had none" {
  sample = each(all_samples())
  request = if each(true, false) { changes_to(sample) } else { cancellations_from(sample) }
  may_move = has_late_reply(request)

  plan = arrange(request)
  had_seats = request.earlier.seats.map(seat => seat.guest)
  kept = had_seats.filter(guest => is_seated(guest, plan.seats))
  for seats in allowed_seatings(request) {
    if not may_move and seats.any(seat => is_moved(seat, request)) { continue }
    if kept.all(guest => is_seated(guest, seats)) {
      expect had_seats.filter(guest => is_seated(guest, seats)) == kept
    }
  }
}

// This is stricter than the rules, and holds only for these seeds. A repair may also move guests so
// that the family's households have the head table, as when a late aunt takes its free seat. If a
// change makes this fail, judge that repair by NOTES.md before you blame the search.
test "a repair only moves guests to seat someone, to avoid a new split, or to leave the family be" {
  var request = changes_to(each(all_samples()))
  if each(true, false) { remove_last_table(edit request) }

  plan = arrange(request)
  moves = plan.seats.count(seat => is_moved(seat, request))
  for seats in allowed_seatings(request) {
    if seat_the_same_guests(seats, plan.seats)
        and count_displaced(request, seats) <= count_displaced(request, plan.seats)
        and count_splits(request, seats) <= count_splits(request, plan.seats) {
      expect moves <= seats.count(seat => is_moved(seat, request))
    }
  }
}

test "a waiting guest gives way to a late reply only for honor, a household or a move" {
  request = queue_for(each(all_samples()))
  (plan, ranks) = (arrange(request).seats, ranks_of(request))
  waited = request.earlier.unplaced
  for seats in allowed_seatings(request) {
    if head_counts(ranks, seats) == head_counts(ranks, plan)
        and total_standing(request, seats) == total_standing(request, plan)
        and count_splits(request, seats) <= count_splits(request, plan)
        and count_part_seated(request, seats) <= count_part_seated(request, plan)
        and seats.all(seat => plan.has(seat) or not is_moved(seat, request)) {
      expect waited.count(id => is_seated(id, seats)) <= waited.count(id => is_seated(id, plan))
    }
  }
}

test "a first plan has the family at the head table, unless that would cost someone a seat" {
  sample = each(all_samples())
  request = if each(true, false) { small_family(sample) } else { event_of(sample) }
  (plan, ranks) = (arrange(request).seats, ranks_of(request))
  if has_family_at_head(request, plan) { return }

  for seats in allowed_seatings(request) {
    if head_counts(ranks, seats) == head_counts(ranks, plan)
        and total_standing(request, seats) == total_standing(request, plan) {
      expect not has_family_at_head(request, seats)
    }
  }
}

test "a repair takes the family from the head table only to seat someone, or to keep them together" {
  sample = each(all_samples())
  request = if each(true, false) { late_for_family(sample) } else { changes_to(sample) }
  plan = arrange(request).seats
  if count_displaced(request, plan) == 0 or not has_late_reply(request) { return }

  own = Request { ..request, households: family_households(request), groups: [] }
  for seats in allowed_seatings(request) {
    if seat_the_same_guests(seats, plan)
        and (has_family_at_head(request, seats)
          or count_splits(own, seats) <= count_splits(own, plan)) {
      expect count_displaced(request, plan) <= count_displaced(request, seats)
    }
  }
}

test "splits, thin tables and moves weigh as little as the earlier aims allow" {
  sample = Sample.with_minimums(each(0..300))
  request = match each(0..4) {
    0 => event_of(sample)
    1 => small_family(sample)
    2 => passed_back(sample)
    else => changes_to(sample)
  }

  plain = arrange(without_minimums(request)).seats
  expect better_than(arrange(request).seats, plain, request) == none
}

test "once the family has its seats at a crowded head table, the rest weighs as little as can be" {
  var rng = random.new(each(0..300))
  var request = crowded_head(edit rng)
  match each(0..3) {
    0 => {}
    1 => request = with_random_minimums(request, edit rng)
    else => _ = request.tables.remove(0)
  }

  plan = arrange(request).seats
  weight = upheaval(request, plan)
  lighter = reseat_where(request, plan, relatives_at_head(request, plan), seats => {
    weight
      > if seats.size < plan.size {
        splits_and_moves(request, seats)
      } else {
        upheaval(request, seats)
      }
  })

  expect lighter == none
}

test "a minimum never costs one of the family the head table, unless that seats another guest" {
  sample = Sample.with_minimums(each(0..300))
  var rng = sample.rng()
  crowded = with_random_minimums(crowded_head(edit rng), edit rng)
  request = match each(0..5) {
    0 => event_of(sample)
    1 => passed_back(sample)
    2 => late_for_family(sample)
    3 => crowded
    else => with_nobody_late(crowded)
  }

  (plain, plan) = (arrange(without_minimums(request)).seats, arrange(request).seats)
  due = family_at_head(request, plain)

  // The rest of the family's households needn't make room for them.
  staying = relatives_at_head(request, plan)
  expect due.all(id => is_at_head(id, request, plan))
    or (plan.size > plain.size and reseat(request, plan, at_head: due + staying) is none)
}
