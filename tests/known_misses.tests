// Drawn requests for which the search has missed what best.tests asks of it, and what still holds.

import /tableplan { arrange }
import ./drawn_requests {
  Sample, changes_to, event_of, passed_back, queue_for, repair_of, small_family,
}
import ./scores { allowed_seatings, count_kept, head_counts, ranks_of }

// This test and the next two have every miss that was found in the first 20,000 roomy and tangled
// seeds, and the first 40,000 with groups and pins.
test "where a plan is known to miss the most honored guests, it still seats as many as can be" {
  misses: List<Sample> = [
    :roomy(2432),
    :roomy(4043),
    :tangled(10239),
    :tangled(17930),
    :with_groups_and_pins(8451),
    :with_groups_and_pins(10640),
  ]
  request =
    each(misses.map(sample => event_of(sample)) + [small_family(:with_groups_and_pins(10640))])
  plan = arrange(request)
  expect allowed_seatings(request).all(seats => seats.size <= plan.seats.size)
}

test "where a repair is known to leave out too many who had a seat, it's only one too many" {
  var shrunk = changes_to(:tangled(18852))
  shrunk.tables[0].capacity /= 2
  request = each(repair_of(:roomy(3940)), repair_of(:with_groups_and_pins(8735)), shrunk)
  kept = count_kept(request, arrange(request).seats)
  expect allowed_seatings(request).all(seats => count_kept(request, seats) <= kept + 1)
}

test "where a repair is known to move too many, or pass over a waiting guest, no seat is lost" {
  var cramped = changes_to(:tangled(7239))
  _ = cramped.tables.pop()
  request = each(cramped, repair_of(:with_groups_and_pins(18686)), queue_for(:tangled(15454)))
  ranks = ranks_of(request)
  counts = head_counts(ranks, arrange(request).seats)
  expect allowed_seatings(request).all(seats => head_counts(ranks, seats) <= counts)
}

// These are all the misses that have been found in the first 10,000 seeds with minimums. The last
// two are no longer misses by `better_than`, and the other nine still are.
test "where a plan with minimums is known to miss the best, no seat is lost" {
  request = each(
    [1573, 4825, 7868, 9470].map(seed => event_of(:with_minimums(seed)))
      + [3128, 4938, 7412].map(seed => small_family(:with_minimums(seed)))
      + [4764, 6366].map(seed => passed_back(:with_minimums(seed)))
      + [4083, 9531].map(seed => changes_to(:with_minimums(seed)))
  )

  ranks = ranks_of(request)
  counts = head_counts(ranks, arrange(request).seats)
  expect allowed_seatings(request).all(seats => head_counts(ranks, seats) <= counts)
}
