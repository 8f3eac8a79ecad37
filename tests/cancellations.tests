import random
import /plan { Move, Unplaced }
import /request { Earlier, Guest, Request, Seat }
import /tableplan { arrange }
import ./model { coming, expect_rules, is_allowed }
import ./random_events { random_event, with_choices, with_random_minimums }
import ./samples {
  adult, as_earlier, cancel, child, clan, delete, head_and_lily, home, is_at, pair, row, seats_at,
  single, stop_naming, table_of,
}

test "however many cancel, one call after another, nobody else is moved" (seed: u32) {
  expect_nobody_moves(seed, share_deleted: 0.0)
}

test "nobody is moved if some or all who cancel are deleted from the request" (seed: u32) {
  expect_nobody_moves(seed, share_deleted: if seed % 2 == 0 { 0.5 } else { 1.0 })
}

test "nobody is moved if children stop naming some or all who cancel" (seed: u32) {
  expect_nobody_moves(
    seed,
    share_deleted: 0.0,
    share_unnamed: if seed % 2 == 0 { 0.5 } else { 1.0 },
  )
}

test "cancellations move nobody among groups, pins and reserved tables" (seed: u32) {
  expect_nobody_moves(seed, share_deleted: 0.5, share_unnamed: 0.5, has_choices: true)
}

test "thin tables and new minimums move nobody at a cancellation, or when its plan is passed back" (
  seed: u32,
) {
  var rng = random.new(seed)
  var request = with_random_minimums(random_event(edit rng, 12, 4), edit rng)
  request.earlier = as_earlier(arrange(request))
  guests = coming(request)
  guest = rng.choice(guests) else return
  if rng.chance(0.5) { delete(edit request, guest.id) } else { cancel(edit request, guest.id) }
  if rng.chance(0.5) { request = with_random_minimums(request, edit rng) }

  plan = arrange(request)
  expect_rules(request, plan)
  for move in plan.moves {
    expect plan.unplaced.has(Unplaced { guest: move.guest, reason: :adult_cancelled })
  }

  request.earlier = as_earlier(plan)
  for _ in 0..2 {
    again = arrange(request)
    expect again.moves == []
    request.earlier = as_earlier(again)
  }
}

fn expect_nobody_moves(
  seed: u32,
  share_deleted: F64,
  share_unnamed: F64 = 0.0,
  has_choices: Bool = false,
) {
  var rng = random.new(seed)
  var request = random_event(edit rng, 12, 3)
  if has_choices { request = with_choices(request, edit rng) }

  var before = arrange(request)
  for _ in 0..3 {
    request.earlier = as_earlier(before)
    for _ in 0..rng.below(4) {
      id = "g{rng.below(12)}"
      if rng.chance(share_deleted) { delete(edit request, id) } else { cancel(edit request, id) }
      if rng.chance(share_unnamed) { stop_naming(edit request, id) }
    }

    after = arrange(request)
    expect_rules(request, after)

    guests = coming(request)
    for guest in guests {
      table_id = table_of(before, guest.id) else continue
      has_adult =
        guests.any(other => guest.adults.has(other.id) and table_of(before, other.id) == table_id)
      can_stay = is_allowed(
        request,
        after.seats.filter(seat => seat.guest != guest.id) + [Seat { guest: guest.id, table_id }],
      )

      if guest.is_young_child and not has_adult and not can_stay {
        expect after.unplaced.has(Unplaced { guest: guest.id, reason: :adult_cancelled })
      } else {
        expect table_of(after, guest.id) == table_id
      }
    }

    before = after
  }
}

test "nobody moves up to a better seat that a cancellation frees" {
  households = [single("ana"), home([Guest { id: "padrino", honor: :godparent }])]
  earlier = Earlier { seats: seats_at("t0", ["ana"]) + seats_at("t1", ["padrino"]) }
  var request = Request { households, tables: row([1, 1]), earlier }
  cancel(edit request, "ana")
  expect arrange(request).seats == seats_at("t1", ["padrino"])

  // Leaving a guest out of the request is a cancellation too.
  _ = request.households.remove(0)
  expect arrange(request).seats == seats_at("t1", ["padrino"])
}

test "a freed seat goes to a guest who was unplaced" {
  earlier = Earlier { seats: seats_at("t0", ["a0", "a1"]), unplaced: ["luz"] }
  var request = Request { households: [clan("a", 2), single("luz")], tables: row([2]), earlier }
  cancel(edit request, "a0")
  expect arrange(request).seats == seats_at("t0", ["a1", "luz"])
}

test "after a cancellation, nobody is moved even to let in a guest who was unplaced" {
  households = [single("ana"), single("raul"), home([Guest { id: "abuela", needs: ["ramp"] }])]
  earlier = Earlier {
    seats: seats_at("t0", ["ana"]) + seats_at("t1", ["raul"]),
    unplaced: ["abuela"],
  }

  var request = Request { households, tables: row([1, 1]), earlier }
  request.tables[0].access.push("ramp")
  cancel(edit request, "raul")
  expect arrange(request).seats == seats_at("t0", ["ana"])
}

test "a child whose adult cancels is unplaced, and joins their other adult in the next plan" {
  households = [home([adult("ana"), child("leo", ["ana", "raul"])]), single("raul")]
  earlier = Earlier { seats: seats_at("t0", ["ana", "leo"]) + seats_at("t1", ["raul"]) }
  var request = Request { households, tables: row([2, 2]), earlier }
  cancel(edit request, "ana")

  plan = arrange(request)
  expect plan.unplaced == [Unplaced { guest: "leo", reason: :adult_cancelled }]

  request.earlier = as_earlier(plan)
  expect arrange(request).seats == seats_at("t1", ["leo", "raul"])
}

test "a waiting guest may get the seat that a stranded child needs, until he's taken as late" {
  var request = Request {
    households: [
      home([adult("Rosa"), adult("Raúl"), child("Leo", ["Rosa", "Raúl"])]),
      home([Guest { id: "Wanda", needs: ["ramp"] }]),
    ],
    tables: head_and_lily(2, 2),
    earlier: Earlier {
      seats: seats_at("Head", ["Rosa", "Leo"]) + seats_at("Lily", ["Raúl"]),
      unplaced: ["Wanda"],
    },
  }

  request.tables[1].access.push("ramp")
  cancel(edit request, "Rosa")
  plan = arrange(request)
  expect plan.seats == seats_at("Lily", ["Raúl", "Wanda"])
  expect plan.unplaced == [Unplaced { guest: "Leo", reason: :adult_cancelled }]

  request.earlier = as_earlier(plan)
  again = arrange(request)
  expect again.moves == [] and again.unplaced == [Unplaced { guest: "Leo", reason: :no_room }]

  request.earlier.unplaced = []
  repaired = arrange(request)
  expect is_at("Head", ["Raúl", "Leo"], repaired)
  expect repaired.moves == [Move { guest: "Raúl", from: "Lily", to: "Head" }]
}

test "a child stays if another of their adults is at the table" {
  households = [home([adult("ana"), adult("raul"), child("leo", ["ana", "raul"])])]
  earlier = Earlier { seats: seats_at("t1", ["ana", "raul", "leo"]) }
  var request = Request { households, tables: row([3, 3]), earlier }
  cancel(edit request, "ana")
  expect arrange(request).seats == seats_at("t1", ["raul", "leo"])
}

test "deleting a child's adult from the request is a cancellation too" {
  households = [home([child("leo", ["raul"])]), single("raul")]
  earlier = Earlier { seats: seats_at("t0", ["ana", "leo"]) + seats_at("t1", ["raul"]) }
  plan = arrange(Request { households, tables: row([2, 2]), earlier })
  expect plan.seats == seats_at("t1", ["raul"])
  expect plan.unplaced == [Unplaced { guest: "leo", reason: :adult_cancelled }]
}

test "a child who names a new adult, when nobody has cancelled, is moved to them" {
  households = [home([adult("ana"), child("leo", ["raul"])]), clan("a", 1), single("raul")]
  earlier = Earlier { seats: seats_at("t0", ["ana", "leo"]) + seats_at("t1", ["a0", "raul"]) }
  plan = arrange(Request { households, tables: row([2, 3]), earlier })
  expect plan.unplaced == []
  expect table_of(plan, "leo") == table_of(plan, "raul")
}

test "a child who names a new adult while a tablemate cancels is taken as stranded" {
  households = [home([adult("ana"), child("leo", ["raul"])]), single("luz"), single("raul")]
  earlier = Earlier { seats: seats_at("t0", ["ana", "leo", "luz"]) + seats_at("t1", ["raul"]) }
  var request = Request { households, tables: row([3, 2]), earlier }
  cancel(edit request, "luz")

  plan = arrange(request)
  expect plan.moves == [Move { guest: "leo", from: "t0", to: none }]
  expect plan.unplaced == [Unplaced { guest: "leo", reason: :adult_cancelled }]
}

test "a child who names a new adult is moved to them, even if someone at another table cancels" {
  households = [home([adult("ana"), child("leo", ["raul"])]), single("luz"), single("raul")]
  earlier = Earlier { seats: seats_at("t0", ["ana", "leo"]) + seats_at("t1", ["raul", "luz"]) }
  var request = Request { households, tables: row([2, 2]), earlier }
  cancel(edit request, "luz")
  expect arrange(request).moves == [Move { guest: "leo", from: "t0", to: "t1" }]
}

test "nobody moves when the hall also takes away the seats of those who cancelled" {
  // Any repair would move Luz, to make room for the guest who needs the ramp.
  households = [clan("a", 3), single("luz"), home([Guest { id: "abuela", needs: ["ramp"] }])]
  seats = seats_at("t0", ["a0", "a1"]) + seats_at("t1", ["luz"]) + seats_at("patio", ["a2"])
  earlier = Earlier { seats, unplaced: ["abuela"] }
  var request = Request { households, tables: row([1, 1, 1]), earlier }
  request.tables[1].access.push("ramp")
  cancel(edit request, "a1")
  delete(edit request, "a2")
  expect arrange(request).seats == seats_at("t0", ["a0"]) + seats_at("t1", ["luz"])
}

test "a child keeps their seat if another of their adults, who was unplaced, can take the free one" {
  households = [home([adult("ana"), adult("raul"), child("leo", ["ana", "raul"])]), single("bob")]
  earlier = Earlier { seats: seats_at("t0", ["ana", "leo"]), unplaced: ["raul", "bob"] }
  var request = Request { households, tables: row([2]), earlier }
  cancel(edit request, "ana")
  expect arrange(request).seats == seats_at("t0", ["raul", "leo"])

  // Nor is the seat left empty, if there's nobody else to take it.
  cancel(edit request, "bob")
  expect arrange(request).seats == seats_at("t0", ["raul", "leo"])
}

// Leo sat with Mom, and now names only Dad.
fn leo_names_dad(lily: Size) -> Request {
  parents = home([adult("Mom"), adult("Dad"), child("Leo", ["Dad"])])
  seats = seats_at("Head", ["Mom", "Leo", "Beto"]) + seats_at("Lily", ["Dad", "Cruz"])
  Request {
    households: [parents, single("Beto"), single("Cruz")],
    tables: head_and_lily(3, lily),
    earlier: Earlier { seats },
  }
}

test "nobody moves when an adult cancels and is taken out of their child's adults" {
  var request = leo_names_dad(2)
  if each(true, false) { cancel(edit request, "Mom") } else { delete(edit request, "Mom") }

  plan = arrange(request)
  expect plan.moves == [Move { guest: "Leo", from: "Head", to: none }]
  expect plan.unplaced == [Unplaced { guest: "Leo", reason: :adult_cancelled }]
}

test "a child who stops naming an adult who is still coming moves to the one they name" {
  expect arrange(leo_names_dad(3)).moves == [Move { guest: "Leo", from: "Head", to: "Lily" }]
}
