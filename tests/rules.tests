import random
import /plan { Unplaced }
import /request { Guest, Request, Table }
import /tableplan { arrange }
import ./model { expect_rules, is_allowed }
import ./random_events { random_event, tangled_event, with_choices, with_random_minimums }
import ./samples { adult, as_earlier, child, home, pair, pins_to, row, seats_at, single, table_of }

test "every plan keeps the rules" (seed: u32) {
  var rng = random.new(seed)
  request = random_event(edit rng, rng.below(16), rng.below(5))
  expect_rules(request, arrange(request))
}

test "every plan for a tangled event keeps the rules" (seed: u32) {
  var rng = random.new(seed)
  request = tangled_event(edit rng)
  expect_rules(request, arrange(request))
}

test "every plan and repair keeps the rules as the groups, pins and reservations change" (
  seed: u32,
) {
  var rng = random.new(seed)
  var request = random_event(edit rng, rng.below(16), rng.below(5))
  for _ in 0..2 {
    request = with_choices(request, edit rng)
    plan = arrange(request)
    expect_rules(request, plan)
    request.earlier = as_earlier(plan)
  }
}

test "every plan and repair keeps the rules as the minimums change" (seed: u32) {
  var rng = random.new(seed)
  var request = random_event(edit rng, rng.below(16), rng.below(5))
  if seed % 2 == 1 { request = with_choices(request, edit rng) }
  for _ in 0..2 {
    request = with_random_minimums(request, edit rng)
    plan = arrange(request)
    expect_rules(request, plan)
    request.earlier = as_earlier(plan)
  }
}

test "a guest for whom there's no seat is listed as unplaced" {
  plan = arrange(Request { households: [single("ana"), single("raul")], tables: row([1, 0]) })
  expect plan.seats.size == 1
  expect plan.unplaced.map(each => each.reason) == [:no_room]

  no_tables = arrange(Request { households: [single("ana")], tables: [] })
  expect no_tables.unplaced == [Unplaced { guest: "ana", reason: :no_room }]
}

test "a free seat beside a rival stays empty" {
  households = [single("ana"), single("raul")]
  plan = arrange(Request { households, tables: row([8]), keep_apart: [pair("raul", "ana")] })
  expect plan.unplaced.map(each => each.reason) == [:kept_apart]
}

test "a child gives way to two adults whom they're kept apart from" {
  ben = Guest { id: "ben", honor: :court }
  plan = arrange(Request {
    households: [
      single("ana"),
      home([ben]),
      single("cruz"),
      home([child("dani", ["ben", "cruz"])]),
    ],
    tables: row([4]),
    keep_apart: [pair("dani", "ana"), pair("dani", "cruz")],
  })

  expect plan.seats == seats_at("t0", ["ana", "ben", "cruz"])
}

test "a child sits with a named adult from another household" {
  households = [home([child("leo", ["tia"]), adult("ana")]), single("tia")]
  plan = arrange(Request { households, tables: row([4, 4]), keep_apart: [pair("ana", "tia")] })
  expect plan.unplaced == []
  expect table_of(plan, "leo") == table_of(plan, "tia")
}

test "a child with no adult who is coming isn't seated" {
  guests: List<Guest> = [
    Guest { id: "ana", has_cancelled: true },
    child("leo", ["ana"]),
    child("mia", []),
  ]
  plan = arrange(Request { households: [home(guests)], tables: row([4]) })
  expect plan.seats == []
  expect plan.unplaced.map(each => each.reason) == [:no_adult, :no_adult]
}

test "a guest only gets a table that meets all of their needs" {
  abuela = Guest { id: "abuela", needs: ["wheelchair", "hearing loop"] }
  var request = Request { households: [home([abuela])], tables: row([4, 4]) }
  request.tables[1].access.push("wheelchair")
  expect arrange(request).unplaced == [Unplaced { guest: "abuela", reason: :needs_not_met }]

  request.tables[1].access.push("hearing loop")
  expect table_of(arrange(request), "abuela") == "t1"
}

test "a need isn't met by access that's written in another case" {
  plan = arrange(Request {
    households: [home([Guest { id: "Wanda", needs: ["Ramp"] }])],
    tables: [Table { id: "Head", capacity: 2, access: ["ramp"] }],
  })

  expect plan.unplaced == [Unplaced { guest: "Wanda", reason: :needs_not_met }]
}

test "the model rejects each kind of bad seating" {
  guests: List<Guest> = [
    adult("ana"),
    child("leo", ["ana"]),
    adult("raul"),
    adult("luz"),
    Guest { id: "abuela", needs: ["ramp"] },
  ]
  request = Request {
    households: [home(guests)],
    tables: row([2]),
    keep_apart: [pair("ana", "raul")],
  }

  expect is_allowed(request, seats_at("t0", ["ana", "leo"]))
  expect not is_allowed(request, seats_at("t0", ["ana", "leo", "luz"]))
  expect not is_allowed(request, seats_at("t0", ["leo", "luz"]))
  expect not is_allowed(request, seats_at("t0", ["raul", "ana"]))
  expect not is_allowed(request, seats_at("t0", ["abuela"]))
  expect not is_allowed(request, seats_at("t9", ["ana"]))
  expect not is_allowed(Request { ..request, pins: pins_to("t1", ["ana"]) }, seats_at("t0", [
    "ana",
  ]))

  tables = [Table { id: "t0", capacity: 4, is_reserved: true }]
  reserved = Request { ..request, tables, pins: pins_to("t0", ["ana"]) }
  expect is_allowed(reserved, seats_at("t0", ["ana", "leo"]))
  expect not is_allowed(reserved, seats_at("t0", ["ana", "luz"]))
}
