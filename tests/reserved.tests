import /plan { Move, Unplaced }
import /request { Earlier, Guest, Request, Table }
import /tableplan { arrange }
import ./samples {
  adult, as_earlier, cancel, child, delete, group, head_and_lily, home, is_at, pair, pins_to, ruiz,
  seats_at, single, singles,
}

fn reserved_head_and_lily(head: Size, lily: Size) -> List<Table> {
  var tables = head_and_lily(head, lily)
  tables[0].is_reserved = true
  tables
}

test "a reserved table's spare seats stay empty until the reservation is lifted" {
  var request = Request {
    households: [
      ruiz(["Sofía", "Mamá"]),
      home([adult("Rosa"), child("Leo", ["Rosa"])]),
      home([adult("Ana"), adult("Beto")]),
      single("Cruz"),
    ],
    tables: reserved_head_and_lily(6, 2),
    pins: pins_to("Head", ["Sofía", "Mamá", "Rosa"]),
  }

  plan = arrange(request)
  expect plan.seats
    == seats_at("Head", ["Sofía", "Mamá", "Rosa", "Leo"]) + seats_at("Lily", ["Ana", "Beto"])
  expect plan.unplaced == [Unplaced { guest: "Cruz", reason: :reserved }]

  request.earlier = as_earlier(plan)
  request.tables[0].is_reserved = false
  next = arrange(request)
  expect is_at("Head", ["Cruz"], next) and next.moves == []
}

test "the family needs pins to sit at a reserved table, like anyone else" {
  plan = arrange(Request {
    households: [ruiz(["Sofía", "Mamá"])],
    tables: reserved_head_and_lily(4, 4),
    pins: pins_to("Head", ["Sofía"]),
  })

  expect plan.seats == seats_at("Head", ["Sofía"]) + seats_at("Lily", ["Mamá"])
}

// Ana and Beto are at Head, where they're pinned, and Cruz is at Lily. Wanda is waiting.
fn wanda_waits(lily: Size) -> Request {
  seats = seats_at("Head", ["Ana", "Beto"]) + seats_at("Lily", ["Cruz"])
  Request {
    households: singles(["Ana", "Beto", "Cruz", "Wanda"]),
    tables: reserved_head_and_lily(2, lily),
    pins: pins_to("Head", ["Ana", "Beto"]),
    earlier: Earlier { seats, unplaced: ["Wanda"] },
  }
}

test "a table stays reserved whoever cancels" {
  var request = Request { ..wanda_waits(1), groups: [group("Cousins", ["Ana", "Cruz"])] }
  cancel(edit request, "Beto")
  plan = arrange(request)
  expect plan.moves == [] and plan.split_groups == ["Cousins"]
  expect plan.unplaced == [Unplaced { guest: "Wanda", reason: :reserved }]

  cancel(edit request, "Ana")
  expect arrange(request).unplaced == plan.unplaced
}

test "a guest with no pin has to leave a reserved table, and gets a seat before one who waited" {
  request = Request { ..wanda_waits(2), pins: pins_to("Head", ["Ana"]) }
  expect arrange(request).moves == [Move { guest: "Beto", from: "Head", to: "Lily" }]
}

test "a young child whose pin is lifted stays beside a pinned adult" {
  plan = arrange(Request {
    households: [home([adult("Rosa"), child("Leo", ["Rosa"])])],
    tables: reserved_head_and_lily(2, 2),
    pins: pins_to("Head", ["Rosa"]),
    earlier: Earlier { seats: seats_at("Head", ["Rosa", "Leo"]) },
  })

  expect plan.seats == seats_at("Head", ["Rosa", "Leo"])
}

test "a guest is unplaced for a reservation only if nothing else keeps them from that seat" {
  var request = wanda_waits(1)
  expect arrange(request).unplaced[0].reason == :no_room

  request.tables = reserved_head_and_lily(3, 2)
  request.keep_apart = [pair("Wanda", "Cruz")]
  if each(false, true) { request.tables.reverse() }
  expect arrange(request).unplaced[0].reason == :reserved

  request.keep_apart.push(pair("Wanda", "Ana"))
  expect arrange(request).unplaced[0].reason == :kept_apart

  request.households[3] = home([Guest { id: "Wanda", needs: ["wheelchair"] }])
  expect arrange(request).unplaced[0].reason == :needs_not_met
}

test "nobody moves when a child's pinned adult cancels, however the hall records it" {
  // Any repair would move Cruz to Rose, to make room for Leo beside Dad.
  var request = Request {
    households: [home([adult("Mom"), adult("Dad"), child("Leo", ["Mom", "Dad"])]), single("Cruz")],
    tables: reserved_head_and_lily(2, 2) + [Table { id: "Rose", capacity: 1 }],
    pins: pins_to("Head", ["Mom"]),
    earlier: Earlier {
      seats: seats_at("Head", ["Mom", "Leo"]) + seats_at("Lily", ["Dad", "Cruz"]),
    },
  }

  if each(false, true) { cancel(edit request, "Mom") } else { delete(edit request, "Mom") }
  if each(false, true) { request.pins = [] }
  plan = arrange(request)
  expect plan.moves == [Move { guest: "Leo", from: "Head", to: none }]
  expect plan.unplaced == [Unplaced { guest: "Leo", reason: :adult_cancelled }]
}
