import /plan { Move, Unplaced }
import /request { Earlier, Guest, Request }
import /tableplan { arrange }
import ./samples {
  adult, cancel, child, clan, head_and_lily, home, is_at, pair, pins_to, ruiz, seats_at, single,
  singles,
}

test "a household follows one of it who is pinned" {
  pins = pins_to("Lily", ["a1"])
  plan = arrange(Request { households: [clan("a", 3)], tables: head_and_lily(4, 4), pins })
  expect plan.seats == seats_at("Lily", ["a0", "a1", "a2"])
}

test "a pinned guest who can't sit at their table is unplaced, for a reason at that table" {
  guests: List<Guest> = [
    Guest { id: "Ana", honor: :godparent },
    adult("Beto"),
    Guest { id: "Cruz", needs: ["wheelchair"] },
  ]

  var request = Request {
    households: guests.map(guest => home([guest])),
    tables: head_and_lily(4, 3),
    keep_apart: [pair("Ana", "Beto")],
    pins: pins_to("Lily", ["Ana", "Beto", "Cruz"]),
  }

  request.tables[0].access.push("wheelchair")
  plan = arrange(request)
  expect plan.seats == seats_at("Lily", ["Ana"])
  expect plan.unplaced == [
    Unplaced { guest: "Beto", reason: :kept_apart },
    Unplaced { guest: "Cruz", reason: :needs_not_met },
  ]
}

test "a pinned child whose adult sits elsewhere has no adult" {
  plan = arrange(Request {
    households: [home([adult("Rosa"), child("Leo", ["Rosa"])])],
    tables: head_and_lily(2, 2),
    pins: pins_to("Head", ["Rosa"]) + pins_to("Lily", ["Leo"]),
  })

  expect plan.unplaced == [Unplaced { guest: "Leo", reason: :no_adult }]
}

test "when seats are short, a pinned guest comes after the family and before the more honored" {
  var request = Request {
    households: [ruiz(["Sofía"]), home([Guest { id: "Rosa", honor: :godparent }]), single("Ana")],
    tables: [head_and_lily(2, 0)[0]],
    pins: pins_to("Head", ["Ana"]),
  }

  plan = arrange(request)
  expect plan.seats == seats_at("Head", ["Sofía", "Ana"])
  expect plan.unplaced == [Unplaced { guest: "Rosa", reason: :no_room }]

  request.tables[0].capacity = 1
  expect arrange(request).seats == seats_at("Head", ["Sofía"])
}

// Ana and Beto fill Head, and Cruz is at Lily. Luis, who has no seat, and Ana are pinned to Head.
fn luis_is_pinned(lily: Size) -> Request {
  Request {
    households: singles(["Ana", "Beto", "Cruz", "Luis"]),
    tables: head_and_lily(2, lily),
    pins: pins_to("Head", ["Luis", "Ana"]),
    earlier: Earlier { seats: seats_at("Head", ["Ana", "Beto"]) + seats_at("Lily", ["Cruz"]) },
  }
}

test "someone makes way for a pinned late reply, but doesn't lose their seat" {
  plan = arrange(luis_is_pinned(2))
  expect is_at("Head", ["Luis"], plan)
  expect plan.moves == [Move { guest: "Beto", from: "Head", to: "Lily" }]

  full = arrange(luis_is_pinned(1))
  expect full.moves == [] and full.unplaced == [Unplaced { guest: "Luis", reason: :no_room }]
}

test "pinning a waiting guest moves nobody" {
  var request = luis_is_pinned(2)
  request.earlier.unplaced = ["Luis"]
  plan = arrange(request)
  expect plan.moves == [] and plan.unplaced == [Unplaced { guest: "Luis", reason: :no_room }]
}

test "a pin that forbids an earlier seat moves its guest, and others to make room" {
  var request = luis_is_pinned(1)
  cancel(edit request, "Luis")
  request.pins += pins_to("Head", ["Cruz"])
  expect arrange(request).moves == [
    Move { guest: "Beto", from: "Head", to: "Lily" },
    Move { guest: "Cruz", from: "Lily", to: "Head" },
  ]
}

test "the pin of a guest who has cancelled calls for no repair" {
  var request = luis_is_pinned(2)
  request.earlier.unplaced = ["Luis"]
  cancel(edit request, "Cruz")
  request.pins += pins_to("Head", ["Cruz"])
  expect arrange(request).moves == []
}

test "a child whose adult cancels is stranded at their pin's table, or moved to a new pin's" {
  var request = Request {
    households: [home([adult("Mom"), adult("Dad"), child("Leo", ["Mom", "Dad"])])],
    tables: head_and_lily(2, 2),
    pins: pins_to("Head", ["Leo"]),
    earlier: Earlier { seats: seats_at("Head", ["Mom", "Leo"]) + seats_at("Lily", ["Dad"]) },
  }

  cancel(edit request, "Mom")
  expect arrange(request).unplaced == [Unplaced { guest: "Leo", reason: :adult_cancelled }]

  request.pins = pins_to("Lily", ["Leo"])
  expect arrange(request).moves == [Move { guest: "Leo", from: "Head", to: "Lily" }]
}
