// A plan is passed back with no late reply, to have its thin tables mended.

import /plan { Move }
import /request { Earlier, Guest, Request, Table }
import /tableplan { arrange }
import ./samples {
  adults, as_earlier, cancel, clan, delete, head_and_lily, home, is_at, pair, pins_to, ruiz,
  seats_at, single, singles, spot, with_minimums,
}

// Luis is alone at Lily, which now has a minimum of 2.
fn luis_is_alone(head: Size) -> Request {
  seats = seats_at("Head", ["Ana", "Beto", "Cruz"]) + seats_at("Lily", ["Luis"])
  Request {
    households: [adults(["Ana", "Beto", "Cruz"]), single("Luis")],
    tables: with_minimums(head_and_lily(head, 4), [0, 2]),
    earlier: Earlier { seats },
  }
}

const luis_to_head = Move { guest: "Luis", from: "Lily", to: "Head" }

test "a new minimum is met by one move, but not by three" {
  plan = arrange(luis_is_alone(4))
  expect plan.moves == [luis_to_head] and plan.thin_tables == []

  cramped = arrange(luis_is_alone(3))
  expect cramped.moves == [] and cramped.thin_tables == ["Lily"]
}

test "two thin tables are worth four moves, but not six" {
  size = each(4, 6)
  var request = Request {
    households: [clan("Head", size), clan("Lily", size)],
    tables: with_minimums(head_and_lily(12, 12), [8, 8]),
  }

  for household in request.households {
    request.earlier.seats += seats_at(household.id, household.guests.map(guest => guest.id))
  }

  expect arrange(request).moves.size == if size == 4 { 4 } else { 0 }
}

test "a cancellation moves nobody, though it frees a seat that a later call can mend a table with" {
  var request = luis_is_alone(3)
  if each(false, true) { cancel(edit request, "Cruz") } else { delete(edit request, "Cruz") }
  plan = arrange(request)
  expect plan.moves == [] and plan.thin_tables == ["Lily"]

  request.earlier = Earlier { ..as_earlier(plan), thin_tables: [] }
  expect arrange(request).moves == [luis_to_head]
}

test "a cancellation moves nobody if it makes a table thin, or is from a guest who had no seat" {
  var request = luis_is_alone(4)
  if each(false, true) {
    request.earlier.seats += seats_at("Lily", ["Dani"])
  } else {
    request.earlier.unplaced.push("Dani")
  }

  if each(false, true) {
    request.households.push(home([Guest { id: "Dani", has_cancelled: true }]))
  }

  plan = arrange(request)
  expect plan.moves == [] and plan.thin_tables == ["Lily"]
}

test "a table that a cancellation left thin moves nobody, however often the plan is passed back" {
  var request = Request {
    households: [ruiz(["Sofía", "Mamá"])] + singles(["Luis", "Dani"]),
    tables: with_minimums(head_and_lily(3, 4), [0, 2]),
    earlier: Earlier {
      seats: seats_at("Head", ["Sofía", "Mamá"]) + seats_at("Lily", ["Luis", "Dani"]),
    },
  }

  cancel(edit request, "Dani")
  for _ in 0..3 {
    plan = arrange(request)
    expect plan.moves == [] and plan.thin_tables == ["Lily"]
    request.earlier = as_earlier(plan)
  }

  request.earlier.thin_tables = []
  mended = arrange(request)
  expect mended.moves == [luis_to_head] and mended.thin_tables == []
}

test "an entry in the list of thin tables is ignored if it's repeated, or names no thin table" {
  var request = luis_is_alone(4)
  request.earlier.thin_tables = ["Head", "Patio", "", "Head"]
  expect arrange(request).moves == [luis_to_head]

  request.earlier.thin_tables += ["Lily", "Lily"]
  plan = arrange(request)
  expect plan.moves == [] and plan.thin_tables == ["Lily"]
}

test "a listed table is weighed once a late reply calls for a repair" {
  var request = luis_is_alone(5)
  request.earlier.thin_tables = ["Lily"]
  request.households[0].guests.push(Guest { id: "Dani" })
  expect arrange(request).moves == [luis_to_head]
}

// Lily is listed, and Bob is alone at Rose, which isn't. Head has two free seats.
fn bob_is_alone_too() -> Request {
  var request = luis_is_alone(5)
  request.households.push(single("Bob"))
  request.tables.push(Table { id: "Rose", capacity: 4, position: spot(40), minimum: 4 })
  request.tables[1].minimum = 4
  request.earlier.seats += seats_at("Rose", ["Bob"])
  request.earlier.thin_tables = ["Lily"]
  request
}

test "a listed table is weighed once another thin table can be mended, and not if that one can't" {
  var request = bob_is_alone_too()
  expect is_at("Head", ["Luis", "Bob"], arrange(request))

  request.pins = pins_to("Rose", ["Bob"])
  expect arrange(request).moves == []
}

test "in a repair, a listed table is mended in place of an unlisted one if that takes fewer moves" {
  var request = bob_is_alone_too()
  request.households[2].guests.push(Guest { id: "Sue" })
  request.earlier.seats += seats_at("Rose", ["Sue"])
  plan = arrange(request)
  expect plan.moves == [luis_to_head] and plan.thin_tables == ["Rose"]
}

test "a waiting guest is given a free seat at a thin table, whether or not someone has cancelled" {
  var request = luis_is_alone(5)
  request.households.push(single("Wanda"))
  request.earlier.unplaced.push("Wanda")
  if each(false, true) { cancel(edit request, "Cruz") }

  plan = arrange(request)
  expect is_at("Lily", ["Wanda"], plan) and plan.moves == []
}

test "a waiting guest may take the place of one who moves to a thin table" {
  seats = seats_at("Head", ["Ana", "Beto"]) + seats_at("Lily", ["Luis"])
  plan = arrange(Request {
    households: singles(["Ana", "Beto", "Luis", "Wanda"]),
    tables: with_minimums(head_and_lily(2, 2), [2, 2]),
    keep_apart: [pair("Wanda", "Luis")],
    earlier: Earlier { seats, unplaced: ["Wanda"] },
  })

  expect is_at("Head", ["Wanda"], plan) and plan.moves.size == 1 and plan.thin_tables == []
}

// Wanda is waiting for the ramp at Rose, where Bob sits. Head has one free seat.
fn wanda_needs_bobs_seat() -> Request {
  var request = luis_is_alone(4)
  request.households += [single("Bob"), home([Guest { id: "Wanda", needs: ["ramp"] }])]
  request.tables.push(Table { id: "Rose", capacity: 1, position: spot(40), access: ["ramp"] })
  request.keep_apart.push(pair("Bob", "Luis"))
  request.earlier.seats += seats_at("Rose", ["Bob"])
  request.earlier.unplaced.push("Wanda")
  request
}

test "seating a waiting guest comes before mending a table" {
  plan = arrange(wanda_needs_bobs_seat())
  expect plan.moves == [Move { guest: "Bob", from: "Rose", to: "Head" }]
  expect plan.unplaced == [] and plan.thin_tables == ["Lily"]
}

test "a table that can't be mended is no reason to move anyone for a waiting guest" {
  var request = wanda_needs_bobs_seat()
  request.pins = pins_to("Lily", ["Luis"])
  expect arrange(request).moves == []
}

test "the family doesn't leave Head to mend a table, even to join one of theirs who was waiting" {
  seats = seats_at("Head", ["Sofía", "Mamá"]) + seats_at("Lily", ["Luis"])
  plan = arrange(Request {
    households: [ruiz(["Sofía", "Mamá", "Papá"]), single("Luis")],
    tables: with_minimums(head_and_lily(2, 4), [0, 3]),
    earlier: Earlier { seats, unplaced: ["Papá"] },
  })

  expect plan.moves == [] and plan.unplaced == [] and plan.thin_tables == ["Lily"]
}
