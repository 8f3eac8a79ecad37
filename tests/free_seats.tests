// In a repair, the family gets the head table's free seats, and then the others are weighed.

import /plan { Move }
import /request { Earlier, Request }
import /tableplan { arrange }
import ./samples {
  adults, child, clan, family, head_and_lily, head_lily_and_rose, is_at, pins_to, ruiz, seats_at,
  single,
}

// Head has one free seat, and Sue and Tía have replied late.
fn one_free_seat() -> Request {
  Request {
    households: [ruiz(["Sofía", "Mamá"]), family(["Tía"]), adults(["Bob", "Sue"])],
    tables: head_and_lily(4, 10),
    earlier: Earlier { seats: seats_at("Head", ["Sofía", "Mamá", "Bob"]) },
  }
}

const bob_to_lily = Move { guest: "Bob", from: "Head", to: "Lily" }

test "a guest leaves Head to stay with a late partner or child, once the family has its free seat" {
  var request = one_free_seat()
  if each(false, true) { request.households[2].guests[1] = child("Sue", ["Bob"]) }

  plan = arrange(request)
  expect is_at("Head", ["Tía"], plan) and is_at("Lily", ["Sue"], plan)
  expect plan.moves == [bob_to_lily]
}

test "a guest moves to stay with a late partner, once Head is gone and the family has his table" {
  plan = arrange(Request {
    households: [ruiz(["Sofía", "Mamá", "Papá"]), adults(["Bob", "Sue"])],
    tables: head_lily_and_rose(3, 4, 10)[1..],
    earlier: Earlier {
      seats: seats_at("Head", ["Sofía", "Mamá", "Papá"]) + seats_at("Lily", ["Bob"]),
    },
  })

  expect plan.seats
    == seats_at("Lily", ["Sofía", "Mamá", "Papá"]) + seats_at("Rose", ["Bob", "Sue"])
}

test "a guest at another table may move to make room for a couple who leave Head to the family" {
  var request = Request { ..one_free_seat(), tables: head_lily_and_rose(4, 2, 1) }
  request.households.push(single("Luis"))
  request.earlier.seats += seats_at("Lily", ["Luis"])

  plan = arrange(request)
  expect is_at("Head", ["Tía"], plan) and is_at("Lily", ["Bob", "Sue"], plan)
}

test "a move that has nothing to do with Head doesn't cost the family its free seat" {
  var request = Request { ..one_free_seat(), tables: head_lily_and_rose(4, 10, 1) }
  request.households.push(clan("a", 2))
  request.earlier.seats += seats_at("Rose", ["a0"])

  plan = arrange(request)
  expect is_at("Head", ["Tía"], plan)
  expect plan.moves == [bob_to_lily, Move { guest: "a0", from: "Rose", to: "Lily" }]
}

test "nobody leaves Head just for honor, when a pinned guest needs the free seat" {
  plan = arrange(Request { ..one_free_seat(), pins: pins_to("Head", ["Sue"]) })
  expect plan.moves == [] and is_at("Lily", ["Tía"], plan)
}
