import /plan { Unplaced }
import /request { Earlier, Request }
import /tableplan { arrange }
import ./samples {
  adult, child, clan, head_and_lily, home, pair, row, ruiz, seats_at, single, table_of,
}

test "households stay whole where only one way of packing them fits" {
  // Seating the largest first, each at the first table with room, would split one.
  households = [clan("a", 5), clan("b", 4), clan("c", 3), clan("d", 3), clan("e", 3), clan("f", 2)]
  plan = arrange(Request { households, tables: row([10, 10]) })
  expect plan.unplaced == []
  expect plan.split_households == []
}

test "a household that's too large for a table is split with nobody left alone" {
  plan = arrange(Request { households: [clan("a", 11)], tables: row([10, 10]) })
  expect plan.split_households == ["a"]
  expect 2 <= plan.seats.count(seat => seat.table_id == "t0") <= 9
}

test "a household is split rather than have someone go without a seat" {
  plan =
    arrange(Request { households: [clan("a", 3), clan("b", 3), clan("c", 2)], tables: row([4, 4]) })
  expect plan.unplaced == []

  // Splitting the couple would leave two people alone, and splitting a trio only one.
  expect plan.split_households == ["a"] or plan.split_households == ["b"]
}

test "parents who are kept apart each sit with the child who names them" {
  family = home([adult("ana"), adult("raul"), child("leo", ["ana", "raul"]), child("mia", ["ana"])])
  plan = arrange(Request {
    households: [family],
    tables: row([2, 2]),
    keep_apart: [pair("ana", "raul")],
  })

  expect plan.unplaced == []
  expect table_of(plan, "leo") == table_of(plan, "raul")
}

test "the only two seats go to a parent and child, and not to two guests who came alone" {
  households = [single("luz"), home([adult("ana"), child("leo", ["ana"])]), single("raul")]
  plan = arrange(Request { households, tables: row([2]) })
  expect plan.seats.map(seat => seat.guest) == ["ana", "leo"]
}

test "a parent who replies late gets the last seat, though that leaves their child without one" {
  plan = arrange(Request {
    households: [ruiz(["Sofía", "Mamá"]), home([adult("Rosa"), child("Leo", ["Rosa"])])],
    tables: [head_and_lily(3, 0)[0]],
    earlier: Earlier { seats: seats_at("Head", ["Sofía", "Mamá"]) },
  })

  expect plan.seats == seats_at("Head", ["Sofía", "Mamá", "Rosa"])
  expect plan.unplaced == [Unplaced { guest: "Leo", reason: :no_room }]
}
