import /plan { Unplaced }
import /request { Earlier, Household, Request, Table }
import /tableplan { arrange }
import ./samples {
  adult, adults, child, clan, family, group, head_and_lily, head_lily_and_rose, home, is_at, pair,
  pins_to, ruiz, seats_at, single, singles, with_minimums,
}

test "a reserved table is thin like any other, and young children count" {
  var request = Request {
    households: [
      ruiz(["Sofía", "Mamá"]),
      single("Cruz"),
      home([adult("Rosa"), child("Leo", ["Rosa"])]),
    ],
    tables: with_minimums(head_and_lily(6, 2), [3, 2]),
    pins: pins_to("Head", ["Sofía", "Mamá"]),
  }

  request.tables[0].is_reserved = true
  plan = arrange(request)
  expect plan.seats == seats_at("Head", ["Sofía", "Mamá"]) + seats_at("Lily", ["Rosa", "Leo"])
  expect plan.unplaced == [Unplaced { guest: "Cruz", reason: :reserved }]
  expect plan.thin_tables == ["Head"]
}

test "thin tables are listed in the request's order" {
  plan = arrange(Request {
    households: singles(["Ana", "Beto"]),
    tables: with_minimums(head_and_lily(2, 2), [2, 2]).reversed(),
    pins: pins_to("Head", ["Ana"]) + pins_to("Lily", ["Beto"]),
  })

  expect plan.thin_tables == ["Lily", "Head"]
}

test "a household isn't split to avoid one thin table" {
  plan = arrange(Request {
    households: [adults(["Ana", "Beto", "Cruz", "Dani"]), single("Luis")],
    tables: with_minimums(head_and_lily(4, 4), [2, 2]),
  })

  expect plan.unplaced == [] and plan.split_households == []
  expect plan.thin_tables == [plan.seats[4].table_id]
}

test "guests are brought to a table that would be thin" {
  plan = arrange(Request {
    households: singles(["Ana", "Beto", "Cruz", "Dani", "Luis"]),
    tables: with_minimums(head_and_lily(4, 4), [2, 2]),
  })

  expect plan.seats.size == 5 and plan.thin_tables == []
  expect plan.seats.count(seat => seat.table_id == "Head") is 2 | 3
}

test "a table that would be thin is left empty, but the family doesn't leave Head to fill it" {
  var request = Request {
    households: [ruiz(["Sofía", "Mamá"]), adults(["Bob", "Sue"])],
    tables: with_minimums(head_lily_and_rose(2, 4, 2), [0, 4, 0]),
  }

  plan = arrange(request)
  expect plan.seats == seats_at("Head", ["Sofía", "Mamá"]) + seats_at("Rose", ["Bob", "Sue"])
  expect plan.thin_tables == []

  _ = request.tables.pop()
  cramped = arrange(request)
  expect cramped.seats == seats_at("Head", ["Sofía", "Mamá"]) + seats_at("Lily", ["Bob", "Sue"])
  expect cramped.thin_tables == ["Lily"]
}

test "the family doesn't leave a thin Head to empty it" {
  plan = arrange(Request {
    households: [ruiz(["Sofía", "Mamá"])],
    tables: with_minimums(head_and_lily(4, 4), [3, 0]),
    earlier: Earlier { seats: seats_at("Head", each([], ["Sofía"])) },
  })

  expect plan.seats == seats_at("Head", ["Sofía", "Mamá"]) and plan.thin_tables == ["Head"]
}

test "a household of the family that can't be seated whole doesn't leave a thin Head" {
  var request = Request {
    households: [ruiz(["Sofía", "Mamá", "Abuela"])],
    tables: with_minimums(head_and_lily(4, 4), [3, 0]),
  }

  request.households[0].guests[2].needs.push("ramp")
  expect arrange(request).seats == seats_at("Head", ["Sofía", "Mamá"])
}

test "a household whose only family has no seat has no claim to a thin Head" {
  var request = Request {
    households: [ruiz(["Tía"])],
    tables: with_minimums(head_and_lily(4, 4), [3, 0]),
  }

  request.households[0].guests[0].needs.push("ramp")
  request.households[0].guests.push(adult("Bob"))
  if each(false, true) {
    request.earlier = Earlier { seats: seats_at("Head", ["Bob"]), unplaced: ["Tía"] }
  }

  expect arrange(request).seats == seats_at("Lily", ["Bob"])
}

test "two guests move to keep a late reply company, but not if the table would still be thin" {
  var request = Request {
    households: [ruiz(["Sofía", "Mamá"]), adults(["Bob", "Sue"]), single("Luis")],
    tables: with_minimums(head_and_lily(4, 4), [0, 3]),
    earlier: Earlier { seats: seats_at("Head", ["Sofía", "Mamá", "Bob", "Sue"]) },
  }

  plan = arrange(request)
  expect is_at("Lily", ["Bob", "Sue", "Luis"], plan)
  expect plan.moves.size == 2 and plan.thin_tables == []

  request.tables[1].minimum = 4
  thin = arrange(request)
  expect is_at("Lily", ["Luis"], thin)
  expect thin.moves == [] and thin.thin_tables == ["Lily"]
}

test "a late reply from the family gets Head, and a thin table is mended some other way" {
  plan = arrange(Request {
    households: [ruiz(["Sofía", "Mamá"]), family(["Tía"]), single("Luis")],
    tables: with_minimums(head_and_lily(4, 4), [0, 2]),
    earlier: Earlier { seats: seats_at("Head", ["Sofía", "Mamá"]) + seats_at("Lily", ["Luis"]) },
  })

  expect is_at("Head", ["Sofía", "Mamá", "Tía", "Luis"], plan)
}

test "a thin table is mended even when a late family has to take Head from a larger household" {
  plan = arrange(Request {
    households: [ruiz(["Sofía", "Mamá", "Papá"]), clan("five", 5), single("Luis")],
    tables: with_minimums(head_lily_and_rose(6, 4, 4), [0, 0, 4]),
    keep_apart: clan("five", 5).guests.map(guest => pair(guest.id, "Luis")),
    earlier: Earlier { seats: seats_at("Rose", ["Luis"]) },
  })

  expect is_at("Head", ["Sofía", "Mamá", "Papá"], plan)
  expect plan.moves.size == 1 and plan.thin_tables == []
}

test "one of the family for whom others would leave Head with no minimum still has it" {
  // A split would weigh less than two moves and a thin table.
  seats = seats_at("Head", ["Sofía", "Mamá", "Bob", "Sue"]) + seats_at("Lily", ["Luis"])
  plan = arrange(Request {
    households: [ruiz(["Sofía", "Mamá", "Papá"]), adults(["Bob", "Sue"]), single("Luis")],
    tables: with_minimums(head_lily_and_rose(4, 2, 2), [0, 2, 0]),
    pins: pins_to("Lily", ["Luis"]),
    earlier: Earlier { seats },
  })

  expect is_at("Head", ["Sofía", "Mamá", "Papá"], plan) and is_at("Rose", ["Bob", "Sue"], plan)
  expect plan.thin_tables == ["Lily"]
}

test "if the family's households don't both fit at Head, one has it, as with no minimum" {
  var request = Request {
    households: [ruiz(["Sofía", "Mamá", "Papá"]), family(["Tía", "Tío", "Nico"])],
    tables: head_and_lily(4, 10),
    earlier: Earlier { seats: seats_at("Head", each([], ["Sofía", "Mamá", "Tía", "Tío"])) },
  }

  plain = arrange(request)
  request.tables[1].minimum = 6
  plan = arrange(request)
  expect plan.seats == plain.seats and plan.seats.count(seat => seat.table_id == "Head") == 3
  expect plan.unplaced == [] and plan.split_households == [] and plan.thin_tables == ["Lily"]
}

test "a family that's also a group doesn't leave Head to fill a table" {
  plan = arrange(Request {
    households: [ruiz(["Sofía", "Mamá", "Papá"]), adults(["Ana", "Beto", "Cruz"])],
    tables: with_minimums(head_and_lily(4, 10), [0, 6]),
    groups: [group("Family", ["Sofía", "Mamá", "Papá"])],
  })

  expect is_at("Head", ["Sofía", "Mamá", "Papá"], plan)
    and is_at("Lily", ["Ana", "Beto", "Cruz"], plan)
  expect plan.thin_tables == ["Lily"]
}

test "a late reply from the family isn't sent to fill a table when another has to move to Head" {
  seats =
    seats_at("Head", ["Sofía", "Mamá"]) + seats_at("Lily", ["Luis"]) + seats_at("Rose", ["Bob"])
  var request = Request {
    households: [ruiz(["Sofía", "Mamá"]), family(["Tía"])] + singles(["Luis", "Bob", "Wanda"]),
    tables: with_minimums(head_lily_and_rose(4, 2, 1), [0, 2, 0]),
    keep_apart: [pair("Bob", "Luis")],
    earlier: Earlier { seats },
  }

  request.households[4].guests[0].needs.push("ramp")
  request.tables[2].access.push("ramp")
  plan = arrange(request)
  expect is_at("Head", ["Sofía", "Mamá", "Tía", "Bob"], plan) and plan.thin_tables == ["Lily"]
}

test "a late guest isn't put alone at a thin table, if avoiding that costs nothing" {
  plan = arrange(Request {
    households: [ruiz(["Sofía", "Mamá"]), family(["Tía"]), adults(["Bob", "Sue"])],
    tables: with_minimums(head_lily_and_rose(4, 10, 2), [4, 6, 0]),
    earlier: Earlier { seats: seats_at("Head", ["Sofía", "Mamá", "Bob"]) },
  })

  expect is_at("Head", ["Sofía", "Mamá", "Tía"], plan) and is_at("Rose", ["Sue"], plan)

  // A split weighs the same as a move and a thin table.
  expect is_at("Head", ["Bob"], plan) or is_at("Rose", ["Bob"], plan)
}
