import /plan { Move }
import /request { Earlier, Guest, Household, Request, Table }
import /tableplan { arrange }
import ./samples {
  adult, adults, child, clan, family, group, head_and_lily, head_lily_and_rose, home, is_at, pair,
  pins_to, ruiz, seats_at, singles, spot,
}

fn in_wheelchair(id: Str) -> Household { home([Guest { id, needs: ["wheelchair"] }]) }

test "the family has the head table, even if another household is then split" {
  households = [family(["Sofía", "Mamá", "Papá"]), clan("five", 5)]
  plan = arrange(Request { households, tables: head_and_lily(6, 4) })
  expect plan.unplaced == []
  expect is_at("Head", ["Sofía", "Mamá", "Papá"], plan)
  expect plan.split_households == ["five"]
}

test "a late household doesn't move the family off the head table" {
  households = [family(["Sofía", "Mamá"]), clan("five", 5)]
  earlier = Earlier { seats: seats_at("Head", ["Sofía", "Mamá"]) }
  plan = arrange(Request { households, tables: head_and_lily(6, 4), earlier })
  expect plan.unplaced == [] and plan.moves == []
  expect plan.split_households == ["five"]
}

test "the family gives up the head table to guests who could have no other seat" {
  households = [family(["Sofía", "Mamá", "Papá"]), in_wheelchair("Ana"), in_wheelchair("Beto")]
  var request = Request { households, tables: head_and_lily(4, 4) }
  request.tables[0].access.push("wheelchair")
  expect arrange(request).seats
    == seats_at("Lily", ["Sofía", "Mamá", "Papá"]) + seats_at("Head", ["Ana", "Beto"])
}

// Sofía and Mamá are at Head, and Papá has replied late.
fn papa_is_late(head: Size) -> Request {
  Request {
    households: [family(["Sofía", "Mamá", "Papá"])],
    tables: head_and_lily(head, 6),
    earlier: Earlier { seats: seats_at("Head", ["Sofía", "Mamá"]) },
  }
}

test "the family still moves to stay together, if the head table has become too small for them" {
  expect arrange(papa_is_late(2)).seats == seats_at("Lily", ["Sofía", "Mamá", "Papá"])
}

test "the family leaves the head table together, if guests who need it leave too little room" {
  var request = papa_is_late(each(3, 4))
  request.households += [in_wheelchair("Ana"), in_wheelchair("Beto")]
  request.tables[0].access.push("wheelchair")
  expect is_at("Lily", ["Sofía", "Mamá", "Papá"], arrange(request))
}

test "the family keeps Head if another household could make room, by any number of moves" {
  size = each(3, 4)
  var request = papa_is_late(2 + size)
  request.households.push(clan("a", size))
  request.earlier.seats += seats_at("Head", clan("a", size).guests.map(guest => guest.id))

  plan = arrange(request)
  expect is_at("Head", ["Sofía", "Mamá"], plan)
  expect is_at(if size == 3 { "Head" } else { "Lily" }, ["Papá"], plan)
}

test "the family doesn't leave Head to spare a late household, even if not all of them fit there" {
  cousins: List<Text> = ["a", "b", "c", "d", "e"]
  var request = Request {
    households: [family(["Sofía", "Mamá"]), family(cousins), clan("five", 5)],
    tables: head_and_lily(6, 4),
    earlier: Earlier { seats: seats_at("Head", ["Sofía", "Mamá"]) + seats_at("Rose", cousins) },
  }

  request.tables.push(Table { id: "Rose", capacity: 5, position: spot(40) })
  expect arrange(request).moves == []
}

test "when one of the family has to leave the head table, the others keep it" {
  request = Request {
    households: [family(["Sofía", "Mamá", "Papá"]), clan("five", 5)],
    tables: head_and_lily(6, 3),
    keep_apart: [pair("Papá", "Mamá"), pair("Papá", "Sofía")],
    earlier: Earlier { seats: seats_at("Head", ["Sofía", "Mamá", "Papá"]) },
  }

  expect arrange(request).moves == [Move { guest: "Papá", from: "Head", to: "Lily" }]
}

test "a repair doesn't move the family to the head table, or anyone else from it for them" {
  households = [family(["Sofía", "Mamá"]), clan("a", 2), family(["Tía"])]
  earlier = Earlier { seats: seats_at("Lily", ["Sofía", "Mamá"]) + seats_at("Head", ["a0", "a1"]) }
  expect arrange(Request { households, tables: head_and_lily(each(2, 3, 5), 5), earlier }).moves
    == []
}

test "the family's households come to the head table whole, with any adult that a child needs" {
  sofia = Guest { id: "Sofía", honor: :family }
  households = [
    home([sofia, child("Leo", ["Nana"])]),
    home([adult("Nana")]),
    family(["Tía"]),
    clan("five", 5),
  ]
  plan = arrange(Request { households, tables: head_and_lily(5, 4) })
  expect is_at("Head", ["Sofía", "Leo", "Nana", "Tía"], plan)
}

test "the family fits at Head with one of a child's adults, though the others want those seats" {
  leo = Guest { ..child("Leo", ["a3", "a1", "a2"]), honor: :family }
  var minders = clan("a", 4)
  for at in 2..4 { minders.guests[at].needs.push("wheelchair") }

  households = [family(["Sofía"]), home([adult("Ana")]), minders, home([leo])]
  var request = Request { households, tables: head_and_lily(3, 2) }
  request.tables[0].access.push("wheelchair")

  plan = arrange(request)
  expect plan.seats.size == 5
  expect is_at("Head", ["Sofía", "Leo"], plan)
}

test "if the family's households can't all sit at the head table, no other is split for them" {
  var request = Request {
    households: [family(["Sofía", "Mamá"]), family(["Tía", "Tío"]), clan("five", 5)],
    tables: head_and_lily(5, 4),
  }

  request.tables.push(Table { id: "Rose", capacity: 2, position: spot(40) })
  match each(0..3) {
    0 => request.households.push(family(["Abuela", "Abuelo"]))
    1 => request.keep_apart.push(pair("Mamá", "Tío"))
    else => {
      request.households[1].guests[0].needs.push("wheelchair")
      request.tables[1].access.push("wheelchair")
    }
  }

  plan = arrange(request)
  expect plan.unplaced == [] and plan.split_households == []
}

test "a larger household of the family gets the head table, unless Sofía is pinned to it" {
  var request = Request {
    households: [ruiz(["Sofía", "Mamá"]), family(["Tía", "Tío", "Nico"])],
    tables: head_and_lily(3, 3),
  }

  expect arrange(request).seats
    == seats_at("Lily", ["Sofía", "Mamá"]) + seats_at("Head", ["Tía", "Tío", "Nico"])

  request.pins = pins_to("Head", ["Sofía"])
  expect arrange(request).seats
    == seats_at("Head", ["Sofía", "Mamá"]) + seats_at("Lily", ["Tía", "Tío", "Nico"])
}

test "the family moves to the next table to keep a late household whole only if the two tie" {
  four: List<Text> = ["Ana", "Beto", "Cruz", "Dani"]
  request = Request {
    households: [ruiz(["Sofía", "Mamá"]), adults(four)],
    tables: head_and_lily(4, 2),
    earlier: Earlier { seats: seats_at("Head", ["Sofía", "Mamá"]) },
  }

  tied = arrange(Request { ..request, place_of_honor: spot(10) })
  expect tied.seats == seats_at("Lily", ["Sofía", "Mamá"]) + seats_at("Head", four)

  plan = arrange(Request { ..request, place_of_honor: spot(9) })
  expect plan.moves == [] and plan.unplaced == [] and plan.split_households == ["Ana"]
}

test "in a tie, any of the nearest tables will do as the head table" {
  households = [family(["Sofía", "Mamá", "Papá"]), clan("five", 5)]
  var request = Request { households, tables: head_and_lily(6, 4), place_of_honor: spot(10) }
  expect arrange(request).split_households == []

  // One that's too small for the family doesn't count.
  request.tables[1].capacity = 2
  request.tables.push(Table { id: "Rose", capacity: 3, position: spot(40) })
  expect is_at("Head", ["Sofía", "Mamá", "Papá"], arrange(request))
}

test "a family who replies late gets free seats at the head table before another household" {
  request = Request {
    households: [family(["Sofía", "Mamá", "Papá"]), clan("five", 5), clan("a", 1)],
    tables: head_and_lily(6, 5),
    earlier: Earlier { seats: seats_at("Lily", ["a0"]) },
  }

  plan = arrange(request)
  expect is_at("Head", ["Sofía", "Mamá", "Papá"], plan)
  expect plan.unplaced == [] and plan.split_households == []
  expect plan.moves == [Move { guest: "a0", from: "Lily", to: "Head" }]
}

test "one of the family who is pinned away doesn't draw the others after him" {
  var request = Request {
    households: [ruiz(["Sofía", "Mamá", "Nico"])],
    tables: head_and_lily(4, 4),
    pins: pins_to("Lily", ["Nico"]),
  }

  plan = arrange(request)
  expect plan.seats == seats_at("Head", ["Sofía", "Mamá"]) + seats_at("Lily", ["Nico"])
  expect plan.split_households == ["Ruiz"]

  request.earlier.seats = seats_at("Head", ["Sofía", "Mamá", "Nico"])
  repaired = arrange(request)
  expect repaired.seats == plan.seats and repaired.split_households == ["Ruiz"]
  expect repaired.moves == [Move { guest: "Nico", from: "Head", to: "Lily" }]
}

fn nico_is_in_the_court() -> Request {
  Request {
    households: [ruiz(["Sofía", "Mamá", "Nico"])] + singles(["Ana", "Beto", "Cruz"]),
    tables: head_and_lily(4, 4),
    groups: [group("Court", ["Nico", "Ana", "Beto", "Cruz"])],
  }
}

test "one of the family who sits with the court doesn't draw the others from the head table" {
  plan = arrange(nico_is_in_the_court())
  expect plan.seats
    == seats_at("Head", ["Sofía", "Mamá"]) + seats_at("Lily", ["Nico", "Ana", "Beto", "Cruz"])
  expect plan.split_households == [] and plan.split_groups == []
}

test "a group has no claim on the head table, even with family in it" {
  var request = Request { ..nico_is_in_the_court(), tables: head_and_lily(7, 4) }
  request.households.push(clan("five", 5))
  plan = arrange(request)
  expect is_at("Head", ["Sofía", "Mamá"], plan) and is_at("Lily", ["Nico"], plan)
  expect plan.split_households == [] and plan.split_groups == []
}

test "one of the family who had the head table doesn't leave it to keep a group whole" {
  var request = nico_is_in_the_court()
  request.earlier.seats = seats_at("Head", ["Sofía", "Mamá", "Nico"])
  plan = arrange(request)
  expect plan.moves == [] and plan.split_groups == ["Court"]
}

test "the family fits at the head table without those who are in a group or pinned away" {
  plan = arrange(Request {
    households: [ruiz(["Sofía", "Mamá", "Nico", "Papá"])] + singles(["Ana"]),
    tables: head_and_lily(2, 5),
    groups: [group("Court", ["Nico", "Ana"])],
    pins: pins_to("Lily", ["Papá"]),
  })

  expect is_at("Head", ["Sofía", "Mamá"], plan)
}

test "a household whose only family is pinned away follows them" {
  plan = arrange(Request {
    households: [home([Guest { id: "Tía", honor: :family }, adult("Bob")])],
    tables: head_and_lily(2, 2),
    pins: pins_to("Lily", ["Tía"]),
  })

  expect plan.seats == seats_at("Lily", ["Tía", "Bob"])
}

test "a pin draws nobody away while another of the family's households leaves to stay whole" {
  plan = arrange(Request {
    households: [ruiz(["Sofía", "Mamá", "Nico"]), family(["Tía", "Tío", "Prima"])],
    tables: head_lily_and_rose(4, 3, 3),
    pins: pins_to("Lily", ["Nico"]),
    earlier: Earlier { seats: seats_at("Head", ["Sofía", "Mamá", "Nico", "Tía"]) },
  })

  expect is_at("Head", ["Sofía", "Mamá"], plan) and is_at("Rose", ["Tía", "Tío", "Prima"], plan)
}

test "in a tie, a pin to one head table doesn't cost the rest of the family the other" {
  plan = arrange(Request {
    households: [ruiz(["Sofía", "Mamá", "Papá", "Nico"]), clan("five", 5)],
    tables: head_lily_and_rose(5, each(1, 2), 4),
    place_of_honor: spot(10),
    pins: pins_to("Lily", ["Nico"]),
  })

  expect plan.unplaced == []
  expect not ["Sofía", "Mamá", "Papá"].any(id => is_at("Rose", [id], plan))
}
