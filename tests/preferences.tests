import /request { Guest, Honor, Household, Request }
import /tableplan { arrange }
import ./model { expect_rules }
import ./samples { adult, child, clan, home, row, single, spot, table_of }

fn honored(honor: Honor) -> Household { home([Guest { id: honor.name, honor }]) }

fn speaking(id: Str, languages: List<Text>) -> Household { home([Guest { id, languages }]) }

test "the more honored a guest is, the nearer they sit" {
  plan = arrange(Request {
    households: Honor.all.map(honor => honored(honor)),
    tables: row([1, 1, 1, 1, 1]),
  })

  expect plan.seats.map(seat => seat.table_id) == ["t4", "t3", "t2", "t1", "t0"]
}

test "nearness is measured from the place of honor" {
  households = [single("luz"), honored(:family)]
  plan = arrange(Request { households, tables: row([1, 1, 1]), place_of_honor: spot(31, 4) })
  expect table_of(plan, "family") == "t2"
}

test "a godparent's household comes forward with them" {
  households = [clan("a", 3), home([adult("luz"), Guest { id: "padrino", honor: :godparent }])]
  plan = arrange(Request { households, tables: row([3, 3]) })
  expect table_of(plan, "luz") == "t0"
}

test "when seats are short, the honored get them" {
  households = [single("luz"), honored(:godparent), single("raul")]
  expect arrange(Request { households, tables: row([1]) }).seats[0].guest == "godparent"
}

test "young children are kept furthest from the speakers" {
  households = [home([adult("ana"), child("leo", ["ana"])]), clan("a", 2)]
  var request = Request { households, tables: row([2, 2]), place_of_honor: spot(15) }
  request.speakers = [spot(0), spot(90)]
  expect table_of(arrange(request), "leo") == "t1"

  request.speakers = [spot(-90), spot(25)]
  expect table_of(arrange(request), "leo") == "t0"
}

test "guests sit with those who share a language, however it's capitalized" {
  households = [
    speaking("ana", ["Español"]),
    speaking("bob", ["English"]),
    speaking("luz", ["ASL", "ESPAÑOL"]),
    speaking("sue", ["english "]),
  ]

  plan = arrange(Request { households, tables: row([2, 2]) })
  expect table_of(plan, "ana") == table_of(plan, "luz")
}

test "the smallest preference decides, when nothing else tells two seatings apart" {
  // Everyone speaks English but for two, who only gain by sharing a table.
  size = each(3..7)
  (first, second) = (each(0..size), each(0..size))
  if first >= second { return }

  households = List.filled_by(size, at => {
    speaking("g{at}", if at == first or at == second { ["Español"] } else { ["English"] })
  })

  plan = arrange(Request { households, tables: row([2, size - 2]) })
  expect table_of(plan, "g{first}") == table_of(plan, "g{second}")
}

test "positions and capacities may be as large as their types allow" {
  (low, high) = (-2_147_483_648, 2_147_483_647)
  var request = Request { households: [clan("a", 3)], tables: row([1 << 56, 1 << 56]) }
  request.place_of_honor = spot(low, low)
  request.speakers = [spot(high, high)]
  request.tables[0].position = spot(high, high)

  plan = arrange(request)
  expect_rules(request, plan)
  expect table_of(plan, "a0") == "t1"
}
