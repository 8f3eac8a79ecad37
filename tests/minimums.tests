import /plan { Unplaced }
import /request { Household, Request, Table }
import /tableplan { arrange }
import ./samples { adult, child, head_and_lily, home, pins_to, ruiz, seats_at, single, singles }

fn with_minimums(take tables: List<Table>, minimums: List<Int>) -> List<Table> {
  for at, minimum in minimums { tables[at].minimum = minimum }
  tables
}

fn adults(ids: List<Text>) -> Household { home(ids.map(id => adult(id))) }

test "a reserved table is thin like any other, and young children count" {
  var request = Request {
    households: [
      ruiz(["Sofía", "Mamá"]),
      single("Cruz"),
      home([adult("Rosa"), child("Leo", ["Rosa"])]),
    ],
    tables: with_minimums(head_and_lily(6, 2), [3, 2]),
    pins: pins_to("Head", ["Sofía", "Mamá"]),
  }

  request.tables[0].is_reserved = true
  plan = arrange(request)
  expect plan.seats == seats_at("Head", ["Sofía", "Mamá"]) + seats_at("Lily", ["Rosa", "Leo"])
  expect plan.unplaced == [Unplaced { guest: "Cruz", reason: :reserved }]
  expect plan.thin_tables == ["Head"]
}

test "thin tables are listed in the request's order" {
  plan = arrange(Request {
    households: singles(["Ana", "Beto"]),
    tables: with_minimums(head_and_lily(2, 2), [2, 2]).reversed(),
    pins: pins_to("Head", ["Ana"]) + pins_to("Lily", ["Beto"]),
  })

  expect plan.thin_tables == ["Lily", "Head"]
}

test "a household isn't split to avoid one thin table" {
  plan = arrange(Request {
    households: [adults(["Ana", "Beto", "Cruz", "Dani"]), single("Luis")],
    tables: with_minimums(head_and_lily(4, 4), [2, 2]),
  })

  expect plan.unplaced == [] and plan.split_households == []
  expect plan.thin_tables == [plan.seats[4].table_id]
}
