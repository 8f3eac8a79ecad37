import /plan { Plan }
import /request { Earlier, Guest, Household, Request }
import /tableplan { arrange }
import ./samples { clan, family, head_and_lily, home, seats_at }

fn is_at(table_id: Str, guests: List<Text>, plan: Plan) -> Bool {
  seats_at(table_id, guests).all(seat => plan.seats.has(seat))
}

fn in_wheelchair(id: Str) -> Household { home([Guest { id, needs: ["wheelchair"] }]) }

test "the family has the head table, even if another household is then split" {
  households = [family(["Sofía", "Mamá", "Papá"]), clan("five", 5)]
  plan = arrange(Request { households, tables: head_and_lily(6, 4) })
  expect plan.unplaced == []
  expect is_at("Head", ["Sofía", "Mamá", "Papá"], plan)
  expect plan.split_households == ["five"]
}

test "a late household doesn't move the family off the head table" {
  households = [family(["Sofía", "Mamá"]), clan("five", 5)]
  earlier = Earlier { seats: seats_at("Head", ["Sofía", "Mamá"]) }
  plan = arrange(Request { households, tables: head_and_lily(6, 4), earlier })
  expect plan.unplaced == [] and plan.moves == []
  expect plan.split_households == ["five"]
}

test "the family gives up the head table to guests who could have no other seat" {
  households = [family(["Sofía", "Mamá", "Papá"]), in_wheelchair("Ana"), in_wheelchair("Beto")]
  var request = Request { households, tables: head_and_lily(4, 4) }
  request.tables[0].access.push("wheelchair")
  expect arrange(request).seats
    == seats_at("Lily", ["Sofía", "Mamá", "Papá"]) + seats_at("Head", ["Ana", "Beto"])
}
