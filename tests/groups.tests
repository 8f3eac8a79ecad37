import /request { Earlier, Guest, Household, Request }
import /tableplan { arrange }
import ./samples {
  adult, as_earlier, cancel, child, clan, group, head_and_lily, head_lily_and_rose, row, seats_at,
  single, singles, table_of,
}

fn cousins(ana: Guest) -> Request {
  Request {
    households: [
      Household { id: "Garza", guests: [adult("Rosa"), adult("Raúl"), ana] },
      Household { id: "Miller", guests: [adult("Bob"), adult("Sue"), adult("Beto")] },
    ],
    tables: head_lily_and_rose(2, 2, 2),
    groups: [group("Cousins", ["Ana", "Beto"])],
  }
}

test "a group sits together, and that doesn't split its members' households" {
  plan = arrange(cousins(adult("Ana")))
  expect plan.unplaced == []
  expect table_of(plan, "Ana") == table_of(plan, "Beto")
  expect table_of(plan, "Rosa") == table_of(plan, "Raúl")
  expect table_of(plan, "Bob") == table_of(plan, "Sue")
  expect plan.split_households == [] and plan.split_groups == []
}

test "a young child sits with a named adult, even if that splits a group" {
  plan = arrange(cousins(child("Ana", ["Rosa"])))
  expect plan.unplaced == []
  expect table_of(plan, "Ana") == table_of(plan, "Rosa")
  expect table_of(plan, "Raúl") == table_of(plan, "Beto")
  expect plan.split_households == ["Garza"] and plan.split_groups == ["Cousins"]
}

test "split groups are listed in the request's order" {
  groups = [group("Z", ["a2", "a3"]), group("Empty", []), group("A", ["a0", "a1"])]
  plan = arrange(Request { households: [clan("a", 4)], tables: row([1, 1, 1, 1]), groups })
  expect plan.split_groups == ["Z", "A"] and plan.split_households == []
}

test "a guest who has cancelled may be in a group, to no effect" {
  var request = cousins(adult("Ana"))
  cancel(edit request, "Sue")
  plan = arrange(request)
  request.groups[0].guests.push("Sue")
  expect arrange(request) == plan
}

test "changing groups moves nobody, even when someone else replies late" {
  var request = cousins(adult("Ana"))
  request.earlier = as_earlier(arrange(request))
  request.tables = head_lily_and_rose(6, 6, 6)
  request.groups = [group("Friends", ["Rosa", "Sue"])]
  if each(false, true) { request.households.push(single("Luis")) }

  plan = arrange(request)
  expect plan.moves == [] and plan.unplaced == []
  expect plan.split_households == ["Garza", "Miller"] and plan.split_groups == ["Friends"]
}

test "a late reply may move a group, to keep it whole" {
  plan = arrange(Request {
    households: singles(["Ana", "Beto", "Luis"]),
    tables: head_and_lily(2, 3),
    groups: [group("Court", ["Ana", "Beto", "Luis"])],
    earlier: Earlier { seats: seats_at("Head", ["Ana", "Beto"]) },
  })

  expect plan.seats == seats_at("Lily", ["Ana", "Beto", "Luis"])
}
