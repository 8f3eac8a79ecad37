// The family comes first for a seat.

import /plan { Move, Unplaced }
import /request { Earlier, Guest, Household, Request }
import /tableplan { arrange }
import ./samples { adult, as_earlier, cancel, family, head_and_lily, home, pair, seats_at, single }

fn only_head(capacity: Size, households: List<Household>) -> Request {
  Request { households, tables: [head_and_lily(capacity, 0)[0]] }
}

test "one of the family isn't left out so that two other guests can be seated" {
  var request = only_head(4, [family(["Sofía", "Mamá"]), single("Ana"), single("Beto")])
  if each(true, false) { request.households.reverse() }
  is_repair = each(false, true)
  if is_repair { request.earlier = as_earlier(arrange(request)) }
  request.keep_apart = [pair("Mamá", "Ana"), pair("Mamá", "Beto")]

  plan = arrange(request)
  left_out = plan.unplaced.map(each => each.guest)
  expect plan.seats == seats_at("Head", ["Sofía", "Mamá"])
  expect plan.unplaced == left_out.map(guest => Unplaced { guest, reason: :kept_apart })
  expect plan.moves
    == if is_repair {
      left_out.map(guest => Move { guest, from: "Head", to: none })
    } else {
      []
    }
}

test "a late reply from one of the family costs nobody their seat" {
  var request = only_head(2, [family(["Sofía", "Papá"]), single("Ana")])
  request.earlier = Earlier { seats: seats_at("Head", ["Sofía", "Ana"]) }
  plan = arrange(request)
  expect plan.moves == []
  expect plan.unplaced == [Unplaced { guest: "Papá", reason: :no_room }]
}

test "a stranded child of the family takes another's seat only if earlier seats are impossible" {
  leo = Guest { id: "Leo", honor: :family, is_young_child: true, adults: ["Mom", "Dad"] }
  var request = Request {
    households: [
      home([adult("Mom"), adult("Dad"), leo]),
      single("Beto"),
      single("Cruz"),
      single("Luis"),
    ],
    tables: head_and_lily(1, 2),
    earlier: Earlier {
      seats: seats_at("Head", ["Mom", "Leo", "Beto"]) + seats_at("Lily", ["Dad", "Cruz"]),
    },
  }

  cancel(edit request, "Mom")
  expect arrange(request).moves == [Move { guest: "Leo", from: "Head", to: none }]

  request.tables[0].capacity = 0
  expect arrange(request).seats == seats_at("Lily", ["Dad", "Leo"])
}
