// Two of the family's households share the head table, and no longer both fit there.

import /plan { Move }
import /request { Earlier, Guest, Household, Request }
import /tableplan { arrange }
import ./samples {
  adult, adults, child, clan, family, head_and_lily, head_lily_and_rose, is_at, ruiz, seats_at,
}

// Only the first is family.
fn led_by_family(ids: List<Text>) -> Household {
  var household = adults(ids)
  household.guests[0].honor = :family
  household
}

// The earlier plan has them at Head, which they fill.
fn sharing_head(households: List<Household>) -> Request {
  ids = households.flat_map(household => household.guests.map(guest => guest.id))
  earlier = Earlier { seats: seats_at("Head", ids) }
  Request { households, tables: head_and_lily(ids.size, 6), earlier }
}

fn dani_joins(ids: List<Text>) -> Request {
  var request = sharing_head([ruiz(["Sofía", "Mamá"]), led_by_family(ids)])
  request.households[1].guests.push(adult("Dani"))
  request
}

fn to_lily(ids: List<Text>) -> List<Move> {
  ids.map(guest => Move { guest, from: "Head", to: "Lily" })
}

test "a household that outgrows Head is split, if leaving would take four moves" {
  plan = arrange(dani_joins(["Tía", "Ana", "Beto", "Cruz"]))
  expect plan.moves == [] and is_at("Lily", ["Dani"], plan)
  expect plan.split_households == ["Tía"]
}

test "a household that outgrows Head leaves in three moves, though the other has one unplaced" {
  var request = dani_joins(["Tía", "Ana", "Beto"])
  if each(false, true) {
    request.households[0].guests.push(Guest { id: "Abuela", needs: ["ramp"] })
    request.earlier.unplaced.push("Abuela")
  }

  plan = arrange(request)
  expect plan.moves == to_lily(["Tía", "Ana", "Beto"]) and is_at("Lily", ["Dani"], plan)
}

test "a late child doesn't take the seat of anyone in a household that's whole at Head" {
  own = each(ruiz(["Sofía"]), ruiz(["Sofía", "Mamá"]), led_by_family(["Sofía", "Abuela"]))
  var aunts = family(["Tía"])
  aunts.guests.push(Guest { ..child("Leo", ["Tía"]), honor: :family })
  var request = sharing_head([own, aunts])
  request.households[1].guests.push(child("Nico", ["Tía"]))

  plan = arrange(request)
  expect plan.moves == to_lily(["Tía", "Leo"]) and is_at("Lily", ["Nico"], plan)
}

test "if two households outgrow Head, one stays, though a late one would be whole if both left" {
  var request = sharing_head([ruiz(["Sofía", "Mamá"]), family(["Tía", "Tío"])])
  request.households = [
    ruiz(["Sofía", "Mamá", "Papá"]),
    family(["Tía", "Tío", "Nico"]),
    clan("four", 4),
  ]
  request.tables = head_lily_and_rose(4, 3, 3)

  plan = arrange(request)
  expect plan.moves.size == 2 and plan.split_households == ["four"]
}

test "if Head loses a seat, the family doesn't leave so that a guest with no honor can stay" {
  var request = sharing_head([ruiz(["Sofía", "Mamá"]), led_by_family(["Tía", "Ana", "Beto"])])
  request.tables[0].capacity -= 1
  expect arrange(request).moves == to_lily(["Tía", "Ana", "Beto"])
}

test "if Head loses a seat, a large household's one member who isn't family leaves alone" {
  var aunts = family(["Tía", "Tío", "Nico", "Prima"])
  aunts.guests.push(adult("Ana"))
  var request = sharing_head([ruiz(["Sofía", "Mamá"]), aunts])
  request.tables[0].capacity = 6

  plan = arrange(request)
  expect plan.moves == to_lily(["Ana"]) and plan.split_households == ["Tía"]
}

test "if Head loses a seat that the family had, the household that takes fewer moves leaves" {
  var request = sharing_head([ruiz(["Sofía", "Mamá", "Papá"]), family(["Tía", "Tío"])])
  request.tables[0].capacity -= 1
  expect arrange(request).moves == to_lily(["Tía", "Tío"])
}

test "no household leaves Head to spare one that's too large to leave, whatever takes the seat" {
  var request =
    sharing_head([ruiz(["Sofía", "Mamá"]), family(["Tía", "Tío", "Ana", "Beto", "Cruz"])])
  if each(true, false) {
    request.households[1].guests.push(child("Nico", ["Tía"]))
  } else {
    request.tables[0].capacity -= 1
  }

  plan = arrange(request)
  expect is_at("Head", ["Sofía", "Mamá"], plan)
  expect plan.moves.size == 1 and plan.split_households == ["Tía"]
}
