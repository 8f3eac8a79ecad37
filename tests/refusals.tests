import random
import /request { Earlier, Fault, Group, Guest, Household, Limit, Problem, Request, Table }
import /tableplan { arrange }
import ./model { expect_rules }
import ./random_events { random_event }
import ./samples { adult, cancel, child, group, home, pair, pins_to, row, seats_at, single }

fn valid() -> Request {
  Request {
    households: [home([adult("ana"), child("leo", ["ana"])]), single("raul")],
    tables: row([4]),
  }
}

fn with_guest(guest: Guest) -> Request {
  var request = valid()
  request.households[1].guests.push(guest)
  request
}

fn expect_refusal(request: Request, fault: Fault, id: Str) {
  expect arrange(request) fails Problem { .. }
  _ = arrange(request) catch problem { expect problem == Problem { fault, id } }
}

test "a request with nothing wrong is accepted" {
  _ = arrange(valid())
  _ = arrange(Request { households: [], tables: [] })
}

test "ids have to be distinct and not empty" {
  expect_refusal(with_guest(adult("ana")), :duplicate_guest, "ana")
  expect_refusal(with_guest(adult("")), :empty_id, "")
  expect_refusal(Request { ..valid(), tables: row([4]) + row([2]) }, :duplicate_table, "t0")

  twins = Household { id: "ruiz", guests: [] }
  expect_refusal(Request { ..valid(), households: [twins, twins] }, :duplicate_household, "ruiz")
}

test "a pair to keep apart names two different guests" {
  expect_refusal(Request { ..valid(), keep_apart: [pair("ana", "Raul")] }, :unknown_guest, "Raul")
  expect_refusal(Request { ..valid(), keep_apart: [pair("ana", "ana")] }, :paired_with_self, "ana")
}

test "a wish names known guests" {
  expect_refusal(
    Request { ..valid(), wishes: [:together(pair("Ana", "raul"))] },
    :unknown_guest,
    "Ana",
  )
  expect_refusal(
    Request { ..valid(), wishes: [:together(pair("ana", "ana"))] },
    :paired_with_self,
    "ana",
  )

  limit = Limit { guest: "nobody", distance: 10 }
  expect_refusal(Request { ..valid(), wishes: [:near_family(limit)] }, :unknown_guest, "nobody")
}

test "the earlier plan lists a guest only once" {
  earlier = Earlier { seats: seats_at("t0", ["ana"]), unplaced: ["ana"] }
  expect_refusal(Request { ..valid(), earlier }, :listed_twice, "ana")
}

test "the earlier plan may name guests and tables that are gone, but no guest without an id" {
  _ = arrange(Request { ..valid(), earlier: Earlier { seats: seats_at("patio", ["luz", "ana"]) } })
  expect_refusal(Request { ..valid(), earlier: Earlier { unplaced: [""] } }, :empty_id, "")
}

// The claims say nothing of a call that panics.
test "a sound request gets a plan in any hall at all" (seed: u32, hall: Request) {
  var rng = random.new(seed)
  var request = random_event(edit rng, rng.below(8), 0)
  (request.place_of_honor, request.speakers) = (hall.place_of_honor, hall.speakers)
  for number, place in hall.tables {
    minimum = place.minimum.floor_mod(place.capacity + 1)
    request.tables.push(Table { ..place, id: "t{number}", minimum })
  }

  expect_rules(request, arrange(request))
}

test "only young children name adults, and those are known adults" {
  expect_refusal(with_guest(child("mia", ["nobody"])), :unknown_guest, "nobody")
  expect_refusal(with_guest(child("mia", ["leo"])), :adult_is_child, "leo")
  expect_refusal(with_guest(child("mia", ["mia"])), :adult_is_child, "mia")
  expect_refusal(with_guest(Guest { id: "mia", adults: ["ana"] }), :not_a_child, "mia")
}

test "groups have distinct ids, and list known guests once" {
  refuse_groups([group("", [])], :empty_group_id, "")
  refuse_groups([group("Court", []), group("Court", [])], :duplicate_group, "Court")
  refuse_groups([group("Court", ["ana", "Raul"])], :unknown_guest, "Raul")
  refuse_groups([group("Court", [""])], :unknown_guest, "")
  refuse_groups([group("Court", ["ana", "raul", "ana"])], :grouped_twice, "ana")
  refuse_groups([group("Court", ["raul"]), group("Cousins", ["raul"])], :grouped_twice, "raul")
}

fn refuse_groups(groups: List<Group>, fault: Fault, id: Str) {
  expect_refusal(Request { ..valid(), groups }, fault, id)
}

test "a group may be empty, or share its id with a household, a guest or a table" {
  groups = [group("ana", []), group("leo", []), group("t0", [])]
  expect arrange(Request { ..valid(), groups }) == arrange(valid())
}

test "a pin names a known guest and table, and nobody has two, even if they've cancelled" {
  var request = Request { ..valid(), tables: row([4, 4]) }
  if each(false, true) { cancel(edit request, "raul") }

  twice = pins_to("t0", ["raul"]) + pins_to(each("t0", "t1"), ["raul"])
  expect_refusal(Request { ..request, pins: twice }, :pinned_twice, "raul")
  expect_refusal(Request { ..request, pins: pins_to("t0", ["Raul"]) }, :unknown_guest, "Raul")
  expect_refusal(Request { ..request, pins: pins_to("Tulip", ["raul"]) }, :unknown_table, "Tulip")
}

test "a minimum is from zero to the table's capacity" {
  var request = Request { ..valid(), tables: row([4]) + [Table { id: "Lily", capacity: 4 }] }
  request.tables[1].minimum = each(5, -1, Int.max_value(), Int.min_value())
  expect_refusal(request, :bad_minimum, "Lily")

  request.tables[1].minimum = 4
  _ = arrange(request)
}

test "a problem's message names the id" {
  expect "{Problem { fault: :unknown_guest, id: "Raul" }}" == `no guest has this id: "Raul"`
}
