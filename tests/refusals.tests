import /request { Earlier, Fault, Guest, Household, Limit, Problem, Request }
import /tableplan { arrange }
import ./samples { adult, child, home, pair, row, seats_at, single }

fn valid() -> Request {
  Request {
    households: [home([adult("ana"), child("leo", ["ana"])]), single("raul")],
    tables: row([4]),
  }
}

fn with_guest(guest: Guest) -> Request {
  var request = valid()
  request.households[1].guests.push(guest)
  request
}

fn expect_refusal(request: Request, fault: Fault, id: Str) {
  expect arrange(request) fails Problem { .. }
  _ = arrange(request) catch problem { expect problem == Problem { fault, id } }
}

test "a request with nothing wrong is accepted" {
  _ = arrange(valid())
  _ = arrange(Request { households: [], tables: [] })
}

test "ids have to be distinct and not empty" {
  expect_refusal(with_guest(adult("ana")), :duplicate_guest, "ana")
  expect_refusal(with_guest(adult("")), :empty_id, "")
  expect_refusal(Request { ..valid(), tables: row([4]) + row([2]) }, :duplicate_table, "t0")

  twins = Household { id: "ruiz", guests: [] }
  expect_refusal(Request { ..valid(), households: [twins, twins] }, :duplicate_household, "ruiz")
}

test "a pair to keep apart names two different guests" {
  expect_refusal(Request { ..valid(), keep_apart: [pair("ana", "Raul")] }, :unknown_guest, "Raul")
  expect_refusal(Request { ..valid(), keep_apart: [pair("ana", "ana")] }, :paired_with_self, "ana")
}

test "a wish names known guests" {
  expect_refusal(
    Request { ..valid(), wishes: [:together(pair("Ana", "raul"))] },
    :unknown_guest,
    "Ana",
  )
  expect_refusal(
    Request { ..valid(), wishes: [:together(pair("ana", "ana"))] },
    :paired_with_self,
    "ana",
  )

  limit = Limit { guest: "nobody", distance: 10 }
  expect_refusal(Request { ..valid(), wishes: [:near_family(limit)] }, :unknown_guest, "nobody")
}

test "the earlier plan lists a guest only once" {
  earlier = Earlier { seats: seats_at("t0", ["ana"]), unplaced: ["ana"] }
  expect_refusal(Request { ..valid(), earlier }, :listed_twice, "ana")
}

test "only young children name adults, and those are known adults" {
  expect_refusal(with_guest(child("mia", ["nobody"])), :unknown_guest, "nobody")
  expect_refusal(with_guest(child("mia", ["leo"])), :adult_is_child, "leo")
  expect_refusal(with_guest(child("mia", ["mia"])), :adult_is_child, "mia")
  expect_refusal(with_guest(Guest { id: "mia", adults: ["ana"] }), :not_a_child, "mia")
}

test "a problem's message names the id" {
  expect "{Problem { fault: :unknown_guest, id: "Raul" }}" == `no guest has this id: "Raul"`
}
