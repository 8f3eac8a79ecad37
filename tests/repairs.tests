import random
import /plan { Move, Unplaced }
import /request { Earlier, Guest, Honor, Household, Request, Wish }
import /tableplan { arrange }
import ./model { coming, expect_rules }
import ./random_events { random_event, with_choices }
import ./samples {
  adult, as_earlier, cancel, child, clan, home, pair, pins_to, row, seats_at, single, table_of,
}

test "a repair keeps the rules and reports its moves, whatever has changed" (seed: u32) {
  // The two events have the same ids, and little else in common.
  var rng = random.new(seed)
  before = arrange(random_event(edit rng, rng.below(12), rng.below(5)))
  request = Request {
    ..random_event(edit rng, rng.below(12), rng.below(5)),
    earlier: as_earlier(before),
  }

  after = arrange(request)
  expect_rules(request, after)

  changed = before.seats.filter(seat => {
    coming(request).any(guest => guest.id == seat.guest) and not after.seats.has(seat)
  })

  expect after.moves == changed.map(seat => Move {
    guest: seat.guest,
    from: seat.table_id,
    to: table_of(after, seat.guest),
  })
}

test "late replies never cost anyone their seat" (seed: u32) {
  var rng = random.new(seed)
  var request = random_event(edit rng, 14, 3), early = copy request
  for _ in 0..4 { cancel(edit early, "g{rng.below(14)}") }

  request.earlier = as_earlier(arrange(early))
  expect arrange(request).moves.all(move => move.to is not none)
}

test "nobody moves for new groups, lifted pins or reservations, or pins on waiting guests" (
  seed: u32,
) {
  var rng = random.new(seed)
  plain = random_event(edit rng, 12, 3)
  var request = with_choices(plain, edit rng)
  request.earlier = as_earlier(arrange(request))

  request.groups = with_choices(plain, edit rng).groups
  for edit place in request.tables { place.is_reserved = place.is_reserved and rng.chance(0.5) }
  reserved = request.tables.filter(place => place.is_reserved).map(place => place.id)
  request.pins.retain(pin => reserved.has(pin.table_id) or rng.chance(0.5))
  for id in request.earlier.unplaced {
    request.pins.retain(pin => pin.guest != id)
    request.pins += pins_to("t{rng.below(3)}", [id])
  }

  plan = arrange(request)
  expect_rules(request, plan)
  expect plan.moves == []
}

test "a late reply that fits moves nobody, however much better the plan could be" {
  households = [clan("a", 2), home([Guest { id: "padrino", honor: :godparent }]), single("luz")]
  earlier = Earlier {
    seats: seats_at("t0", ["a0"]) + seats_at("t1", ["a1"]) + seats_at("t2", ["padrino"]),
  }

  plan = arrange(Request { households, tables: row([4, 4, 4]), earlier })
  expect plan.moves == [] and plan.unplaced == []
  expect plan.split_households == ["a"]
}

// One more of household a has replied, and its table is full, with all of household b.
fn late_housemate(a_size: Size, b_size: Size) -> Request {
  (a, b) = (clan("a", a_size), clan("b", b_size))
  earlier = Earlier { seats: seats_at("t0", (a.guests + b.guests).map(guest => guest.id)) }
  Request { households: [clan("a", a_size + 1), b], tables: row([a_size + b_size, 10]), earlier }
}

test "up to three guests are moved to keep a late reply with their household" {
  size = each(1, 2, 3)
  plan = arrange(late_housemate(5, size))
  expect plan.split_households == []
  expect plan.moves == List.filled_by(size, at => Move { guest: "b{at}", from: "t0", to: "t1" })
}

test "a late reply sits apart from their household if it would take four moves to avoid that" {
  plan = arrange(late_housemate(5, 4))
  expect plan.moves == []
  expect table_of(plan, "a5") == "t1"
}

test "someone makes way for a late reply who can only use one table" {
  households = [single("ana"), clan("a", 2), home([Guest { id: "abuela", needs: ["ramp"] }])]
  earlier = Earlier { seats: seats_at("t0", ["ana", "a0", "a1"]) }
  var request = Request { households, tables: row([3, 3]), earlier }
  request.tables[0].access.push("ramp")
  expect arrange(request).moves == [Move { guest: "ana", from: "t0", to: "t1" }]
}

test "two who have fallen out are parted with one move" {
  earlier = Earlier { seats: seats_at("t0", ["ana", "a0", "a1"]) }
  request = Request {
    households: [single("ana"), clan("a", 2)],
    tables: row([3, 3]),
    earlier,
    keep_apart: [pair("a1", "ana")],
  }

  expect arrange(request).moves == [Move { guest: "ana", from: "t0", to: "t1" }]
}

test "the guests of a table that's gone get seats before a late reply does" {
  households = [home([Guest { id: "padrino", honor: :godparent }]), single("ana"), single("luz")]
  earlier = Earlier { seats: seats_at("t0", ["ana"]) + seats_at("patio", ["luz"]) }
  plan = arrange(Request { households, tables: row([2]), earlier })
  expect plan.moves == [Move { guest: "luz", from: "patio", to: "t0" }]
}

test "a child follows a late reply who takes over from an adult who cancelled" {
  households = [home([adult("ana"), child("leo", ["ana", "tia"])]), single("tia")]
  earlier = Earlier { seats: seats_at("t1", ["ana", "leo"]) }
  var request = Request { households, tables: row([2, 2]), earlier }
  cancel(edit request, "ana")
  expect arrange(request).seats == seats_at("t1", ["leo", "tia"])
}

test "a child whose adult has cancelled gets a seat before a late reply does" {
  dama = home([Guest { id: "dama", honor: :court }])
  households = [home([adult("ana"), child("leo", ["ana", "tia"])]), single("tia"), dama]
  earlier = Earlier { seats: seats_at("t0", ["ana", "leo"]) }
  var request = Request { households, tables: row([2]), earlier }
  cancel(edit request, "ana")
  expect arrange(request).seats == seats_at("t0", ["leo", "tia"])
}

test "an earlier split is left alone, even if another of the household is unplaced" {
  family = home([adult("ana"), adult("dani"), Guest { id: "abuela", needs: ["ramp"] }])
  earlier = Earlier {
    seats: seats_at("t0", ["ana"]) + seats_at("t1", ["dani"]),
    unplaced: ["abuela"],
  }

  plan = arrange(Request { households: [family, single("luz")], tables: row([4, 4]), earlier })
  expect plan.moves == []
}

test "an earlier split is left alone, even if one of its tables is gone" {
  earlier = Earlier { seats: seats_at("t0", ["a0"]) + seats_at("patio", ["a1"]) }
  plan = arrange(Request { households: [clan("a", 2)], tables: row([1, 4]), earlier })
  expect plan.moves == [Move { guest: "a1", from: "patio", to: "t1" }]
}

test "a guest who has to move anyway rejoins their household, even against a wish" {
  earlier = Earlier {
    seats: seats_at("t0", ["luz"]) + seats_at("t1", ["a0"]) + seats_at("patio", ["a1"]),
  }

  request = Request {
    households: [clan("a", 2), single("luz")],
    tables: row([2, 2]),
    wishes: List.filled(10, Wish.together(pair("a1", "luz"))),
    earlier,
  }

  expect arrange(request).moves == [Move { guest: "a1", from: "patio", to: "t1" }]
}

// Beto's seat is free, Wanda was waiting for one, and Luis has replied late.
fn last_seat(honor_of_luis: Honor) -> Request {
  guests: List<Guest> = [
    Guest { id: "Ana", languages: ["Spanish"] },
    Guest { id: "Beto", has_cancelled: true },
    Guest { id: "Luis", languages: ["Spanish"], honor: honor_of_luis },
    Guest { id: "Wanda", languages: ["English"] },
  ]

  earlier = Earlier { seats: seats_at("t0", ["Ana", "Beto"]), unplaced: ["Wanda"] }
  Request { households: guests.map(guest => home([guest])), tables: row([2]), earlier }
}

test "a guest who was waiting gets the last seat before a late reply, in any order of the list" {
  var request = last_seat(:guest)
  for at in 1..4 { request.households.swap(at, each(0..=at)) }

  plan = arrange(request)
  expect plan.unplaced == [Unplaced { guest: "Luis", reason: :no_room }]
  expect plan.moves == []
}

test "no number of wishes gets a late reply the last seat before a guest who was waiting" {
  request = Request {
    ..last_seat(:guest),
    wishes: List.filled(1_000, Wish.together(pair("Ana", "Luis"))),
  }

  expect arrange(request).unplaced == [Unplaced { guest: "Luis", reason: :no_room }]
}

test "a late reply who is more honored gets the last seat before a guest who was waiting" {
  expect arrange(last_seat(:godparent)).unplaced == [Unplaced { guest: "Wanda", reason: :no_room }]
}
