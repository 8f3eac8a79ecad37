import random
import /request { Limit, Request, Wish }
import /tableplan { arrange }
import ./model { is_unmet }
import ./random_events { random_event }
import ./samples {
  cancel, clan, head_and_lily, pair, row, seats_at, single, singles, spot, table_of,
}

test "exactly the unmet wishes are reported" (seed: u32) {
  var rng = random.new(seed)
  request = random_event(edit rng, rng.below(12), rng.below(5))
  plan = arrange(request)
  for position, wish in request.wishes {
    expect plan.unmet_wishes.has(position) == is_unmet(request, plan.seats, wish)
  }
}

test "cousins who wish it sit together, with their households" {
  households = [clan("a", 2), clan("b", 2), clan("c", 2), clan("d", 2)]
  wishes: List<Wish> = [:together(pair("a1", "c0")), :together(pair("d1", "b1"))]
  plan = arrange(Request { households, tables: row([4, 4]), wishes })
  expect plan.unmet_wishes == []
  expect table_of(plan, "a0") == table_of(plan, "c1")
}

test "a wish never splits a household" {
  wishes: List<Wish> = [:together(pair("a0", "b0"))]
  plan = arrange(Request { households: [clan("a", 3), clan("b", 3)], tables: row([4, 4]), wishes })
  expect plan.split_households == []
  expect plan.unmet_wishes == [0]
}

test "a new wish moves nobody, and one for a guest who has cancelled isn't listed" {
  var request = Request {
    households: singles(["Ana", "Beto", "Cruz"]),
    tables: head_and_lily(2, 2),
    wishes: [:together(pair("Ana", "Beto")), :together(pair("Ana", "Cruz"))],
  }

  cancel(edit request, "Cruz")
  afresh = arrange(request)
  expect afresh.seats == seats_at("Head", ["Ana", "Beto"]) and afresh.unmet_wishes == []

  request.earlier.seats = seats_at("Head", ["Ana"]) + seats_at("Lily", ["Beto"])
  plan = arrange(request)
  expect plan.moves == [] and plan.unmet_wishes == [0]
}

test "being kept apart comes before a wish to sit together" {
  both = pair("ana", "raul")
  households = [single("ana"), single("raul")]
  plan = arrange(Request {
    households,
    tables: row([4, 4]),
    wishes: [:together(both)],
    keep_apart: [both],
  })

  expect plan.unmet_wishes == [0]
}

test "a table at exactly the distance that's wished for will do" {
  wishes: List<Wish> = [
    :near_family(Limit { guest: "ana", distance: 20 }),
    :away_from_speakers(Limit { guest: "ana", distance: 15 }),
    :near_family(Limit { guest: "ana", distance: 9 }),
  ]

  plan = arrange(Request {
    households: [single("ana")],
    tables: row([1, 1, 1]),
    speakers: [spot(5)],
    wishes,
  })

  expect table_of(plan, "ana") == "t1"
  expect plan.unmet_wishes == [2]
}

test "a table that's a hair too far or too near doesn't do, however small the hall's unit" {
  // The table is just over 200,000,000 from the family, and just under 200,000,001 from the
  // speaker.
  wishes: List<Wish> = [
    :near_family(Limit { guest: "ana", distance: 200_000_000 }),
    :away_from_speakers(Limit { guest: "ana", distance: 200_000_001 }),
  ]

  speakers = [spot(0, 20_001)]
  var request = Request { households: [single("ana")], tables: row([1]), speakers, wishes }
  request.tables[0].position = spot(200_000_000, 1)
  expect arrange(request).unmet_wishes == [0, 1]
}
