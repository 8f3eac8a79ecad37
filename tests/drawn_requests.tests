// Requests for first plans and repairs that are small enough to try every seating of.

import random { Rng }
import /request { Earlier, Guest, Request, Seat, Table }
import /tableplan { arrange }
import ./model { coming }
import ./random_events { random_event, tangled_event, with_choices, with_random_minimums }
import ./samples { as_earlier, cancel, home, with_minimums }
import ./scores { is_seated }

// The seed of an event, and the kind of event that it draws.
pub type Sample =
  // Seven guests and three tables.
  | roomy(Int)
  // Any small size, with about a seat each and many pairs to keep apart.
  | tangled(Int)
  // Either of those, with groups, pins and reserved tables.
  | with_groups_and_pins(Int)
  // Any of those three, with minimums.
  | with_minimums(Int)

// The search once missed the best plan or repair for these, and for some of the first 300.
const roomy_misses: List<Int> = [
  359, 443, 483, 622, 684, 756, 846, 852, 978, 1167, 1177, 1212, 1578, 2196, 2382, 3945, 4767, 5203,
  13932, 15040,
]

const tangled_misses: List<Int> = [448, 452, 457, 778, 842, 1493, 2792, 7166, 9917]

pub fn all_samples() -> List<Sample> {
  first = List.filled_by(300, seed => Int(seed))
  (first + roomy_misses).map(seed => Sample.roomy(seed))
    + (first + tangled_misses).map(seed => Sample.tangled(seed))
    + first.map(seed => Sample.with_groups_and_pins(seed))
}

pub fn Sample.rng(self) -> Rng {
  match self {
    :roomy(seed) | :tangled(seed) | :with_groups_and_pins(seed) | :with_minimums(seed) =>
      random.new(seed)
  }
}

fn Sample.draw(self, edit rng: Rng) -> Request {
  match self {
    :roomy(_) => random_event(edit rng, 7, 3)
    :tangled(_) => tangled_event(edit rng)
    :with_groups_and_pins(seed) => {
      plain = if seed % 2 == 0 { random_event(edit rng, 7, 3) } else { tangled_event(edit rng) }
      with_choices(plain, edit rng)
    }
    :with_minimums(seed) => {
      kinds: List<Sample> = [:roomy(seed), :tangled(seed), :with_groups_and_pins(seed)]
      with_random_minimums(kinds[seed % 3].draw(edit rng), edit rng)
    }
  }
}

pub fn event_of(sample: Sample) -> Request {
  var rng = sample.rng()
  sample.draw(edit rng)
}

// There are no households or groups to keep together. One guest has replied late, and the others
// were seated with no regard for the rules.
pub fn repair_of(sample: Sample) -> Request {
  var rng = sample.rng()
  var request = sample.draw(edit rng)
  request.households =
    request.households.flat_map(household => household.guests.map(guest => home([guest])))
  request.groups = []

  guests = coming(request)
  for at in 1..guests.size {
    table_id = "t{rng.below(request.tables.size)}"
    request.earlier.seats.push(Seat { guest: guests[at].id, table_id })
  }

  request
}

// A plan was made for most of the guests, with no regard for households, as a family might by hand.
// The rest have replied late. Some guests have cancelled since, and above all the children's
// adults.
pub fn changes_to(sample: Sample) -> Request {
  var rng = sample.rng()
  var request = sample.draw(edit rng)
  guests = request.guests()
  early = guests.map(guest => home([Guest { ..guest, has_cancelled: rng.chance(0.3) }]))
  request.earlier = as_earlier(arrange(Request { ..request, households: early }))

  for guest in guests {
    if rng.choice(guest.adults) is some(id) and rng.chance(0.7) { cancel(edit request, id) }
  }

  request
}

// The same, but those whom the plan left out are listed as unplaced, so nobody is late.
pub fn cancellations_from(sample: Sample) -> Request { with_nobody_late(changes_to(sample)) }

pub fn with_nobody_late(take request: Request) -> Request {
  request.earlier.unplaced =
    coming(request).map(guest => guest.id).filter(id => not is_seated(id, request.earlier.seats))
  request
}

// Seats are short, and few guests are honored. Of those with no seat, some were waiting for one and
// the rest have replied late.
pub fn queue_for(sample: Sample) -> Request {
  var rng = sample.rng()
  var request = sample.draw(edit rng)
  for edit place in request.tables { place.capacity = min(place.capacity, 2) }
  for edit household in request.households {
    for edit guest in household.guests {
      if rng.chance(0.8) { guest.honor = :guest }
    }
  }

  var early = copy request
  for guest in coming(request) {
    if rng.chance(0.6) { cancel(edit early, guest.id) }
  }

  seats = arrange(early).seats
  left_out = coming(request).map(guest => guest.id).filter(id => not is_seated(id, seats))
  request.earlier = Earlier { seats, unplaced: left_out.filter(_ => rng.chance(0.5)) }
  request
}

// One or two guests are family, and the first table is a large one at the place of honor. Now and
// then another is there too.
pub fn small_family(sample: Sample) -> Request {
  var rng = sample.rng()
  var request = sample.draw(edit rng)
  chosen = rng.sample(request.guests(), rng.between(1, 2)).map(guest => guest.id)
  for edit household in request.households {
    for edit guest in household.guests {
      guest.honor = if chosen.has(guest.id) { :family } else { :guest }
    }
  }

  request.tables.sort_by(place => -place.capacity)
  request.tables[0].position = request.place_of_honor
  request
}

// A plan was made for most of the family and a few others, with no regard for households, pins,
// reservations or who is to be kept apart. The rest have replied late.
pub fn late_for_family(sample: Sample) -> Request {
  var request = small_family(sample), rng = sample.rng()
  early = request.guests().map(guest => {
    is_late = rng.chance(if guest.honor == :family { 0.2 } else { 0.6 })
    home([Guest { ..guest, has_cancelled: guest.has_cancelled or is_late }])
  })

  tables = request.tables.map(place => Table { ..place, is_reserved: false })
  request.earlier =
    as_earlier(arrange(Request { ..request, households: early, tables, keep_apart: [], pins: [] }))
  request
}

// A plan was made with no minimums, and is passed back with them.
pub fn passed_back(sample: Sample) -> Request {
  request = event_of(sample)
  Request { ..request, earlier: as_earlier(arrange(without_minimums(request))) }
}

pub fn without_minimums(request: Request) -> Request {
  Request { ..request, tables: request.tables.map(place => Table { ..place, minimum: 0 }) }
}

// Its pins go too, or the request would be refused.
pub fn remove_last_table(edit request: Request) {
  place = request.tables.pop() else panic("every sample has a table")
  request.pins.retain(pin => pin.table_id != place.id)
}
