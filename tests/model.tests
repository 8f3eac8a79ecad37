// The rules in the spec's words, on ids. This calls none of the library's code.

import /plan { Plan, Reason }
import /request { Guest, Household, Position, Request, Seat, Table, Wish }

pub fn coming(request: Request) -> List<Guest> {
  request.households.flat_map(
    household => household.guests.filter(guest => not guest.has_cancelled)
  )
}

// Says whether these seats respect pins, reservations, capacities, children, access needs and pairs
// to keep apart.
pub fn is_allowed(request: Request, seats: [Seat]) -> Bool {
  guests = coming(request)
  for seat in seats {
    guest = guests.first_where(each => each.id == seat.guest) else return false
    place = request.tables.first_where(each => each.id == seat.table_id) else return false
    company = seats.filter(each => each.table_id == seat.table_id).map(each => each.guest)

    if request.pins.any(pin => pin.guest == guest.id and pin.table_id != place.id) { return false }
    is_invited = request.pins.any(pin => {
      pin.table_id == place.id and (pin.guest == guest.id or guest.adults.has(pin.guest))
    })

    if place.is_reserved and not is_invited { return false }
    if company.size > place.capacity { return false }
    if guest.needs.any(need => not place.access.has(need)) { return false }
    if guest.is_young_child and not guest.adults.any(id => company.has(id)) { return false }
    if request.keep_apart.any(pair => company.has(pair.first) and company.has(pair.second)) {
      return false
    }
  }

  true
}

pub fn expect_rules(request: Request, plan: Plan) {
  listed = plan.seats.map(seat => seat.guest) + plan.unplaced.map(each => each.guest)
  expect listed.sorted() == coming(request).map(guest => guest.id).sorted()
  expect is_allowed(request, plan.seats)
  expect plan.split_households == split_ids(ungrouped_households(request), plan.seats)
  expect plan.split_groups == split_ids(groups_as_households(request), plan.seats)
  expect plan.thin_tables == thin_ids(request, plan.seats)

  for left_out in plan.unplaced {
    if left_out.reason == :adult_cancelled {
      expect has_just_lost_adult(request, left_out.guest)
      own_seat = request.earlier.seats.filter(seat => seat.guest == left_out.guest)
      expect not is_allowed(request, plan.seats + own_seat)
      continue
    }

    expect left_out.reason == reason_for(request, plan.seats, left_out.guest)
    expect not could_sit(request, plan.seats, left_out.guest)
  }
}

// The rest of each household, without those who are in a group.
pub fn ungrouped_households(request: Request) -> List<Household> {
  grouped = request.groups.flat_map(group => group.guests)
  request.households.map(household => Household {
    id: household.id,
    guests: household.guests.filter(guest => not grouped.has(guest.id)),
  })
}

pub fn groups_as_households(request: Request) -> List<Household> {
  request.groups.map(group => Household {
    id: group.id,
    guests: coming(request).filter(guest => group.guests.has(guest.id)),
  })
}

fn split_ids(households: [Household], seats: [Seat]) -> List<Text> {
  split = households.filter(household => {
    own = seats.filter(seat => household.guests.any(guest => guest.id == seat.guest))
    own.any(seat => seat.table_id != own[0].table_id)
  })

  split.map(household => household.id)
}

pub fn thin_ids(request: Request, seats: [Seat]) -> List<Text> {
  thin = request.tables.filter(place => {
    company = seats.filter(seat => seat.table_id == place.id)
    not company.is_empty() and company.size < place.minimum
  })

  thin.map(place => place.id)
}

fn reason_for(request: Request, seats: [Seat], id: Str) -> Reason {
  if request.pins.first_where(each => each.guest == id) is some(pin) {
    tables = request.tables.filter(place => place.id == pin.table_id)
    company = seats.filter(seat => seat.table_id == pin.table_id)
    return plain_reason_for(Request { ..request, tables }, company, id)
  }

  open = Request {
    ..request,
    tables: request.tables.map(place => Table { ..place, is_reserved: false }),
  }

  if could_sit(open, seats, id) { :reserved } else { plain_reason_for(open, seats, id) }
}

// Finds what keeps a guest out, by dropping one rule after another until they could sit somewhere.
fn plain_reason_for(request: Request, seats: [Seat], id: Str) -> Reason {
  guest =
    coming(request).first_where(each => each.id == id) else panic("only those who come are listed")
  if guest.is_young_child and not seats.any(seat => guest.adults.has(seat.guest)) {
    return :no_adult
  }

  var relaxed = Request { ..request, keep_apart: [] }
  if could_sit(relaxed, seats, id) { return :kept_apart }

  for edit place in relaxed.tables { place.capacity = seats.size + 1 }
  if could_sit(relaxed, seats, id) or request.tables.is_empty() { :no_room } else { :needs_not_met }
}

fn could_sit(request: Request, seats: [Seat], guest: Str) -> Bool {
  request.tables.any(place => is_allowed(request, seats + [Seat { guest, table_id: place.id }]))
}

// This young child's earlier table has none of their adults left, and had someone who is no longer
// coming.
pub fn has_just_lost_adult(request: Request, id: Str) -> Bool {
  guests = coming(request)
  child = guests.first_where(guest => guest.id == id) else return false
  seat = request.earlier.seats.first_where(each => each.guest == id) else return false
  company =
    request.earlier.seats.filter(each => each.table_id == seat.table_id).map(each => each.guest)

  child.is_young_child
    and not guests.any(guest => child.adults.has(guest.id) and company.has(guest.id))
    and company.any(other => not guests.any(guest => guest.id == other))
}

pub fn is_unmet(request: Request, seats: [Seat], wish: Wish) -> Bool {
  named: List<Text> = match wish {
    :together(pair) => [pair.first, pair.second]
    :near_family(limit) | :away_from_speakers(limit) => [limit.guest]
  }

  if not named.all(id => coming(request).any(guest => guest.id == id)) { return false }

  not request.tables.any(place => {
    named.all(guest => seats.has(Seat { guest, table_id: place.id })) and match wish {
      :together(_) => true
      :near_family(limit) =>
        squared(place.position, request.place_of_honor) <= Int(limit.distance).pow(2)
      :away_from_speakers(limit) => request.speakers.all(
        speaker => squared(place.position, speaker) >= Int(limit.distance).pow(2)
      )
    }
  })
}

// None of the tables is nearer the place of honor.
fn is_head(request: Request, table_id: Str) -> Bool {
  place = request.tables.first_where(each => each.id == table_id) else return false
  gap = squared(place.position, request.place_of_honor)
  request.tables.all(other => gap <= squared(other.position, request.place_of_honor))
}

// These leave out anyone who is in a group, or pinned away from the head table.
pub fn family_households(request: Request) -> List<Household> {
  away = request.pins.filter(pin => not is_head(request, pin.table_id)).map(pin => pin.guest)
  var households = ungrouped_households(request)
  for edit household in households {
    household.guests.retain(guest => not guest.has_cancelled and not away.has(guest.id))
  }

  households.filter(household => household.guests.any(guest => guest.honor == :family))
}

// Each of those is all at one head table, or in a tie, at others that some of it are pinned to.
pub fn has_family_at_head(request: Request, seats: [Seat]) -> Bool {
  family_households(request).all(household => {
    ids = household.guests.map(guest => guest.id)
    pinned = request.pins.filter(pin => ids.has(pin.guest)).map(pin => pin.table_id)
    own = seats.filter(seat => ids.has(seat.guest))
    rest = own.filter(seat => not pinned.has(seat.table_id))
    own.size == ids.size
      and rest.all(seat => is_head(request, seat.table_id) and seat.table_id == rest[0].table_id)
  })
}

// How many of the family had a seat at a head table, and no longer have.
pub fn count_displaced(request: Request, seats: [Seat]) -> Int {
  coming(request).count(guest => {
    guest.honor == :family
      and is_at_head(guest.id, request, request.earlier.seats)
      and not is_at_head(guest.id, request, seats)
  })
}

pub fn is_at_head(guest: Str, request: Request, seats: [Seat]) -> Bool {
  seats.any(seat => seat.guest == guest and is_head(request, seat.table_id))
}

// Returns an allowed seating of the plan's guests that has these at a head table, if there's one.
pub fn reseat(request: Request, plan: [Seat], at_head: [Text]) -> List<Seat>? {
  reseat_where(request, plan, at_head, _ => true)
}

// The same, but it has to be wanted too, as each guest is added.
pub fn reseat_where(
  request: Request,
  plan: [Seat],
  at_head: [Text],
  is_wanted: fn([Seat]) -> Bool,
) -> List<Seat>? {
  guests = coming(request)
    .filter(guest => plan.any(seat => seat.guest == guest.id))
    .sorted_by(guest => (guest.is_young_child, not at_head.has(guest.id)))

  var pending: List<List<Seat>> = [[]]
  while pending.pop() is some(seats) {
    if not is_wanted(seats) or not is_allowed(request, seats) { continue }

    next = guests.get(seats.size) else return seats
    for place in request.tables {
      if at_head.has(next.id) and not is_head(request, place.id) { continue }
      pending.push(seats + [Seat { guest: next.id, table_id: place.id }])
    }
  }

  none
}

// Returns those of the family's households who are at a head table, whatever their honor.
pub fn relatives_at_head(request: Request, seats: [Seat]) -> List<Text> {
  family_households(request)
    .flat_map(household => household.guests.map(guest => guest.id))
    .filter(id => is_at_head(id, request, seats))
}

fn squared(a: Position, b: Position) -> Int { (Int(a.x) - b.x).pow(2) + (Int(a.y) - b.y).pow(2) }
