// Short ways to write a request.

import /plan { Plan }
import /request { Earlier, Group, Guest, Household, Pair, Pin, Position, Request, Seat, Table }

pub fn adult(id: Str) -> Guest { Guest { id } }

pub fn child(id: Str, adults: List<Text>) -> Guest { Guest { id, is_young_child: true, adults } }

// A household, which takes its first guest's id.
pub fn home(guests: List<Guest>) -> Household { Household { id: guests[0].id, guests } }

pub fn single(id: Str) -> Household { home([adult(id)]) }

pub fn singles(ids: List<Text>) -> List<Household> { ids.map(id => single(id)) }

pub fn adults(ids: List<Text>) -> Household { home(ids.map(id => adult(id))) }

pub fn family(ids: List<Text>) -> Household { home(ids.map(id => Guest { id, honor: :family })) }

pub fn ruiz(ids: List<Text>) -> Household { Household { ..family(ids), id: "Ruiz" } }

// A household of adults, named for it and numbered from 0.
pub fn clan(id: Str, size: Size) -> Household {
  Household { id, guests: List.filled_by(size, at => adult("{id}{at}")) }
}

pub fn group(id: Str, guests: List<Text>) -> Group { Group { id, guests } }

pub fn pair(first: Str, second: Str) -> Pair { Pair { first, second } }

pub fn spot(x: Int, y: Int = 0) -> Position { Position { x: i32(x), y: i32(y) } }

// Tables named t0, t1 and so on, at 10, 20 and so on from the place of honor.
pub fn row(capacities: List<Size>) -> List<Table> {
  List.filled_by(capacities.size, at => Table {
    id: "t{at}",
    capacity: capacities[at],
    position: spot(10 * (at + 1)),
  })
}

// Head stands at the place of honor, and Lily is 20 away.
pub fn head_and_lily(head: Size, lily: Size) -> List<Table> {
  [Table { id: "Head", capacity: head }, Table { id: "Lily", capacity: lily, position: spot(20) }]
}

// Rose is 40 away.
pub fn head_lily_and_rose(head: Size, lily: Size, rose: Size) -> List<Table> {
  head_and_lily(head, lily) + [Table { id: "Rose", capacity: rose, position: spot(40) }]
}

pub fn with_minimums(take tables: List<Table>, minimums: List<Int>) -> List<Table> {
  for at, minimum in minimums { tables[at].minimum = minimum }
  tables
}

pub fn table_of(plan: Plan, guest: Str) -> Text? {
  plan.seats.first_where(seat => seat.guest == guest)?.table_id
}

pub fn seats_at(table_id: Str, guests: List<Text>) -> List<Seat> {
  guests.map(guest => Seat { guest, table_id })
}

pub fn pins_to(table_id: Str, guests: List<Text>) -> List<Pin> {
  guests.map(guest => Pin { guest, table_id })
}

pub fn is_at(table_id: Str, guests: List<Text>, plan: Plan) -> Bool {
  seats_at(table_id, guests).all(seat => plan.seats.has(seat))
}

pub fn as_earlier(plan: Plan) -> Earlier {
  Earlier {
    seats: plan.seats,
    unplaced: plan.unplaced.map(each => each.guest),
    thin_tables: plan.thin_tables,
  }
}

// Takes the guest out of the request, and out of everything that names them but the earlier plan.
pub fn delete(edit request: Request, id: Str) {
  for edit household in request.households { household.guests.retain(guest => guest.id != id) }

  stop_naming(edit request, id)
  for edit each in request.groups { each.guests.retain(member => member != id) }
  request.pins.retain(pin => pin.guest != id)
  request.keep_apart.retain(two => two.first != id and two.second != id)
  request.wishes.retain(wish => match wish {
    :together(two) => two.first != id and two.second != id
    :near_family(limit) | :away_from_speakers(limit) => limit.guest != id
  })
}

// Takes the guest out of every child's adults.
pub fn stop_naming(edit request: Request, id: Str) {
  for edit household in request.households {
    for edit guest in household.guests { guest.adults.retain(named => named != id) }
  }
}

pub fn cancel(edit request: Request, id: Str) {
  for edit household in request.households {
    for edit guest in household.guests {
      if guest.id == id { guest.has_cancelled = true }
    }
  }
}
