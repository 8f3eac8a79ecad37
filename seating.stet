// Who sits where. Every change goes through here, and one that would break a rule is refused.

import ./event { Event }
import ./numbers { numbers_where }
import ./rules { admits, can_use }

pub type Seating {
  pub readonly event: read Event,
  // Each guest's table.
  pub readonly table_of: List<Size?>,
  // How many seats are taken at each table.
  pub readonly taken: List<Size>,
  // Guests whose seat, or lack of one, can no longer change.
  pub readonly is_fixed: List<Bool>,
  // Where each was when they were fixed.
  pub readonly fixed_at: ProofOnly<List<Size?>>,
  // The one table at which a guest may sit, if they're tied to one.
  pub readonly tied_to: List<Size?>,
}
  claim @fixed_at.size == @is_fixed.size and @is_fixed.size == @table_of.size
  claim every guest, place in @table_of {
    if @is_fixed[guest] { place == @fixed_at[guest] }
  }
  claim @tied_to.size == @table_of.size
  claim every guest, place in @table_of {
    if place is some(at) { allows(@tied_to[guest], at) }
  }
  claim @table_of.size == @event.guests.size and @is_fixed.size == @event.guests.size
  claim @taken.size == @event.tables.size
  claim every guest, each in @event.guests {
    if each.has_cancelled { @is_fixed[guest] and @table_of[guest] is none }
  }

  // No table has more guests than seats.
  claim every at, count in @taken {
    count == @table_of.count(place => place == at) and count <= @event.tables[at].capacity
  }

  // Everyone's table meets their needs, has an adult for them if they're a child, and has no rival.
  claim every guest, place in @table_of {
    if place is some(at) {
      at < @taken.size and can_use(@event.guests[guest], @event.tables[at])
    }
  }
  claim every guest, place in @table_of {
    if place is not none and @event.guests[guest].is_young_child {
      any adult in @event.adults[guest] { @table_of[adult] == place }
    }
  }
  claim every guest, place in @table_of {
    if place is not none {
      every rival in @event.rivals[guest] { @table_of[rival] != place }
    }
  }

  // No pin or reservation forbids anyone's seat.
  claim every guest, place in @table_of {
    if place is some(at) { admits(@event.guests[guest], @event.tables[at], @event.pins) }
  }

pub fn allows(tie: Size?, at: Int) -> Bool {
  if tie is some(only) { only == at } else { true }
}

// Nobody is seated yet, and those who have cancelled never will be.
pub fn Seating.new(event: Event) -> Seating {
  Seating {
    event,
    table_of: List<Size?>.filled(event.guests.size, none),
    taken: List<Size>.filled(event.tables.size, 0),
    is_fixed: event.guests.map(guest => guest.has_cancelled),
    fixed_at: proof_only(List<Size?>.filled(event.guests.size, none)),
    tied_to: List<Size?>.filled(event.guests.size, none),
  }
}

pub fn Seating.is_waiting(self, guest: Size) -> Bool {
  @table_of[guest] is none and not @is_fixed[guest]
}

pub fn Seating.has_room(self, at: Size) -> Bool { @taken[at] < @event.tables[at].capacity }

pub fn Seating.is_thin(self, at: Size) -> Bool { @event.tables[at].is_thin_with(@taken[at]) }

pub fn Seating.thin_tables(self) -> List<Size> { numbers_where(@taken.size, at => @is_thin(at)) }

// Says whether the guest's access needs are met there, and a young child would have an adult.
pub fn Seating.suits(self, guest: Size, at: Size) -> Bool {
  @event.meets_needs(guest, at)
    and (not @event.guests[guest].is_young_child or @any_at(@event.adults[guest], at))
}

pub fn Seating.has_rival_at(self, guest: Size, at: Size) -> Bool {
  @any_at(@event.rivals[guest], at)
}

fn Seating.any_at(self, guests: [Size], at: Size) -> Bool {
  guests.any(guest => @table_of[guest] == at)
}

pub fn Seating.can_seat(self, guest: Size, at: Size) -> Bool {
  @is_waiting(guest)
    and allows(@tied_to[guest], at)
    and @has_room(at)
    and @event.admits(guest, at)
    and @suits(guest, at)
    and not @has_rival_at(guest, at)
}

// Returns false, and changes nothing, if the guest can't sit there.
pub fn Seating.seat(edit self, guest: Size, at: Size) -> Bool {
  if not @can_seat(guest, at) { return false }
  @table_of[guest] = at
  @taken[at] += 1
  true
}

// Returns false, and changes nothing, if the guest has no seat, is fixed, or is the last adult that
// a child has at the table.
pub fn Seating.unseat(edit self, guest: Size) -> Bool {
  at = @table_of[guest] else return false
  if @is_fixed[guest] or @event.wards[guest].any(child => @depends_on(child, guest, at)) {
    return false
  }

  @table_of[guest] = none
  @taken[at] -= 1
  true
}

fn Seating.depends_on(self, child: Size, adult: Size, at: Size) -> Bool {
  @table_of[child] == at
    and not @event.adults[child].any(other => other != adult and @table_of[other] == at)
}

pub fn Seating.fix(edit self, guest: Size) {
  @is_fixed[guest] = true
  @fixed_at = proof_only(@table_of)
}

pub fn Seating.unfix(edit self, guest: Size) {
  require not @event.guests[guest].has_cancelled

  @is_fixed[guest] = false
}

// From now on, this guest either sits at this table or has no seat.
pub fn Seating.tie(edit self, guest: Size, at: Size) {
  require @table_of[guest] is none

  @tied_to[guest] = at
}

pub fn Seating.fix_seated(edit self) {
  claim identical(@event, old @event) and @table_of == old @table_of
  claim every guest, place in @table_of {
    @is_fixed[guest] == ((old @is_fixed)[guest] or place is not none)
  }

  for guest in 0..@table_of.size {
    if @table_of[guest] is not none { @fix(guest) }
  }
}

// Gives each waiting guest the first seat that they can take. Adults go first, since a child can
// only follow one.
pub fn Seating.fill(edit self) {
  claim every guest in 0..@table_of.size { @is_settled(guest) }
  claim keeps_seats(old @table_of, @table_of)

  for guest in 0..@table_of.size {
    invariant every done in 0..guest { @event.guests[done].is_young_child or @is_settled(done) }

    if not @event.guests[guest].is_young_child { @seat_anywhere(guest) }
  }

  for guest in 0..@table_of.size {
    invariant every other, each in @event.guests {
      if other < guest or not each.is_young_child { @is_settled(other) }
    }

    if @event.guests[guest].is_young_child { @seat_anywhere(guest) }
  }
}

fn Seating.seat_anywhere(edit self, guest: Size) {
  claim @is_settled(guest)
  claim keeps_seats(old @table_of, @table_of)
  claim every other, each in @event.guests {
    if (old self).is_settled(other)
        and (@event.guests[guest].is_young_child or not each.is_young_child) {
      @is_settled(other)
    }
  }

  if not @is_waiting(guest) { return }
  for at in 0..@taken.size {
    invariant @table_of == old @table_of and @taken == old @taken
    invariant every tried in 0..at { not @is_open_to(guest, tried) }

    if @seat(guest, at) { return }
  }
}

spec fn keeps_seats(before: [Size?], after: [Size?]) -> Bool {
  before.size == after.size
    and every guest, place in before { place is none or after[guest] == place }
}

// The guest isn't waiting for a seat that they could take.
pub spec fn Seating.is_settled(self, guest: Int) -> Bool {
  0 <= guest < @table_of.size
    and (@table_of[guest] is not none
      or @is_fixed[guest]
      or every at in 0..@taken.size { not @is_open_to(guest, at) })
}

pub spec fn Seating.is_open_to(self, guest: Int, at: Int) -> Bool {
  0 <= guest < @table_of.size
    and 0 <= at < @taken.size
    and allows(@tied_to[guest], at)
    and @taken[at] < @event.tables[at].capacity
    and can_use(@event.guests[guest], @event.tables[at])
    and admits(@event.guests[guest], @event.tables[at], @event.pins)
    and (not @event.guests[guest].is_young_child
      or any adult in @event.adults[guest] { @table_of[adult] is some(place) and place == at })
    and every rival in @event.rivals[guest] {
      not (@table_of[rival] is some(place) and place == at)
    }
}
