// Who is due a seat at the head table, and who gives one up first. head_table.stet has the searches
// that act on this.

import ./earlier_plan { Past }
import ./event { Event }
import ./numbers { numbers_where }
import ./request { Request }

// Who keeps the head table when it can't seat all who are due it, from first to last.
pub type Precedence =
  | family
  // One who isn't family, but whose household is whole there.
  | housemate
  // One of the family whose own household has outgrown it.
  | outgrown

// Each guest's claim to the head table, which is none if they aren't due it.
pub type Dues = List<Precedence?>

pub type HeadPolicy {
  event: read Event,
  pasts: [Past],
  // For each table. There are several head tables in a tie.
  pub readonly is_head: List<Bool>,
  // For each unit, its core: the members who count in judging whether it fits at the head table,
  // and is whole there. That leaves out anyone who is in a group or pinned away, and only the
  // family's households have any.
  pub readonly cores: List<List<Size>>,
  pub readonly is_in_core: List<Bool>,
}

pub fn HeadPolicy.new(request: Request, event: Event, pasts: [Past]) -> HeadPolicy {
  is_head = request.head_tables()
  cores = List.filled_by(event.members.size, unit => core_of(unit, event, is_head))
  var is_in_core = List.filled(event.guests.size, false)
  for core in cores {
    for guest in core { is_in_core[guest] = true }
  }

  HeadPolicy { event, pasts, is_head, cores, is_in_core }
}

fn core_of(unit: Size, event: Event, is_head: [Bool]) -> List<Size> {
  if unit >= event.household_count { return [] }
  core = event.members[unit].filter(guest => not is_pinned_away(guest, event, is_head))
  if core.any(guest => event.guests[guest].honor == :family) { core } else { [] }
}

fn is_pinned_away(guest: Size, event: Event, is_head: [Bool]) -> Bool {
  event.pinned_to[guest] is some(at) and not is_head[at]
}

pub fn HeadPolicy.is_at_head(self, place: Size?) -> Bool { place is some(at) and @is_head[at] }

fn HeadPolicy.share_one_head_table(self, guests: [Size], table_of: [Size?]) -> Bool {
  guests.all(guest => @is_at_head(table_of[guest]) and table_of[guest] == table_of[guests[0]])
}

pub fn HeadPolicy.family_households(self) -> List<Size> {
  numbers_where(@cores.size, unit => not @cores[unit].is_empty())
}

// Returns those of the family's households in which someone is due the head table.
pub fn HeadPolicy.households_due(self, dues: Dues) -> List<Size> {
  @family_households().filter(household => @cores[household].any(guest => dues[guest] is not none))
}

pub fn HeadPolicy.households_whole_at_head(self, table_of: [Size?]) -> List<Size> {
  @family_households().filter(household => @share_one_head_table(@cores[household], table_of))
}

// Returns who may keep the head table, if the guests have these tables: the family who are there,
// and the rest of each core that's all beside them, apart from any members who are excused.
fn HeadPolicy.dues_from(self, table_of: [Size?], is_excused: fn(Size) -> Bool) -> Dues {
  var dues = List<Precedence?>.filled(table_of.size, none)
  for guest, place in table_of {
    if @event.guests[guest].honor == :family
        and @is_at_head(place)
        and not is_pinned_away(guest, @event, @is_head) {
      dues[guest] = :family
    }
  }

  for core in @cores {
    counted = core.filter(guest => not is_excused(guest))
    if counted.any(guest => dues[guest] == :family) and @share_one_head_table(counted, table_of) {
      for guest in counted { dues[guest] = dues[guest] else :housemate }
    }
  }

  dues
}

// A household is still whole without a member who was unplaced, but not without a late reply.
pub fn HeadPolicy.dues_from_earlier_plan(self) -> Dues {
  @dues_from(@pasts.map(past => past.earlier_table()), guest => @pasts[guest] == :unplaced)
}

// These are for a seating that a search has found. One who was due the head table by the earlier
// plan, and still has it, is due it even if their household is no longer whole there.
pub fn HeadPolicy.dues_from_seating(self, table_of: [Size?]) -> Dues {
  var dues = @dues_from(table_of, guest => table_of[guest] is none)
  for guest, earlier in @dues_from_earlier_plan() {
    if @is_at_head(table_of[guest]) { dues[guest] = dues[guest] else earlier }
  }

  dues
}

// Makes all of the family's households due the head table. Those who weren't due it by the earlier
// plan rank with the family, whatever their honor.
pub fn HeadPolicy.dues_for_all_households(self) -> Dues {
  var dues = @dues_from_earlier_plan()
  for core in @cores {
    for guest in core { dues[guest] = dues[guest] else :family }
  }

  dues
}

pub fn HeadPolicy.with_free_to_leave(self, take dues: Dues, households: [Size]) -> Dues {
  for household in households {
    for guest in @cores[household] { dues[guest] = none }
  }

  dues
}

// The family in these households comes last for the head table, and the rest aren't due it at all.
pub fn HeadPolicy.with_outgrown(self, take dues: Dues, households: [Size]) -> Dues {
  for household in households {
    for guest in @cores[household] {
      dues[guest] = if dues[guest] is some(:family | :outgrown) { :outgrown } else { none }
    }
  }

  dues
}
