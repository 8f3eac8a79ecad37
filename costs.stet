// How good a seating is. Lower is better.

import ./event { Event }

// These are far enough apart that a guest's seat comes before any household's being together.
const unplaced_cost = 1_000_000_000
pub const split_cost = 2_500_000

// When a household has to be split, nobody should be the only one of it at their table.
const alone_cost = 3_000

pub type Costs { event: read Event }

pub fn Costs.new(event: Event) -> Costs { Costs { event } }

// Returns what changes when a waiting guest joins the company at a table, apart from how many parts
// their household is in.
pub fn Costs.of_joining(self, guest: Size, company: [Size]) -> Int {
  @of_being_alone(guest, company) - @of_no_seat(guest)
}

// If seats are short, children come first, so that they aren't left out while their adults stay.
fn Costs.of_no_seat(self, guest: Size) -> Int {
  unplaced_cost + if @event.guests[guest].is_young_child { unplaced_cost / 100 } else { 0 }
}

fn Costs.of_being_alone(self, guest: Size, company: [Size]) -> Int {
  household = @event.household_of[guest]
  if @event.members[household].size == 1 { return 0 }

  match company.count(other => @event.household_of[other] == household) {
    0 => alone_cost
    1 => -alone_cost
    else => 0
  }
}
