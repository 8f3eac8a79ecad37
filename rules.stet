// The rules in the caller's terms, for claims to use. None of this runs.

import ./request { Guest, Table }

pub spec fn can_use(guest: Guest, place: Table) -> Bool {
  every need in guest.needs { place.access.has(need) }
}
