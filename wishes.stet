// What the guests have asked for, and whether a seating grants it.

part proofs/wishes

import ./event { Event }
import ./faults
import ./plan
import ./request { Request, Seat, Wish }
import ./rules
import ./seating { Seating }

// A wish whose guests are known by their numbers.
pub type NumberedWish =
  | together(Size, Size)
  // For each table, whether it grants the guest's wish.
  | at_one_of(Size, List<Bool>)
  // One of its guests has cancelled, so it's neither met nor unmet.
  | lapsed

// Returns one for each of the request's wishes, in the same order.
pub fn number_wishes(request: Request, event: Event) -> List<NumberedWish> {
  claim if succeeds { are_numbered(result, request.wishes, request, event) }
  claim if succeeds {
    every wish in request.wishes { faults.is_sound_wish(wish, event.guests) }
  }

  claim if fails problem {
    any wish in request.wishes { faults.is_of_wish(problem, wish, event.guests) }
  }

  var numbered = List<NumberedWish>()
  for wish in request.wishes { numbered.push(number_wish(wish, request, event)) }
  numbered
}

fn number_wish(wish: Wish, request: Request, event: Event) -> NumberedWish {
  claim if succeeds { is_numbered(result, wish, request, event) }
  claim if succeeds { faults.is_sound_wish(wish, event.guests) }
  claim if fails problem { faults.is_of_wish(problem, wish, event.guests) }

  match wish {
    :together(pair) => {
      (first, second) = event.roster.pair_numbers(pair)
      if event.guests[first].has_cancelled or event.guests[second].has_cancelled { return :lapsed }
      :together(first, second)
    }
    :near_family(limit) => {
      grants = request.tables.map(place => {
        place.position.squared_distance_to(request.place_of_honor) <= limit.squared()
      })

      table_wish(limit.guest, grants, event)
    }
    :away_from_speakers(limit) => {
      grants = request.tables.map(place => {
        request.speakers.all(
          speaker => place.position.squared_distance_to(speaker) >= limit.squared()
        )
      })

      table_wish(limit.guest, grants, event)
    }
  }
}

fn table_wish(id: Str, take grants: List<Bool>, event: Event) -> NumberedWish {
  guest = event.roster.guest_number(id)
  if event.guests[guest].has_cancelled { :lapsed } else { :at_one_of(guest, grants) }
}

// Returns their positions. The wish of a guest who has no seat is unmet.
pub fn unmet_wishes(wishes: [NumberedWish], seating: Seating) -> List<Size> {
  claim lists_unmet(result, wishes, seating)

  table_of = seating.table_of
  var unmet = List<Size>()
  for position, wish in wishes {
    is_unmet = match wish {
      :together(first, second) => table_of[first] is none or table_of[first] != table_of[second]
      :at_one_of(guest, grants) => not (table_of[guest] is some(at) and grants[at])
      :lapsed => false
    }

    if is_unmet { unmet.push(position) }
  }

  unmet
}
