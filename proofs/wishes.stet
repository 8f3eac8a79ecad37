// Why a numbered wish is unmet just when the caller's wish is.

part of wishes

pub spec fn are_numbered(
  numbered: [NumberedWish],
  wishes: [Wish],
  request: Request,
  event: Event,
) -> Bool {
  numbered.size == wishes.size
    and every at, wish in wishes { is_numbered(numbered[at], wish, request, event) }
}

spec fn is_numbered(numbered: NumberedWish, wish: Wish, request: Request, event: Event) -> Bool {
  match wish {
    :together(pair) => match numbered {
      :together(first, second) =>
        is_number_of(first, pair.first, event) and is_number_of(second, pair.second, event)
      :at_one_of(_, _) => false
      :lapsed => not rules.is_coming(pair.first, event.guests)
        or not rules.is_coming(pair.second, event.guests)
    }
    :near_family(limit) | :away_from_speakers(limit) => match numbered {
      :together(_, _) => false
      :at_one_of(guest, grants) => is_number_of(guest, limit.guest, event)
        and grants.size == request.tables.size
        and every at, place in request.tables { grants[at] == rules.grants(place, wish, request) }
      :lapsed => not rules.is_coming(limit.guest, event.guests)
    }
  }
}

spec fn is_number_of(guest: Size, id: Str, event: Event) -> Bool {
  guest < event.guests.size
    and event.guests[guest].id == id
    and not event.guests[guest].has_cancelled
}

pub spec fn lists_unmet(unmet: [Size], wishes: [NumberedWish], seating: Seating) -> Bool {
  (every at, position in unmet {
    position < wishes.size and (at == 0 or unmet[at - 1] < position)
  })
    and every position, wish in wishes {
      unmet.any(each => each == position) == is_unmet_in(wish, seating.table_of)
    }
}

spec fn is_unmet_in(wish: NumberedWish, table_of: [Size?]) -> Bool {
  match wish {
    :together(first, second) => not (first < table_of.size
      and second < table_of.size
      and table_of[first] is not none
      and table_of[first] == table_of[second])
    :at_one_of(guest, grants) => not (guest < table_of.size
      and table_of[guest] is some(at)
      and at < grants.size
      and grants[at])
    :lapsed => false
  }
}

pub proof fn numbered_wishes_agree(
  numbered: [NumberedWish],
  request: Request,
  seats: [Seat],
  seating: Seating,
) {
  require are_numbered(numbered, request.wishes, request, seating.event)
  require seating.event.guests == request.guests(), seating.event.tables == request.tables
  require plan.are_seats_of(seats, seating)
  claim every at, wish in request.wishes {
    is_unmet_in(numbered[at], seating.table_of) == rules.is_unmet(wish, request, seats)
  }
}
