import ./faults
import ./request { Fault, Pair, Problem }

// Distinct ids, each numbered by its position.
pub type Roster { pub readonly ids: List<Text>, numbers: Map<Text, Size> }
  claim every number, id in @ids { @numbers.get(id) == number }
  claim every id, number in @numbers { number < @ids.size and @ids[number] == id }

// Fails with `if_repeated` if an id is there twice.
pub fn Roster.new(take ids: List<Text>, if_repeated: Fault) -> Roster {
  claim if succeeds { result.ids == old ids and faults.are_sound_ids(old ids) }
  claim if fails problem { faults.is_of_ids(problem, old ids, if_repeated) }

  var numbers = Map<Text, Size>()
  for number, id in ids {
    invariant every key, at in numbers { at < number and ids[at] == key }

    if id.is_empty() { fail Problem { fault: :empty_id, id } }
    if numbers.has(id) { fail Problem { fault: if_repeated, id } }
    numbers[id] = number
  }

  Roster { ids, numbers }
}

pub fn Roster.find(self, id: Str) -> Size? { @numbers.get(id) }

// An unknown id is refused, since ignoring a misspelled one could seat two enemies together.
pub fn Roster.guest_number(self, id: Str) -> Size {
  @find(id) else fail Problem { fault: :unknown_guest, id }
}

pub fn Roster.pair_numbers(self, pair: Pair) -> (Size, Size) {
  if pair.first == pair.second { fail Problem { fault: :paired_with_self, id: pair.first } }
  (@guest_number(pair.first), @guest_number(pair.second))
}
