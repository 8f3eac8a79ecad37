import random
import /costs { Costs }
import /draft { Draft }
import /earlier_plan { Past }
import /event { Event }
import /goal { Goal, keep_whole }
import /request { Seat }
import /seating { Seating }
import /wishes { number_wishes }
import ./random_events { random_event, with_choices, with_random_minimums }

test "a draft's cost depends only on who sits where, and undoing restores both" (seed: u32) {
  var rng = random.new(seed)
  var request = random_event(edit rng, 12, 3)
  if seed % 2 == 1 { request = with_choices(request, edit rng) }
  if seed % 3 > 0 { request = with_random_minimums(request, edit rng) }
  request.earlier.seats = List.filled_by(6, at => Seat { guest: "g{at}", table_id: "t{at % 3}" })
  event = Event(request)
  pasts =
    List.filled_by(12, guest => if guest < 6 { Past.seated(guest % 3) } else { Past.unlisted })
  costs = Costs(request, event, number_wishes(request, event), pasts, can_all_stay: true)
  dues = costs.head.dues_from_earlier_plan()
  goal = Goal { dues, kept_whole: keep_whole([0]), minimums: :weighed }
  var seating = Seating(event)
  seating.fill()

  var draft = Draft(seating, costs, goal)
  start_cost = draft.cost
  for _ in 0..60 {
    guest = rng.below(12)
    draft.lift(guest)
    if rng.chance(0.8) { _ = draft.seat(guest, rng.below(3)) }
    expect draft.cost == Draft(draft.seating, costs, goal).cost
  }

  draft.undo_to(0)
  expect draft.seating.table_of == seating.table_of
  expect draft.cost == start_cost
}
