// The answers here come from a separate simulation of the example, and not from this code.
import ./clock { island_time }
import ./example { example }
import ./findings { findings_for }
import ./port

test "a move's losses include those of the other departures" {
  move = move_for_season(30, example.runs()[1], example, port.season)
  expect (move.departure, move.start) == (1, island_time(9, 15).stated())
  expect move.effect == Effect { gained: 2, lost: 11 }
}

test "the shifts are listed from the smallest, in either direction" {
  found = findings_for(example, 0, port.season)
  expect shifts_needed(found) == [10, -15, -30, 175, 215]
}

test "a start's prospects count what it takes from the others" {
  starts = [island_time(8, 30), island_time(8, 45), island_time(9, 15)].map(it => it.stated())
  found = prospects(starts, 1, example, port.season)
  expect found.map(it => (it.served, it.displaced)) == [(0, 0), (17, 0), (18, 10)]
}

// The chart's bars are worked out again whenever this changes.
test "the basis of a departure's prospects outlasts a drag, a new name and an idle vehicle" {
  var form = copy example
  form.set_usual_start(1, island_time(12, 0).stated())
  (form.operator, form.contact, form.tour) = ("Ana", "555", "Vines")
  form.update_vehicle(Vehicle { ..example.vehicles[0], name: "Red coach" })
  _ = form.add_vehicle()
  expect basis_of_prospects(form, 1) == basis_of_prospects(example, 1)
  expect basis_of_prospects(form, 0) != basis_of_prospects(example, 0)
}
