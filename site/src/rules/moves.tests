// The answers here come from a separate simulation of the example, and not from this code.
import ./clock { island_time }
import ./example { example }
import ./port

test "a move's losses include those of the other departures" {
  runs = example.runs()
  move = move_by(30, runs[1], example.route, runs, [], port.season)
  expect move == Move { minutes: 30, start: island_time(9, 15).stated(), gained: 2, lost: 11 }
}

test "the shifts are listed from the smallest, in either direction" {
  found = season.findings(example, 0, port.season)
  expect shifts_needed(found) == [10, -15, -30, 175, 215]
}

test "a start's prospects count what it takes from the others" {
  starts = [island_time(8, 30), island_time(8, 45), island_time(9, 15)].map(it => it.stated())
  found = prospects(starts, 1, example.route, example.runs(), [], port.season)
  expect found.map(it => (it.served, it.displaced)) == [(0, 0), (17, 0), (18, 10)]
}
