// The answers here come from a separate simulation of the example, and not from this code.
import ./example { example }
import ./port
import ./season { offers }

test "the season's totals count a shared visit, or a shared departure, once" {
  expect offers(example, port.season).size == 46
  expect count_visits(offers(example, port.season)) == 22
  expect count_seats(example, port.season) == 1136
}
