// The answers here come from a separate simulation of the example, and not from this code.
import ./example { example }
import ./port

fn findings_of(departure: Int) -> List<Finding> {
  findings(example, example.runs()[departure], port.season)
}

// A character for each visit, which is a dot if it's missed.
fn pattern(departure: Int) -> Text {
  findings_of(departure).map(it => if it.verdict.is_offered() { "Y" } else { "." }).join("")
}

fn remedies(departure: Int) -> List<Remedy> {
  findings_of(departure).map(it => it.remedy).filter(remedy => remedy != :not_needed)
}

test "each of the example's departures serves its own visits" {
  expect pattern(0) == "YYYY.YYYYY.Y.Y.YY.Y.Y.YY"
  expect pattern(1) == "YY...YYYYY.YYYYYY.Y.Y.YY"
  expect pattern(2) == "Y..Y..Y..YY.....YYYYY.YY"
}

test "each missed visit has its smallest shift, or the reason that there's none" {
  expect remedies(0)
    == [:hopeless, :shift(175), :shift(-30), :shift(-15), :shift(215), :shift(10), :hopeless]
  expect remedies(1)
    == [:shift(10), :shift(25), :hopeless, :crowded_out, :crowded_out, :crowded_out, :hopeless]
}

test "the season's totals count a shared visit, or a shared departure, once" {
  expect offers(example, port.season).size == 46
  expect count_visits(offers(example, port.season)) == 22
  expect count_seats(example, port.season) == 1136
}
