// Compares what the rules say of a whole season with the slow model.
import ../wording
import ./example { example }
import ./ferry { Direction }
import ./port
import ./season { Finding }
import ./slow_model { Outcome }
import ./trip { Trip }
import ./worlds { World, world_from }

// When each passenger's boat leaves, on the ship's clock.
fn boats_of(trip: Trip, direction: Direction) -> List<Int> {
  passage = if direction == :ashore { trip.out } else { trip.back }
  ferry.batches(trip.visit, direction, passage).flat_map(batch => {
    List.filled(batch.passengers, batch.leaves.minutes + trip.visit.offset)
  })
}

fn compare(finding: Finding, outcome: Outcome, world: World) {
  (trip, offset) = (finding.verdict.trip, outcome.visit.offset)
  expect (finding.date, trip.visit) == (outcome.date, outcome.visit)
  expect finding.verdict.obstacles.map(it => wording.obstacle(world.form.route, it))
    == outcome.reasons
  expect [trip.gathered(), trip.run.start, trip.end, trip.back.done].map(it => it.minutes + offset)
    == [outcome.gathered, outcome.leaves, outcome.returns, outcome.aboard]
  expect (boats_of(trip, :ashore), boats_of(trip, :aboard)) == (outcome.out, outcome.back)

  day = world.season.first_where(it => it.date == outcome.date) else panic("no such day")
  expect wording.result(finding) == slow_model.result_of(outcome, world.form, day)
}

// Returns all that was said, each line beginning with the kind of visit.
fn compare_findings(world: World) -> List<Text> {
  outcomes = world.season.flat_map(day => slow_model.plan(world.form, world.form.departures, day))
  var said = List<Text>()
  for run in world.form.runs() {
    findings = season.findings(world.form, run, world.season)
    expected = outcomes.filter(it => it.departure.id == run.departure)
    expect findings.size == expected.size
    for position, finding in findings {
      outcome = expected[position]
      compare(finding, outcome, world)
      kind = if outcome.visit.landing is :berth { "quay" } else { "anchor" }
      said.push("{kind}: {wording.result(finding)}. {outcome.reasons.join(". ")}")
    }
  }

  said
}

test "the example's findings are the model's" {
  _ = compare_findings(World { form: example, season: port.season })
}

test "any world's findings are the model's" (seed: u32) { _ = compare_findings(world_from(seed)) }

// If the worlds stopped reaching some answer, the comparisons would pass without trying it.
test "the findings of 200 worlds are the model's, and have every kind of answer" {
  set_time_limit(120s)
  said = List.filled_by(200, seed => compare_findings(world_from(seed))).flat_map(lines => lines)
  for kind in ["quay", "anchor"] {
    for answer in [
      "Offered.", "seats shared", " earlier", " later", "in the way", "No start time", "no stops",
      "min too soon", "shut that day", "isn't open yet", "closes too soon", "min late", "busy",
    ] {
      expect said.count(line => line.starts_with(kind) and line.contains(answer)) >= 10
    }
  }
}
