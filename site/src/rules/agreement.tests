// Compares what the rules say of a whole season with the slow model.
import time
import ../wording
import ./clock { glue }
import ./example { example }
import ./ferry { Direction }
import ./findings { Finding, findings_for }
import ./moves
import ./port
import ./route
import ./season
import ./season_model { Ruling }
import ./totals { count_for, count_seats, count_visits }
import ./trip { Trip }
import ./worlds { World, world_from }

// When each passenger's boat leaves, on the ship's clock.
fn boats_of(trip: Trip, direction: Direction) -> List<Int> {
  passage = if direction == :ashore { trip.out } else { trip.back }
  ferry.batches(trip.visit, direction, passage).flat_map(batch => {
    List.filled(batch.passengers, batch.leaves.minutes + trip.visit.offset)
  })
}

// The model writes a length with plain spaces.
fn as_read(text: Str) -> Text { text.replace(glue, " ") }

fn compare(finding: Finding, ruling: Ruling, world: World) {
  outcome = ruling.outcome
  expect (finding.date, finding.visit) == (outcome.date, outcome.visit)
  expect finding.exception
    == season_model.exception_for(world.form, outcome.departure.id, outcome.date)
  expect as_read(wording.result(finding)) == ruling.result
  expect finding.season_shift == if ruling.is_for_season { ruling.shift } else { none }
  expect (finding.verdict is none) == (ruling.result == "Not running this date")
  verdict = finding.verdict else return
  (trip, offset) = (verdict.trip, outcome.visit.offset)
  expect trip.visit == outcome.visit
  expect verdict.obstacles.map(
    it => as_read(wording.obstacle(world.form.route, finding.departure, it))
  ) == outcome.reasons
  expect [trip.gathered(), trip.start, trip.end, trip.back.done].map(it => it.minutes + offset)
    == [outcome.gathered, outcome.leaves, outcome.returns, outcome.aboard]
  expect (boats_of(trip, :ashore), boats_of(trip, :aboard)) == (outcome.out, outcome.back)
}

// Returns all that was said, each line beginning with the kind of visit.
fn compare_findings(world: World) -> List<Text> {
  var said = List<Text>()
  for run in world.form.runs() {
    findings = findings_for(world.form, run.departure, world.season)
    expected = season_model.rulings(world.form, run.departure, world.season)
    expect findings.size == expected.size
    for position, finding in findings {
      compare(finding, expected[position], world)
      outcome = expected[position].outcome
      kind = if outcome.visit.landing is :berth { "quay" } else { "anchor" }
      said.push("{kind}: {wording.result(finding)}. {outcome.reasons.join(". ")}")
      if finding.exception is none
          and finding.remedy is :shift(minutes)
          and minutes != 0
          and finding.season_shift is none {
        said.push("{kind}: not for the season")
      }
    }
  }

  said
}

test "the example's findings are the model's" {
  _ = compare_findings(World { form: example, season: port.season })
}

test "any world's findings are the model's" (seed: u32) { _ = compare_findings(world_from(seed)) }

// If the worlds stopped reaching some answer, the comparisons would pass without trying it.
test "the findings of 1,000 worlds are the model's, and have every kind of answer" {
  set_time_limit(120s)
  said = List.filled_by(1000, seed => compare_findings(world_from(seed))).flat_map(lines => lines)
  for kind in ["quay", "anchor"] {
    for answer in [
      "Offered.", "seats shared", " earlier", " later", "in the way", "No start time", "no stops",
      "min too soon", "shut that day", "isn't open yet", "closes too soon", "safety margin", "busy",
      "Not running", " for Ship", "as an own start", "not for the season",
    ] {
      expect said.count(line => line.starts_with(kind) and line.contains(answer)) >= 10
    }
  }
}

fn compare_totals(world: World) {
  (form, days) = (world.form, world.season)
  offers = season.offers(form, days)
  served = season_model.served(form, form.departures, days)
  expect offers.map(offer => (offer.run.departure, offer.visit.id)) == served
  for departure in form.departures {
    expect count_for(offers, departure.id) == served.count(pair => pair.0 == departure.id)
  }

  var visits = 0, seats = 0
  for day in days {
    visits += day.visits.count(visit => served.any(pair => pair.1 == visit.id))
    outcomes = season_model.plan(form, season_model.on_date(form, form.departures, day.date), day)
    for departure in form.departures {
      offered = outcomes.filter(it => it.is_offered() and it.departure.id == departure.id)
      tours = Set.of(offered.map(it => it.start())).size
      seats += tours * form.vehicles.filter(it => it.id == departure.vehicle).sum(it => it.seats)
    }
  }

  expect (count_visits(offers), count_seats(form, days)) == (visits, seats)
}

// Tries each shift that the page would list, and the chart's bar at the same start.
fn compare_moves(world: World) {
  (form, days, runs) = (world.form, world.season, world.form.runs())
  before = season_model.served(form, form.departures, days)
  for run in runs {
    id = run.departure
    without = season_model.served(form, form.departures.filter(it => it.id != id), days)
    for minutes in moves.shifts_needed(findings_for(form, id, days)) {
      start = run.start.minutes + minutes
      after = season_model.served(form, season_model.moved(form.departures, id, start), days)
      move = moves.move_for_season(minutes, run, form, days)
      expect move.start.minutes == start and move.effect.gained >= 1
      expect move.effect.gained == after.count(pair => not before.has(pair))
      expect move.effect.lost == before.count(pair => not after.has(pair))

      bar = moves.prospects([move.start], id, moves.basis_of_prospects(form, id), days)[0]
      expect bar.served == after.count(pair => pair.0 == id)
      expect bar.displaced == without.count(pair => not after.has(pair))
    }
  }
}

test "the scores and totals are the model's" (seed: u32) { compare_totals(world_from(seed)) }

test "what each listed shift gains and loses is the model's" (seed: u32) {
  compare_moves(world_from(seed))
}

test "what each shift gains and loses for its date is the model's" (seed: u32) {
  World { form, season: days } = world_from(seed)
  for day in days {
    for run in form.runs_on(day.date) {
      for ruling in season_model.rulings(form, run.departure, [day]) {
        move = moves.move_for_date(ruling.shift else continue, run, ruling.outcome.visit, form, day)
        expect (move.effect.gained, move.effect.lost) == season_model.effects(ruling, form, days)[0]
      }
    }
  }
}

test "the example's totals and shifts are the model's" {
  compare_totals(World { form: example, season: port.season })
  compare_moves(World { form: example, season: port.season })
}

test "a date's weekday is the model's" (date: time.Date) {
  expect route.weekday_of(date) == season_model.weekday(date)
}
