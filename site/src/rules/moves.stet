// A departure's usual start holds for most of the season, so a shift that rescues one visit may
// lose others. This works out what a move would gain and what it would cost.
import time
import ./application { Application, Vehicle }
import ./clock { IslandTime, StatedTime }
import ./day_plan { plan_day }
import ./exceptions { Exception, Instead, run_on }
import ./findings { Finding }
import ./promises
import ./rescue { with_start }
import ./season { offers }
import ./totals { count_for }
import ./trip { Run, Trip }
import ./visit { PortDay, Visit }

// The gains and losses are offers, and may be another departure's.
pub data Effect { gained: Int, lost: Int }

// A shift can be taken in two ways. For one date it gives an own start, which is in island time.
// For the season it moves the usual start, which keeps its clock.
pub data DateMove { departure: Int, date: time.Date, start: IslandTime, effect: Effect }
pub data SeasonMove { departure: Int, start: StatedTime, effect: Effect }

// The visits that a departure would serve if `start` were its usual one, and the offers that the
// other departures would have to give up for it.
pub data Prospect { start: StatedTime, served: Int, displaced: Int }

// The minutes are counted from the start that this visit has. `run` is that day's.
pub fn move_for_date(
  minutes: Int,
  run: Run,
  visit: Visit,
  application: Application,
  day: PortDay,
) -> DateMove {
  start = run.start.on_island(visit.offset).plus(minutes)
  moved = with_start(application.runs_on(day.date), run.departure, start.stated())
  effect = effect_of(application.plan(day).offers, plan_day(application.route, moved, day).offers)
  DateMove { departure: run.departure, date: day.date, start, effect }
}

// The minutes are counted from the usual start, which `run` has. The exceptions stay as they are.
pub fn move_for_season(
  minutes: Int,
  run: Run,
  application: Application,
  season: [PortDay],
) -> SeasonMove {
  start = run.start.plus(minutes)
  var moved = copy application
  moved.set_usual_start(run.departure, start)
  effect = effect_of(offers(application, season), offers(moved, season))
  SeasonMove { departure: run.departure, start, effect }
}

fn effect_of(before: [Trip], after: [Trip]) -> Effect {
  Effect { gained: count_missing(after, before), lost: count_missing(before, after) }
}

// What a move says is what the form would show once the departure had been given its new start.
pub proof fn a_move_for_the_season_does_what_it_says(
  form: Application,
  taken: Application,
  position: Int,
  minutes: Int,
  season: [PortDay],
) {
  require 0 <= position < form.departures.size
  require taken.route == form.route and taken.vehicles == form.vehicles
  require taken.exceptions == form.exceptions
  require taken.departures.size == form.departures.size
  require every at, departure in form.departures {
    moved = taken.departures[at]
    (moved.id, moved.vehicle, moved.start.clock)
        == (departure.id, departure.vehicle, departure.start.clock)
      and moved.start.minutes == departure.start.minutes + if at == position { minutes } else { 0 }
  }

  claim if move_for_season(minutes, form.runs()[position], form, season) returns move {
    (before, after) = (offers(form, season), offers(taken, season))
    (move.departure, move.start)
        == (taken.departures[position].id, taken.departures[position].start)
      and move.effect.gained == after.count(offer => not is_among(offer, before))
      and move.effect.lost == before.count(offer => not is_among(offer, after))
  }
}

// The same holds of a move for one date, once the departure has been given that start as its own.
pub proof fn a_move_for_a_date_does_what_it_says(
  form: Application,
  taken: Application,
  run: Run,
  visit: Visit,
  minutes: Int,
  start: IslandTime,
  day: PortDay,
) {
  require form.runs_on(day.date).has(run)
    and start.minutes == promises.on_island(run.start, visit) + minutes
  require has_given_own_start(taken, form, run.departure, day.date, start)
  claim if move_for_date(minutes, run, visit, form, day) returns move {
    before = form.plan(day).offers
    after = taken.plan(day).offers
    (move.departure, move.date, move.start) == (run.departure, day.date, start)
      and move.effect.gained == after.count(offer => not is_among(offer, before))
      and move.effect.lost == before.count(offer => not is_among(offer, after))
  }

  an_own_start_moves_one_run(form, taken, run, day.date, start)
}

// The form has this own start, and is otherwise as it was before.
spec fn has_given_own_start(
  form: Application,
  before: Application,
  departure: Int,
  date: time.Date,
  start: IslandTime,
) -> Bool {
  form.differs_only_in_exceptions(before)
    and (any it in form.exceptions {
      (it.departure, it.date, it.instead) == (departure, date, Instead.own_start(start))
    })
    and every it: Exception {
      if (it.departure, it.date) != (departure, date) {
        form.exceptions.has(it) == before.exceptions.has(it)
      }
    }
}

pub proof fn an_own_start_moves_one_run(
  form: Application,
  taken: Application,
  run: Run,
  date: time.Date,
  start: IslandTime,
) {
  require form.runs_on(date).has(run)
    and has_given_own_start(taken, form, run.departure, date, start)
  claim taken.runs_on(date) == with_start(form.runs_on(date), run.departure, start.stated())

  prove every usual in form.runs() {
    if usual.departure == run.departure { run_on(date, usual, form.exceptions) is not none }
  }

  moves_one_run(form.runs(), form.exceptions, taken.exceptions, run.departure, date, start.stated())
}

proof fn moves_one_run(
  usual: [Run],
  before: [Exception],
  after: [Exception],
  departure: Int,
  date: time.Date,
  start: StatedTime,
) {
  require every run in usual {
    if run.departure == departure {
      run_on(date, run, before) is not none and run_on(date, run, after) == Run { ..run, start }
    } else {
      run_on(date, run, after) == run_on(date, run, before)
    }
  }

  claim usual.filter_map(run => run_on(date, run, after))
    == usual
      .filter_map(run => run_on(date, run, before))
      .map(run => if run.departure == departure { Run { ..run, start } } else { run })

  if usual.size > 0 {
    moves_one_run(usual[..usual.size - 1], before, after, departure, date, start)
  }
}

// The same departure is offered to the same visit, at whatever time.
pub spec fn is_among(offer: Trip, others: [Trip]) -> Bool {
  any other in others {
    other.run.departure == offer.run.departure and other.visit.id == offer.visit.id
  }
}

// Each shift of the usual start that some missed visit needs, from the smallest up.
pub fn shifts_needed(findings: [Finding]) -> List<Int> {
  var shifts = List<Int>()
  for finding in findings {
    if finding.season_shift is some(minutes) and not shifts.has(minutes) { shifts.push(minutes) }
  }

  shifts.sorted_by(minutes => (minutes.abs(), minutes))
}

pub fn prospects(
  starts: [StatedTime],
  departure: Int,
  application: Application,
  season: [PortDay],
) -> List<Prospect> {
  var others = copy application, moved = copy application
  others.remove_departure(departure)
  without = offers(others, season)
  starts.map(start => {
    moved.set_usual_start(departure, start)
    found = offers(moved, season)
    Prospect {
      start,
      served: count_for(found, departure),
      displaced: count_missing(without, found),
    }
  })
}

// The application without what makes no difference to a departure's prospects: its usual start, the
// details of the tour, the vehicles' names and any idle vehicle. While this stays the same, they
// needn't be worked out again.
pub fn basis_of_prospects(application: Application, departure: Int) -> Application {
  var basis = copy application
  basis.set_usual_start(departure, StatedTime { minutes: 0 })
  (basis.operator, basis.contact, basis.tour) = ("", "", "")
  for vehicle in application.vehicles {
    if application.departures_with(vehicle.id).is_empty() {
      basis.remove_vehicle(vehicle.id)
    } else {
      basis.update_vehicle(Vehicle { ..vehicle, name: "" })
    }
  }

  basis
}

// How many of the offers' pairs of a departure and a visit aren't among the others.
fn count_missing(trips: [Trip], others: [Trip]) -> Int {
  claim result == trips.count(trip => not is_among(trip, others))

  pairs = Set.of(others.map(other => (other.run.departure, other.visit.id)))
  trips.count(trip => not pairs.has((trip.run.departure, trip.visit.id)))
}
