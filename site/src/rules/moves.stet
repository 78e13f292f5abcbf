// A departure's usual start holds for most of the season, so a shift that rescues one visit may
// lose others. This works out what a move would gain and what it would cost.
import ./application { Application }
import ./clock { IslandTime }
import ./exceptions { Exception }
import ./rescue { with_start }
import ./route { Route }
import ./season { Finding, count_for, offers, offers_of }
import ./trip { Run, Trip }
import ./visit { PortDay }

// The gains and losses are offers, and may be another departure's.
pub data Move { minutes: Int, start: IslandTime, gained: Int, lost: Int }

// The visits that a departure would serve if `start` were its usual one, and the offers that the
// other departures would have to give up for it.
pub data Prospect { start: IslandTime, served: Int, displaced: Int }

// Moves a usual start. The exceptions stay as they are.
pub fn move_by(
  minutes: Int,
  run: Run,
  route: Route,
  runs: [Run],
  exceptions: [Exception],
  season: [PortDay],
) -> Move {
  start = run.start.plus(minutes)
  before = offers_of(route, runs, exceptions, season)
  after = offers_of(route, with_start(runs, run.departure, start), exceptions, season)
  Move { minutes, start, gained: count_missing(after, before), lost: count_missing(before, after) }
}

// Moves a departure on one day only. `run` has that day's start.
pub fn move_for_date(minutes: Int, run: Run, application: Application, day: PortDay) -> Move {
  move_by(minutes, run, application.route, application.runs_on(day.date), [], [day])
}

// What a move says is what the form would show once the departure had been given its new start.
pub proof fn a_move_does_what_it_says(
  form: Application,
  taken: Application,
  position: Int,
  minutes: Int,
  season: [PortDay],
) {
  require 0 <= position < form.departures.size
  require taken.route == form.route and taken.vehicles == form.vehicles
  require taken.exceptions == form.exceptions
  require taken.departures.size == form.departures.size
  require every at, departure in form.departures {
    moved = taken.departures[at]
    (moved.id, moved.vehicle) == (departure.id, departure.vehicle)
      and moved.start.minutes == departure.start.minutes + if at == position { minutes } else { 0 }
  }

  claim if move_by(
    minutes,
    form.runs()[position],
    form.route,
    form.runs(),
    form.exceptions,
    season,
  ) returns move {
    (before, after) = (offers(form, season), offers(taken, season))
    move.start == taken.departures[position].start
      and move.gained == after.count(offer => not is_among(offer, before))
      and move.lost == before.count(offer => not is_among(offer, after))
  }

  moved = taken.departures[position]
  prove taken.runs() == with_start(form.runs(), moved.id, moved.start)
}

// The same departure is offered to the same visit, at whatever time.
spec fn is_among(offer: Trip, others: [Trip]) -> Bool {
  any other in others {
    other.run.departure == offer.run.departure and other.visit.id == offer.visit.id
  }
}

// Each shift of the usual start that some missed visit needs, from the smallest up.
pub fn shifts_needed(findings: [Finding]) -> List<Int> {
  var shifts = List<Int>()
  for finding in findings {
    if finding.exception is not none { continue }
    if finding.remedy is :shift(minutes) and not shifts.has(minutes) { shifts.push(minutes) }
  }

  shifts.sorted_by(minutes => (minutes.abs(), minutes))
}

pub fn prospects(
  starts: [IslandTime],
  departure: Int,
  route: Route,
  runs: [Run],
  exceptions: [Exception],
  season: [PortDay],
) -> List<Prospect> {
  without = offers_of(route, runs.filter(run => run.departure != departure), exceptions, season)
  starts.map(start => {
    offers = offers_of(route, with_start(runs, departure, start), exceptions, season)
    Prospect {
      start,
      served: count_for(offers, departure),
      displaced: count_missing(without, offers),
    }
  })
}

// How many of the offers' pairs of a departure and a visit aren't among the others.
fn count_missing(trips: [Trip], others: [Trip]) -> Int {
  claim result == trips.count(trip => not is_among(trip, others))

  pairs = Set.of(others.map(other => (other.run.departure, other.visit.id)))
  trips.count(trip => not pairs.has((trip.run.departure, trip.visit.id)))
}
