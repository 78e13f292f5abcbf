// A departure has one time for the whole season, so a shift that rescues one visit may lose others.
// This works out what a move would gain and what it would cost.
import ./clock { IslandTime }
import ./rescue { with_start }
import ./route { Route }
import ./season { Finding, count_for, offers_of }
import ./trip { Run, Trip }
import ./visit { PortDay }

// The gains and losses are offers, and may be another departure's.
pub data Move { minutes: Int, start: IslandTime, gained: Int, lost: Int }

// The visits that a departure would serve from `start`, and the offers that the other departures
// would have to give up for it.
pub data Prospect { start: IslandTime, served: Int, displaced: Int }

pub fn move_by(minutes: Int, run: Run, route: Route, runs: [Run], season: [PortDay]) -> Move {
  start = run.start.plus(minutes)
  before = offers_of(route, runs, season)
  after = offers_of(route, with_start(runs, run.departure, start), season)
  Move { minutes, start, gained: count_missing(after, before), lost: count_missing(before, after) }
}

// Each shift that some missed visit needs, from the smallest up.
pub fn shifts_needed(findings: [Finding]) -> List<Int> {
  var shifts = List<Int>()
  for finding in findings {
    if finding.remedy is :shift(minutes) and not shifts.has(minutes) { shifts.push(minutes) }
  }

  shifts.sorted_by(minutes => (minutes.abs(), minutes))
}

pub fn prospects(
  starts: [IslandTime],
  departure: Int,
  route: Route,
  runs: [Run],
  season: [PortDay],
) -> List<Prospect> {
  without = offers_of(route, runs.filter(run => run.departure != departure), season)
  starts.map(start => {
    offers = offers_of(route, with_start(runs, departure, start), season)
    Prospect {
      start,
      served: count_for(offers, departure),
      displaced: count_missing(without, offers),
    }
  })
}

// How many of the offers' pairs of a departure and a visit aren't among the others.
fn count_missing(trips: [Trip], others: [Trip]) -> Int {
  pairs = Set.of(others.map(other => (other.run.departure, other.visit.id)))
  trips.count(trip => not pairs.has((trip.run.departure, trip.visit.id)))
}
