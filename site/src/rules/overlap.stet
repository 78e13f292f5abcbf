// The form's warning that two departures would need one vehicle at once.
import ./application { Application }
import ./trip { Run }
import ./visit { PortDay }

// A departure that comes first, and would still have this one's vehicle when it's due to leave, if
// both keep their usual starts. Between two clocks that depends on the ship, so it's the one that
// does so at most visits, and is given with how many those are.
pub fn rival_of(run: Run, application: Application, season: [PortDay]) -> (Run, Int)? {
  offsets = season.flat_map(day => day.visits.map(visit => visit.offset))
  others = application.runs().filter(other => other.vehicle == run.vehicle)
  tour = application.route.duration()
  counted = others.map(
    other => (
      other,
      offsets.count(offset => {
        free = other.start.on_island(offset).plus(tour + other.turnaround)
        other.rank(offset) < run.rank(offset) and run.start.on_island(offset) < free
      }),
    )
  )

  counted.filter(((_, visits)) => visits > 0).min_by(((_, visits)) => -visits)
}
