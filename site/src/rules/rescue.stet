// Finds the smallest change of time that would let a departure serve a visit that it misses.
import ./clock { IslandTime }
import ./day_plan { DayPlan, plan_day }
import ./route { Route }
import ./trip { Run }
import ./visit { PortDay, Visit }

// A departure that misses a visit, with all that its day is planned from.
pub data Case { route: read Route, runs: [Run], day: read PortDay, run: Run, visit: read Visit }

// The same runs, but for one departure's time.
pub fn with_start(runs: [Run], departure: Int, start: IslandTime) -> List<Run> {
  claim result.size == runs.size
  claim every position, run in runs {
    result[position] == if run.departure == departure { Run { ..run, start } } else { run }
  }

  runs.map(run => if run.departure == departure { Run { ..run, start } } else { run })
}

// The shift is in minutes, and is negative for an earlier start. Of two that are equally small,
// this gives the earlier, which leaves more time to get back.
pub fn Case.smallest_shift(self) -> Int? {
  claim if result is some(shift) { @is_rescued_by(shift) }
  claim if result is some(shift) {
    every other: Int {
      if other.abs() < shift.abs() { @is_no_help(other) }
    }
  }

  claim if result is none {
    every shift: Int { @is_no_help(shift) }
  }

  (earliest, latest) = @shifts_in_port()
  for size in 0..=max(-earliest, latest) {
    // Every smaller shift has been ruled out, so the first that works is the smallest.
    invariant every other: Int {
      if other.abs() < size { @is_no_help(other) }
    }

    if earliest <= -size <= latest and @is_rescued_by(-size) { return -size }
    if earliest <= size <= latest and @is_rescued_by(size) { return size }
  }

  none
}

// A shift rescues the visit if the departure then serves it, and every other departure that served
// it still does. Taking another's vehicle or boat would only move the problem.
fn Case.is_rescued_by(self, shift: Int) -> Bool {
  // This is why the search can leave out the other shifts.
  claim if result { @shifts_in_port().0 <= shift <= @shifts_in_port().1 }

  start = @run.start.plus(shift)
  moved = plan_day(@route, with_start(@runs, @run.departure, start), @day)
  if not moved.offers.any(offer => offer.run == Run { ..@run, start } and offer.visit == @visit) {
    return false
  }

  before = plan_day(@route, @runs, @day).offers.filter(offer => offer.visit == @visit)
  before.all(offer => moved.serves(offer.run.departure, @visit.id))
}

// A shift so large that the time overflows has no answer, and so isn't a rescue either.
spec fn Case.is_no_help(self, shift: Int) -> Bool {
  if @is_rescued_by(shift) returns is_rescued { not is_rescued }
}

// The least and the greatest shift that keep the tour between the first passenger's leaving the
// ship and the deadline.
fn Case.shifts_in_port(self) -> (Int, Int) {
  earliest = @run.start.minutes_until(@visit.opens())
  latest = @run.start.minutes_until(@visit.deadline()) - @route.duration()
  (earliest, latest)
}
