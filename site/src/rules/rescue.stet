// Finds the smallest change of time that would let a departure serve a visit that it misses.
import ./clock { IslandTime, StatedTime }
import ./day_plan { DayPlan, plan_day }
import ./promises
import ./route { Route, weekday_of }
import ./trip { Run, Trip }
import ./visit { PortDay, Visit }

// A departure that misses a visit, with all that its day is planned from. Shifts are counted from
// `start`, which is the one that the visit has now, and are tried as own starts for all the ships.
pub data Case {
  route: read Route,
  runs: [Run],
  day: read PortDay,
  run: Run,
  visit: read Visit,
  start: IslandTime,
}

// A departure is `crowded_out` if no shift rescues the visit, though one would if it ran alone.
pub type Remedy = not_needed | shift(minutes: Int) | crowded_out | hopeless | not_running

// The same runs, but for one departure's time.
pub fn with_start(runs: [Run], departure: Int, start: StatedTime) -> List<Run> {
  claim result.size == runs.size
  claim every position, run in runs {
    result[position] == if run.departure == departure { Run { ..run, start } } else { run }
  }

  runs.map(run => if run.departure == departure { Run { ..run, start } } else { run })
}

pub fn Case.remedy(self) -> Remedy {
  proved require @runs.has(@run) and @day.visits.has(@visit)
  claim @is_true(result)

  if @smallest_shift() is some(minutes) { return :shift(minutes) }

  prove every trip: Trip {
    if @suits(trip) { @meets_another(trip) }
  }

  alone = Case { ..self, runs: [@run] }
  if alone.smallest_shift() is some(minutes) {
    proof a_rescue_suits(alone, @start.plus(minutes))
    return :crowded_out
  }

  // By itself the departure would be rescued by any start that suits, so none does.
  prove every trip: Trip {
    if @suits(trip) { alone.rescues_as_own_start(trip.start) }
  } by {
    alone_is_served(alone, trip)
  }

  :hopeless
}

// The shift is in minutes, and is negative for an earlier start. Of two that are equally small,
// this gives the earlier, which leaves more time to get back.
pub fn Case.smallest_shift(self) -> Int? {
  claim if result is some(shift) { @is_smallest_rescue(shift) } else { @has_no_rescue() }

  // Taking the shift never moves a departure to another day, which the form couldn't hold.
  claim if result is some(shift) { 0 <= @start.minutes + shift < 24 * 60 }

  // It gives up only once it has planned the day for every start that might suit.
  claim if result is none {
    every trip: Trip {
      if @suits(trip) { @can_be_planned(trip.start.stated()) }
    }
  }

  before = plan_day(@route, @runs, @day)
  (earliest, latest) = @shifts_in_port()

  // This is why the search can leave out the other shifts.
  prove every trip: Trip {
    if @suits(trip) { earliest <= trip.start.minutes - @start.minutes <= latest }
  }

  prove every start: IslandTime {
    if @rescues_as_own_start(start) { earliest <= start.minutes - @start.minutes <= latest }
  }

  for size in 0..=max(-earliest, latest) {
    // Every smaller shift has been ruled out, so the first that works is the smallest.
    invariant every start: IslandTime {
      if (start.minutes - @start.minutes).abs() < size { not @rescues_as_own_start(start) }
    }

    invariant every start: IslandTime {
      shift = start.minutes - @start.minutes
      if shift.abs() < size and earliest <= shift <= latest { @can_be_planned(start.stated()) }
    }

    if earliest <= -size <= latest and @is_rescued_by(@start.plus(-size).stated(), before) {
      return -size
    }

    if earliest <= size <= latest and @is_rescued_by(@start.plus(size).stated(), before) {
      return size
    }
  }

  none
}

// Whether the shift also rescues the visit if the departure keeps its clock. On the ship's, its
// tour for the day's other ship is then at another time, and may be in the way.
pub fn Case.works_on_its_clock(self, shift: Int) -> Bool {
  claim result == @rescues_as_stated(@run.start.plus(shift))

  @is_rescued_by(@run.start.plus(shift), plan_day(@route, @runs, @day))
}

fn Case.is_rescued_by(self, start: StatedTime, before: DayPlan) -> Bool {
  proved require plan_day(@route, @runs, @day) returns _ and before == plan_day(@route, @runs, @day)
  claim result == @rescues_as_stated(start)
  claim @can_be_planned(start)

  moved = plan_day(@route, with_start(@runs, @run.departure, start), @day)
  if not moved.offers.any(offer => offer.run == Run { ..@run, start } and offer.visit == @visit) {
    return false
  }

  served = before.offers.filter(offer => offer.visit == @visit)
  served.all(offer => moved.serves(offer.run.departure, @visit.id))
}

// The least and the greatest shift that keep the tour between the first passenger's leaving the
// ship and the deadline.
fn Case.shifts_in_port(self) -> (Int, Int) {
  earliest = @start.minutes_until(@visit.opens())
  latest = @start.minutes_until(@visit.deadline()) - @route.duration()
  (earliest, latest)
}

// What follows says what the answers mean, and is only for proofs. It mustn't call the search's
// helpers, or one slip would change both. It does call `plan_day` and `with_start`, whose own
// claims say what they give.

// What the page tells an operator whose departure misses the visit.
pub spec fn Case.is_true(self, remedy: Remedy) -> Bool {
  match remedy {
    :not_needed | :not_running => false
    :shift(minutes) => @is_smallest_rescue(minutes)

    // "No start time fits", whatever the other departures do.
    :hopeless => @has_no_rescue() and every trip: Trip { not @suits(trip) }

    // "Other departures in the way", at every start that suits, and there is such a start.
    :crowded_out => @has_no_rescue() and (any trip: Trip { @suits(trip) }) and every trip: Trip {
      if @suits(trip) { @meets_another(trip) }
    }
  }
}

// The trip is this departure's at this visit, from any start, and by itself would break no promise.
spec fn Case.suits(self, trip: Trip) -> Bool {
  trip.run == Run { ..@run, start: trip.start.stated() }
    and trip.visit == @visit
    and promises.is_workable(trip, @route, weekday_of(@day.date))
}

// Another departure would have the trip's vehicle or seats, or else would lose the visit to it.
spec fn Case.meets_another(self, trip: Trip) -> Bool {
  start = trip.run.start
  @costs_another_the_visit(start) or any offer in @offers_if(start) {
    offer.run != trip.run and promises.is_in_the_way(offer, trip)
  }
}

// A start rescues the visit if the departure then serves it, and every other departure that served
// it still does. Taking another's vehicle or boat would only move the problem. The start
// may be on either clock, and so may differ between the day's ships.
pub spec fn Case.rescues_as_stated(self, start: StatedTime) -> Bool {
  @can_be_planned(start)
    and promises.is_offered(@offers_if(start), Run { ..@run, start }, @visit)
    and not @costs_another_the_visit(start)
}

// The same of an own start, which is in island time, and so is one moment for all of them.
pub spec fn Case.rescues_as_own_start(self, start: IslandTime) -> Bool {
  @rescues_as_stated(start.stated())
}

spec fn Case.costs_another_the_visit(self, start: StatedTime) -> Bool {
  any offer in plan_day(@route, @runs, @day).offers {
    offer.visit == @visit and every kept in @offers_if(start) {
      (kept.run.departure, kept.visit.id) != (offer.run.departure, @visit.id)
    }
  }
}

spec fn Case.offers_if(self, start: StatedTime) -> [Trip] {
  plan_day(@route, with_start(@runs, @run.departure, start), @day).offers
}

// This leaves out only a start so far from the day that its minutes overflow.
spec fn Case.can_be_planned(self, start: StatedTime) -> Bool {
  plan_day(@route, @runs, @day) returns _
    and plan_day(@route, with_start(@runs, @run.departure, start), @day) returns _
}

pub spec fn Case.has_no_rescue(self) -> Bool {
  every start: IslandTime { not @rescues_as_own_start(start) }
}

pub spec fn Case.is_smallest_rescue(self, shift: Int) -> Bool {
  (any start: IslandTime {
    start.minutes == @start.minutes + shift and @rescues_as_own_start(start)
  })
    and every start: IslandTime {
      other = start.minutes - @start.minutes
      if @rescues_as_own_start(start) {
        shift.abs() < other.abs() or (shift.abs() == other.abs() and shift <= other)
      }
    }
}

proof fn a_rescue_suits(case: Case, start: IslandTime) {
  require case.rescues_as_own_start(start)
  claim any trip: Trip { case.suits(trip) }
}

proof fn alone_is_served(case: Case, trip: Trip) {
  require case.runs == [case.run] and case.day.visits.has(case.visit)
  require case.suits(trip) and case.can_be_planned(trip.start.stated())
  claim case.rescues_as_own_start(trip.start)

  prove with_start(case.runs, case.run.departure, trip.run.start) == [trip.run]
}
