// Decides which departures are offered to which ships on one day.
//
// Departures compete for vehicles and for seats in the boats. The earlier one always comes first,
// and one that isn't offered holds nothing, so a later one can stand in for it. A departure on the
// ship's clock leaves at two times for ships whose clocks differ, and so competes with itself.
import ./promises
import ./route { Closure, Route, Weekday, weekday_of }
import ./trip { FreeSeats, Run, Trip, plan_trip }
import ./visit { PortDay, Visit }

pub type Obstacle =
  | no_stops
  | not_ashore(minutes: Int)
  | stop_shut(position: Int, closure: Closure)
  | back_too_late(minutes: Int)
  | vehicle_busy(other: Trip)

// A trip is offered if it has no obstacles.
pub data Verdict { trip: Trip, obstacles: List<Obstacle> }

pub type DayPlan { pub readonly offers: List<Trip>, pub readonly misses: List<Verdict> }
  claim every offer in @offers { promises.everyone_is_back_in_time(offer) }
  claim every offer in @offers { promises.nobody_is_left_at_the_pier(offer) }
  claim every later in 0..@offers.size {
    every earlier in 0..later {
      promises.comes_no_later(@offers[earlier], @offers[later])
        and promises.vehicle_is_not_shared(@offers[earlier], @offers[later])
        and promises.seats_are_not_shared(@offers[earlier], @offers[later])
    }
  }
  claim every miss in @misses {
    not miss.is_offered() and promises.leaves_as_entered(miss.trip)
  }
  claim every offer in @offers { promises.leaves_as_entered(offer) }

  // No vehicle is held past midnight, so the plans of two days can't clash.
  claim every offer in @offers {
    0 <= offer.start.minutes and offer.end.minutes + offer.run.turnaround <= 24 * 60
  }

pub fn Verdict.is_offered(self) -> Bool { @obstacles.is_empty() }

pub fn plan_day(route: Route, runs: [Run], day: PortDay) -> DayPlan {
  claim every offer in result.offers { is_as_applied_for(offer, route, runs, day) }

  // There are as many verdicts as there are pairs of a departure and a ship.
  claim result.offers.size + result.misses.size == runs.size * day.visits.size

  // No departure is offered to a ship twice.
  claim if are_told_apart(runs, day) { has_no_repeats(result.offers) }

  claim have_had_their_turns(result.offers, runs, route, day)
  claim have_earliest_seats(result.offers)

  weekday = weekday_of(day.date)
  turns = turns_in_order(runs, day)

  var plan = DayPlan { offers: [], misses: [] }
  for done, turn in turns {
    invariant every offer in plan.offers { is_as_applied_for(offer, route, runs, day) }
    invariant plan.offers.size + plan.misses.size == done
    invariant have_earliest_seats(plan.offers)
    invariant every it in turns[..done] {
      had_its_turn(plan.offers, it.run, it.visit, route, weekday)
    }

    invariant every offer in plan.offers {
      every later in turns[done..] { is_ahead_of(offer, later) }
    }

    invariant every offer in plan.offers {
      any it in turns[..done] { (it.run, it.visit) == (offer.run, offer.visit) }
    }

    invariant if are_told_apart(runs, day) { has_no_repeats(plan.offers) }

    plan.consider(route, weekday, turn)
  }

  plan
}

// One departure, to be tried for one ship.
data Turn { rank: (Int, Int), run: read Run, visit: read Visit }

// Where the rank is the same, the ships keep the port's order.
fn turns_in_order(runs: [Run], day: PortDay) -> List<Turn> {
  claim result.size == runs.size * day.visits.size
  claim every turn in result {
    runs.has(turn.run) and day.visits.has(turn.visit) and is_ranked(turn)
  }

  claim every run in runs {
    every visit in day.visits {
      any turn in result { turn.run == run and turn.visit == visit }
    }
  }

  claim every later in 0..result.size {
    every earlier in 0..later { result[earlier].rank <= result[later].rank }
  }

  claim if are_told_apart(runs, day) { are_different(result) }

  var turns = List<Turn>()
  for runs_done, run in runs {
    invariant every turn in turns { runs[..runs_done].has(turn.run) }
    invariant if are_told_apart(runs, day) { are_different(turns) }

    for visit in day.visits {
      invariant if are_told_apart(runs, day) { are_different(turns) }

      turns.push(Turn { rank: run.rank(visit.offset), run, visit })
    }
  }

  turns.sort_by(turn => turn.rank)
  turns
}

spec fn is_ranked(turn: Turn) -> Bool {
  turn.rank == (promises.on_island(turn.run.start, turn.visit), turn.run.departure)
}

spec fn are_different(turns: [Turn]) -> Bool {
  turns.all_distinct(turn => (turn.run.departure, turn.visit.id))
}

spec fn is_ahead_of(offer: Trip, turn: Turn) -> Bool {
  (offer.start.minutes, offer.run.departure) <= turn.rank
}

spec fn are_told_apart(runs: [Run], day: PortDay) -> Bool {
  runs.all_distinct(run => run.departure) and day.visits.all_distinct(visit => visit.id)
}

pub spec fn has_no_repeats(offers: [Trip]) -> Bool {
  offers.all_distinct(offer => (offer.run.departure, offer.visit.id))
}

// A departure is turned down only if, whichever seats it took, it would break a promise or find an
// offer in its way that comes first.
spec fn had_its_turn(
  offers: [Trip],
  run: Run,
  visit: Visit,
  route: Route,
  weekday: Weekday,
) -> Bool {
  promises.is_offered(offers, run, visit) or every trip: Trip {
    if trip.run == run and trip.visit == visit and promises.is_workable(trip, route, weekday) {
      any offer in offers { promises.is_in_the_way(offer, trip) }
    }
  }
}

spec fn have_had_their_turns(offers: [Trip], runs: [Run], route: Route, day: PortDay) -> Bool {
  every run in runs {
    every visit in day.visits {
      had_its_turn(offers, run, visit, route, weekday_of(day.date))
    }
  }
}

// No group keeps another out by taking later seats than it needs.
spec fn have_earliest_seats(offers: [Trip]) -> Bool {
  every position, offer in offers { promises.has_earliest_seats(offer, offers[..position]) }
}

// An offer is for one of these departures and ships, and breaks no promise by itself.
spec fn is_as_applied_for(offer: Trip, route: Route, runs: [Run], day: PortDay) -> Bool {
  runs.has(offer.run)
    and day.visits.has(offer.visit)
    and promises.is_workable(offer, route, weekday_of(day.date))
}

// At no minute of an offer's stay would the sign on the gate say that the stop is shut.
pub proof fn no_stay_is_outside_its_hours(route: Route, runs: [Run], day: PortDay, minute: Int) {
  claim if plan_day(route, runs, day) returns plan {
    every offer in plan.offers {
      every position, stop in route.stops {
        leaves = offer.start.minutes + route.stops[..position + 1].sum(it => it.drive + it.stay)
        if stop.hours is some(hours) and leaves - stop.stay <= minute <= leaves {
          promises.is_within_hours(minute, hours)
        }
      }
    }
  }
}

pub fn DayPlan.serves(self, departure: Int, visit: Int) -> Bool {
  @offers.any(offer => offer.run.departure == departure and offer.visit.id == visit)
}

pub fn DayPlan.verdict(self, run: Run, visit: Visit) -> Verdict? {
  claim if result is some(verdict) and verdict.is_offered() { @offers.has(verdict.trip) }
  claim if result is some(verdict) { verdict.trip.run == run and verdict.trip.visit == visit }
  claim if promises.is_offered(@offers, run, visit) {
    result is some(verdict) and verdict.is_offered()
  }

  if @offers.first_where(offer => offer.run == run and offer.visit == visit) is some(trip) {
    return Verdict { trip, obstacles: [] }
  }

  @misses.first_where(miss => miss.trip.run == run and miss.trip.visit == visit)
}

fn DayPlan.consider(edit self, route: Route, weekday: Weekday, turn: Turn) {
  proved require is_ranked(turn)
  proved require every offer in @offers { is_ahead_of(offer, turn) }
  claim had_its_turn(@offers, turn.run, turn.visit, route, weekday)
  claim if have_earliest_seats(old @offers) { have_earliest_seats(@offers) }

  trip = plan_trip(route, turn.run, turn.visit, free_seats(@offers, turn.visit))
  obstacles = find_obstacles(route, weekday, trip, @offers)
  if obstacles.is_empty() { @offers.push(trip) } else { @misses.push(Verdict { trip, obstacles }) }
}

fn free_seats(offers: [Trip], visit: Visit) -> FreeSeats {
  claim every offer in offers {
    if offer.visit == visit {
      offer.out.first_seat + offer.run.seats <= result.out
        and offer.back.first_seat + offer.run.seats <= result.back
    }
  }

  claim result.out == 0 or any offer in offers {
    offer.visit == visit and offer.out.first_seat + offer.run.seats == result.out
  }

  claim result.back == 0 or any offer in offers {
    offer.visit == visit and offer.back.first_seat + offer.run.seats == result.back
  }

  var free = FreeSeats {}
  for offer in offers {
    if offer.visit != visit { continue }
    free.out = max(free.out, offer.out.first_seat + offer.run.seats)
    free.back = max(free.back, offer.back.first_seat + offer.run.seats)
  }

  free
}

fn find_obstacles(route: Route, weekday: Weekday, trip: Trip, offers: [Trip]) -> List<Obstacle> {
  // Nothing is turned down without a reason.
  claim result.is_empty()
    == (route.stops.size > 0
      and trip.spare_at_start() >= 0
      and route.is_open(weekday, trip.start)
      and trip.spare_at_end() >= 0
      and every offer in offers { promises.vehicle_is_not_shared(offer, trip) })

  var found = List<Obstacle>()
  if route.stops.is_empty() { found.push(:no_stops) }
  if trip.spare_at_start() < 0 { found.push(:not_ashore(-trip.spare_at_start())) }
  if route.first_closure(weekday, trip.start) is some((position, closure)) {
    found.push(:stop_shut(position, closure))
  }

  if trip.spare_at_end() < 0 { found.push(:back_too_late(-trip.spare_at_end())) }
  if offers.first_where(offer => offer.clashes_with(trip)) is some(other) {
    found.push(:vehicle_busy(other))
  }

  found
}
