// One departure tried against one ship's visit.
import ./clock { IslandTime, Offset, StatedTime }
import ./ferry { Passage }
import ./promises
import ./route { Route }
import ./visit { Seats, Visit, pier_walk }

pub const max_turnaround = 90

pub type Turnaround = Int where 0 <= it <= max_turnaround

// A departure, with what the rules need to know of its vehicle. It's always planned as if full.
pub data Run {
  departure: Int,
  start: StatedTime,
  vehicle: Int,
  seats: Seats,
  turnaround: Turnaround,
}

// Vehicles and seats are given out in this order, which may depend on the ship's clock.
pub fn Run.rank(self, offset: Offset) -> (Int, Int) {
  (@start.on_island(offset).minutes, @departure)
}

// `start` is when the vehicle leaves with this ship's passengers, and `end` when it's back at the
// pier.
pub data Trip {
  run: Run,
  visit: Visit,
  start: IslandTime,
  end: IslandTime,
  out: Passage,
  back: Passage,
}

// The first shuttle seat in each direction that no earlier group has been given.
pub data FreeSeats { out: Int = 0, back: Int = 0 } where out >= 0, back >= 0

pub fn plan_trip(route: Route, run: Run, visit: Visit, free: FreeSeats) -> Trip {
  claim result.run == run and result.visit == visit
  claim promises.leaves_as_entered(result)
  claim result.end.minutes
    == result.start.minutes + route.stops.sum(it => it.drive + it.stay) + route.drive_back
  claim result.out.passengers == run.seats and result.back.passengers == run.seats
  claim result.out.first_seat == free.out and result.back.first_seat >= free.back

  // The minutes in hand are negative just when some passenger would be let down.
  claim (result.spare_at_start() >= 0) == promises.nobody_is_left_at_the_pier(result)
  claim (result.spare_at_end() >= 0) == promises.everyone_is_back_in_time(result)

  // If any of the free seats would do, so do these, and they're the earliest that do.
  claim every other: Trip {
    if is_alternative(other, result, free) and promises.nobody_is_left_at_the_pier(other) {
      promises.nobody_is_left_at_the_pier(result)
    }
  }

  claim every other: Trip {
    if is_alternative(other, result, free) and promises.everyone_is_back_in_time(other) {
      promises.everyone_is_back_in_time(result) and result.back.first_seat <= other.back.first_seat
    }
  }

  start = run.start.on_island(visit.offset)
  end = start.plus(route.duration())
  out = ferry.bring_ashore(visit, run.seats, free.out)
  back = ferry.bring_aboard(visit, run.seats, free.back, end.plus(pier_walk))
  Trip { run, visit, start, end, out, back }
}

// The same tour for the same ship, in any of the seats that are free.
pub spec fn is_alternative(other: Trip, trip: Trip, free: FreeSeats) -> Bool {
  (other.run, other.visit, other.start, other.end) == (trip.run, trip.visit, trip.start, trip.end)
    and other.out.first_seat >= free.out
    and other.back.first_seat >= free.back
}

// When the last passenger reaches the vehicle.
pub fn Trip.gathered(self) -> IslandTime { @out.done.plus(pier_walk) }

// The minutes in hand at the start. It's negative if the vehicle would leave people behind.
pub fn Trip.spare_at_start(self) -> Int { @gathered().minutes_until(@start) }

// The minutes in hand beyond the safety margin. It's negative if the trip cuts into the margin.
pub fn Trip.spare_at_end(self) -> Int { @back.done.minutes_until(@visit.deadline()) }

pub fn Trip.vehicle_free(self) -> IslandTime { @end.plus(@run.turnaround) }

// A departure carries two ships' passengers together only if it leaves at one moment for both.
pub fn Trip.is_same_tour(self, other: Trip) -> Bool { @start == other.start and @run == other.run }

pub fn Trip.clashes_with(self, other: Trip) -> Bool {
  not @is_same_tour(other)
    and @run.vehicle == other.run.vehicle
    and @start < other.vehicle_free()
    and other.start < @vehicle_free()
}
