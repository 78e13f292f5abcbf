// The proof that a vehicle never serves two overlapping departures. Nothing here runs.
import time
import ./application { Application, Departure }
import ./promises
import ./visit { PortDay, Visit }

// The vehicle rule, in terms of the form alone. If two of its lines name one vehicle, and both
// letters are offered on one day, one is back and turned round before the other leaves. So it is
// with one line that's offered to two ships, unless both leave at the same moment.
pub proof fn no_vehicle_is_double_booked(
  application: Application,
  day: PortDay,
  first: Int,
  second: Int,
) {
  require 0 <= first <= second < application.departures.size
  claim if application.plan(day) returns plan {
    every one in plan.offers {
      every other in plan.offers {
        (a, b) = (application.departures[first], application.departures[second])
        if (one.run.departure, other.run.departure) == (a.id, b.id) {
          are_far_enough_apart(a, one.visit, b, other.visit, day.date, application)
        }
      }
    }
  }
}

spec fn are_far_enough_apart(
  a: Departure,
  a_visit: Visit,
  b: Departure,
  b_visit: Visit,
  date: time.Date,
  application: Application,
) -> Bool {
  tour = application.route.stops.sum(stop => stop.drive + stop.stay) + application.route.drive_back
  (some(one), some(other)) =
    (application.start_on(date, a), application.start_on(date, b)) else return false
  gap = (promises.on_island(one, a_visit) - promises.on_island(other, b_visit)).abs()
  (a == b and gap == 0) or every vehicle in application.vehicles {
    if a.vehicle == vehicle.id and b.vehicle == vehicle.id { gap >= tour + vehicle.turnaround }
  }
}
