// An application's offers, over every day of a season.
import time
import ./application { Application, Departure }
import ./day_plan { plan_day }
import ./exceptions { runs_on }
import ./promises
import ./trip { Trip }
import ./visit { PortDay }

// The scores, the totals and the checklist count these, so none may be dropped, added or repeated.
pub fn offers(application: Application, season: [PortDay]) -> List<Trip> {
  claim every day in season {
    every offer in application.plan(day).offers { result.has(offer) }
  }

  claim every offer in result {
    any day in season { application.plan(day).offers.has(offer) }
  }

  claim every offer in result { promises.everyone_is_back_in_time(offer) }
  claim every offer in result {
    any day in season {
      day.visits.has(offer.visit) and is_on_the_form(offer, day.date, application)
    }
  }

  claim if has_each_visit_once(season) { day_plan.has_no_repeats(result) }

  // The chart calls this for each of its bars, so it finds the usual runs once and not once a day.
  usual = application.runs()
  var found = List<Trip>()
  for days_done, day in season {
    invariant every offer in found {
      any done in season[..days_done] { done.visits.has(offer.visit) }
    }

    invariant if has_each_visit_once(season) { day_plan.has_no_repeats(found) }

    runs = runs_on(day.date, usual, application.exceptions)
    found.extend(plan_day(application.route, runs, day).offers)
  }

  found
}

pub spec fn has_each_visit_once(season: [PortDay]) -> Bool {
  every position, day in season {
    day.visits.all_distinct(visit => visit.id) and every earlier in season[..position] {
      every visit in day.visits {
        every other in earlier.visits { visit.id != other.id }
      }
    }
  }
}

// The offer has a departure's letter and that date's start, and is planned for all of its vehicle's
// seats.
spec fn is_on_the_form(offer: Trip, date: time.Date, application: Application) -> Bool {
  run = offer.run
  (any departure in application.departures {
    (departure.id, departure.vehicle) == (run.departure, run.vehicle)
      and application.start_on(date, departure) == run.start
  })
    and promises.leaves_as_entered(offer)
    and every vehicle in application.vehicles {
      if vehicle.id == run.vehicle {
        (vehicle.seats, vehicle.turnaround) == (run.seats, run.turnaround)
      }
    }
}

// What the brochure promises: on the ship's clock, and with no exception that date, an offer leaves
// when that ship's clock shows the time on the form.
pub proof fn the_ships_clock_is_kept(application: Application, day: PortDay, departure: Departure) {
  require application.departures.has(departure) and departure.start.clock == :ship
  require application.exception_on(day.date, departure.id) is none
  claim if application.plan(day) returns plan {
    every offer in plan.offers {
      if offer.run.departure == departure.id {
        offer.start.minutes + offer.visit.offset == departure.start.minutes
      }
    }
  }
}
