// Tries an application against every day of a season.
import time
import ./application { Application }
import ./day_plan { Verdict, plan_day }
import ./promises
import ./rescue { Case, Remedy }
import ./route { Route }
import ./trip { Run, Trip }
import ./visit { PortDay }

// How one departure fares at one visit. It `is_shared` if it's offered to another ship that day
// too, in which case the two sell the same seats.
pub data Finding { date: time.Date, verdict: Verdict, remedy: Remedy, is_shared: Bool }

// A finding for each visit, in the order of the season.
pub fn findings(application: Application, run: Run, season: [PortDay]) -> List<Finding> {
  require application.runs().has(run)
  claim every finding in result { finding.verdict.trip.run == run }
  claim every finding in result {
    if finding.verdict.is_offered() { promises.everyone_is_back_in_time(finding.verdict.trip) }
  }

  // Each departure's offers are taken from the same plans, so those of two departures never clash.
  claim every finding in result { is_from_a_plan(finding, application, season) }

  (route, runs) = (application.route, application.runs())
  var found = List<Finding>()
  for day in season {
    plan = plan_day(route, runs, day)
    for visit in day.visits {
      verdict = plan.verdict(run, visit) else panic("this run isn't one of the application's")
      case = Case { route, runs, day, run, visit }
      remedy = if verdict.is_offered() { Remedy.not_needed } else { case.remedy() }
      is_shared = verdict.is_offered() and count_for(plan.offers, run.departure) > 1
      found.push(Finding { date: day.date, verdict, remedy, is_shared })
    }
  }

  found
}

spec fn is_from_a_plan(finding: Finding, application: Application, season: [PortDay]) -> Bool {
  if finding.verdict.is_offered() {
    any day in season {
      day.date == finding.date
        and plan_day(application.route, application.runs(), day).offers.has(finding.verdict.trip)
    }
  }
}

pub fn offers(application: Application, season: [PortDay]) -> List<Trip> {
  offers_of(application.route, application.runs(), season)
}

pub fn offers_of(route: Route, runs: [Run], season: [PortDay]) -> List<Trip> {
  season.flat_map(day => plan_day(route, runs, day).offers)
}

pub fn count_for(trips: [Trip], departure: Int) -> Int {
  trips.count(trip => trip.run.departure == departure)
}

// The visits that have at least one offer.
pub fn count_visits(trips: [Trip]) -> Int { Set.of(trips.map(trip => trip.visit.id)).size }

// A departure that two ships share on one day has its seats counted once.
pub fn count_seats(application: Application, season: [PortDay]) -> Int {
  runs = application.runs()
  season.sum(day => {
    plan = plan_day(application.route, runs, day)
    runs.filter(run => plan.offers.any(offer => offer.run == run)).sum(run => run.seats)
  })
}
