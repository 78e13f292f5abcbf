// How a departure fares at each visit of a season, and what would rescue those that it misses.
import time
import ./application { Application }
import ./clock { StatedTime }
import ./day_plan { Verdict }
import ./exceptions { Instead }
import ./promises
import ./rescue { Case, Remedy }
import ./trip { Trip }
import ./visit { PortDay, Visit }

// How one departure fares at one visit. There's no verdict if it isn't running on that date. It
// `is_shared` if it's offered to another ship at the same moment, in which case the two sell the
// same seats. `season_shift` is the remedy's shift, if moving the usual start by it would do too.
pub data Finding {
  date: time.Date,
  visit: Visit,
  departure: Int,
  exception: Instead?,
  verdict: Verdict?,
  remedy: Remedy,
  season_shift: Int?,
  is_shared: Bool,
}

// This is none unless the departure is offered.
pub fn Finding.offer(self) -> read Trip? {
  if @verdict is some(verdict) and verdict.is_offered() { verdict.trip } else { none }
}

pub fn Finding.is_offered(self) -> Bool { @offer() is not none }

// A finding for each visit, in the order of the season.
pub fn findings_for(application: Application, departure: Int, season: [PortDay]) -> List<Finding> {
  require application.departures.any(it => it.id == departure)
  claim result.map(finding => (finding.date, finding.visit))
    == season.flat_map(day => day.visits.map(visit => (day.date, visit)))
  claim every finding in result { finding.departure == departure }
  claim every finding in result {
    if finding.offer() is some(trip) { promises.everyone_is_back_in_time(trip) }
  }

  // Each departure's offers are taken from the same plans, so those of two departures never clash.
  claim every finding in result {
    any day in season { is_true(finding, application, day) }
  }

  claim every finding in result {
    finding.exception == application.exception_on(finding.date, departure)
  }

  var found = List<Finding>()
  for day in season { found.append(findings_on(day, application, departure)) }

  found
}

fn findings_on(day: PortDay, application: Application, departure: Int) -> List<Finding> {
  claim result.map(finding => (finding.date, finding.visit))
    == day.visits.map(visit => (day.date, visit))
  claim every finding in result {
    finding.departure == departure
      and finding.exception == application.exception_on(day.date, departure)
      and is_true(finding, application, day)
  }

  date = day.date
  (runs, exception) = (application.runs_on(date), application.exception_on(date, departure))
  run = runs.first_where(it => it.departure == departure) else return day.visits.map(visit => {
    Finding {
      date,
      visit,
      departure,
      exception,
      verdict: none,
      remedy: :not_running,
      season_shift: none,
      is_shared: false,
    }
  })

  plan = application.plan(day)
  day.visits.map(visit => {
    verdict =
      plan.verdict(run, visit) else panic("the plan has a verdict for every departure and ship")
    case = Case { route: application.route, runs, day, run, visit, start: verdict.trip.start }
    remedy = if verdict.is_offered() { Remedy.not_needed } else { case.remedy() }
    is_shared = verdict.is_offered() and plan.offers.count(it => it.is_same_tour(verdict.trip)) > 1
    season_shift = if exception is none { shift_for_season(case, remedy) } else { none }
    Finding { date, visit, departure, exception, verdict, remedy, season_shift, is_shared }
  })
}

// The form can't hold a usual start that's on another day.
fn shift_for_season(case: Case, remedy: Remedy) -> Int? {
  :shift(minutes) = remedy else return none
  if case.run.start.plus(minutes).is_within_day() and case.works_on_its_clock(minutes) {
    minutes
  } else {
    none
  }
}

// A finding says that the departure isn't running just if it's not among the day's runs.
spec fn is_true(finding: Finding, application: Application, day: PortDay) -> Bool {
  runs = application.runs_on(day.date)
  finding.date == day.date
    and day.visits.has(finding.visit)
    and (if finding.season_shift is some(minutes) { finding.remedy == :shift(minutes) })
    and if finding.verdict is some(verdict) {
      runs.has(verdict.trip.run)
        and (verdict.trip.run.departure, verdict.trip.visit) == (finding.departure, finding.visit)
        and promises.leaves_as_entered(verdict.trip)
        and follows_the_plan(finding, verdict, application, day)
    } else {
      finding.remedy == :not_running and every run in runs { run.departure != finding.departure }
    }
}

// The finding has the plan's offer if there is one, and otherwise the right remedy. Seats that are
// offered to another ship too are never passed off as this one's alone.
spec fn follows_the_plan(
  finding: Finding,
  verdict: Verdict,
  application: Application,
  day: PortDay,
) -> Bool {
  trip = verdict.trip
  planned = application.plan(day).offers
  if verdict.is_offered() {
    planned.has(trip) and finding.remedy == :not_needed and every other in planned {
      if (other.run, other.start) == (trip.run, trip.start) and other.visit != trip.visit {
        finding.is_shared
      }
    }
  } else {
    (route, runs) = (application.route, application.runs_on(day.date))
    case = Case { route, runs, day, run: trip.run, visit: trip.visit, start: trip.start }
    not promises.is_offered(planned, trip.run, trip.visit)
      and case.is_true(finding.remedy)
      and (finding.season_shift is not none) == has_season_shift(finding, case)
  }
}

// A shift is given for the season just if the usual start, moved by it, would rescue the visit.
spec fn has_season_shift(finding: Finding, case: Case) -> Bool {
  finding.exception is none and finding.remedy is :shift(minutes) and any usual: StatedTime {
    (usual.minutes, usual.clock) == (case.run.start.minutes + minutes, case.run.start.clock)
      and 0 <= usual.minutes < 24 * 60
      and case.rescues_as_stated(usual)
  }
}
