// Gives departures their own starts wherever a small shift gains an offer, loses none and
// moves none far.
import time
import ./application { Application }
import ./clock { IslandTime, StatedTime }
import ./day_plan { plan_day }
import ./exceptions { Exception }
import ./findings { findings_for }
import ./moves { is_among }
import ./promises
import ./rescue { with_start }
import ./route { Route }
import ./season { offers }
import ./trip { Run }
import ./visit { PortDay }

pub const max_limit = 480

// The largest shift to take, and the furthest that it may move an offer, in minutes.
pub type Limit = Int where 1 <= it <= max_limit, "Enter a whole number from 1 to 480."

pub data Rescued { own_starts: Int, offers_gained: Int }

pub fn rescue_dates(edit form: Application, limit: Limit, season: [PortDay]) -> Rescued {
  claim only_adds_own_starts(form, old form, limit, season)
  claim if season.all_distinct(day => day.date) {
    every day in season { keeps_every_offer(form, old form, day) }
  }

  claim if season.all_distinct(day => day.date) {
    every day in season { moves_no_offer_far(form, old form, limit, day) }
  }

  (exceptions_before, offers_before) = (form.exceptions.size, offers(form, season).size)
  for days_done, day in season {
    invariant if season.all_distinct(it => it.date) {
      every position, it in season {
        if position < days_done {
          keeps_every_offer(form, old form, it) and moves_no_offer_far(form, old form, limit, it)
        } else {
          form.runs_on(it.date) == (old form).runs_on(it.date)
        }
      }
    }

    rescue_date(edit form, limit, day)
  }

  Rescued {
    own_starts: form.exceptions.size - exceptions_before,
    offers_gained: offers(form, season).size - offers_before,
  }
}

fn rescue_date(edit form: Application, limit: Limit, day: PortDay) {
  claim only_adds_own_starts(form, old form, limit, [day])
  claim keeps_every_offer(form, old form, day)
  claim moves_no_offer_far(form, old form, limit, day)
  claim every date: time.Date {
    if date != day.date { form.runs_on(date) == (old form).runs_on(date) }
  }

  // This ends, since each turn leaves one fewer departure with no exception on that date.
  loop {
    invariant only_adds_own_starts(form, old form, limit, [day])
    invariant keeps_every_offer(form, old form, day)
    invariant moves_no_offer_far(form, old form, limit, day)

    // A departure is moved at most once, so small moves can't add up.
    invariant every run in form.runs_on(day.date) {
      (old form).runs_on(day.date).has(run)
        or form.exception_on(day.date, run.departure) is not none
    }

    (run, start) = first_rescue(form, limit, day) else break
    spec before = form
    form.set_exception(Exception {
      departure: run.departure,
      date: day.date,
      instead: :own_start(start),
    })

    proof moves.an_own_start_moves_one_run(before, form, run, day.date, start)
    prove keeps_every_offer(form, before, day)
    prove every it in before.runs_on(day.date) {
      if before.exception_on(day.date, it.departure) is not none {
        form.exception_on(day.date, it.departure) is not none
      }
    }

    prove form.exception_on(day.date, run.departure) is not none
    proof a_first_move_stays_near(
      form.route,
      (old form).runs_on(day.date),
      before.runs_on(day.date),
      run,
      start,
      limit,
      day,
    )
  }

  prove every date: time.Date {
    if date != day.date { form.runs_on(date) == (old form).runs_on(date) }
  } by {
    application.other_dates_change_nothing(old form, form, date)
  }
}

// The first shift that qualifies, by letter and then in the port's order of ships. It's given as
// the run to move, and its new start.
fn first_rescue(form: Application, limit: Limit, day: PortDay) -> (Run, IslandTime)? {
  claim if result is some((run, start)) {
    runs = form.runs_on(day.date)
    runs.has(run)
      and form.exception_on(day.date, run.departure) is none
      and is_within_limit(start, run.start, limit, day)
      and serves_as_much(form.route, with_start(runs, run.departure, start.stated()), runs, day)
      and is_near_its_offers(start, run, limit, form, day)
  }

  that_day = [day]
  for run in form.runs_on(day.date).sorted_by(it => it.departure) {
    if form.exception_on(day.date, run.departure) is not none { continue }
    for finding in findings_for(form, run.departure, that_day) {
      :shift(minutes) = finding.remedy else continue
      if minutes.abs() > limit { continue }
      move = moves.move_for_date(minutes, run, finding.visit, form, day)
      if move.effect.lost == 0 and is_near_its_offers(move.start, run, limit, form, day) {
        prove move.start.minutes == promises.on_island(run.start, finding.visit) + minutes
        spec moved = with_start(form.runs_on(day.date), run.departure, move.start.stated())
        prove every offer in form.plan(day).offers {
          is_among(offer, plan_day(form.route, moved, day).offers)
        }

        return (run, move.start)
      }
    }
  }

  none
}

// An own start is for all of the day's ships. On the ship's clock they may each have had another
// start, so a small shift for one can be a large one for the next.
fn is_near_its_offers(
  start: IslandTime,
  run: Run,
  limit: Limit,
  form: Application,
  day: PortDay,
) -> Bool {
  plan = form.plan(day)
  plan.offers.all(offer => offer.run != run or offer.start.minutes_until(start).abs() <= limit)
}

// The form has all that it had before. Anything more is an own start, within the limit of the
// usual start of one of that date's visits.
spec fn only_adds_own_starts(
  form: Application,
  before: Application,
  limit: Int,
  days: [PortDay],
) -> Bool {
  form.differs_only_in_exceptions(before)
    and (every it in before.exceptions { form.exceptions.has(it) })
    and every it in form.exceptions {
      before.exceptions.has(it)
        or (it.instead is :own_start(start) and any departure in form.departures {
          departure.id == it.departure and any day in days {
            day.date == it.date and is_within_limit(start, departure.start, limit, day)
          }
        })
    }
}

spec fn is_within_limit(start: IslandTime, usual: StatedTime, limit: Int, day: PortDay) -> Bool {
  any visit in day.visits {
    (start.minutes - promises.on_island(usual, visit)).abs() <= limit
  }
}

spec fn keeps_every_offer(form: Application, before: Application, day: PortDay) -> Bool {
  serves_as_much(before.route, form.runs_on(day.date), before.runs_on(day.date), day)
}

spec fn moves_no_offer_far(
  form: Application,
  before: Application,
  limit: Int,
  day: PortDay,
) -> Bool {
  leaves_near(before.route, form.runs_on(day.date), before.runs_on(day.date), limit, day)
}

// Wherever a departure served a ship before, it now leaves within the limit of when it did.
spec fn leaves_near(route: Route, runs: [Run], before: [Run], limit: Int, day: PortDay) -> Bool {
  if plan_day(route, before, day) returns was
      and plan_day(route, runs, day) returns now
      and day.visits.all_distinct(visit => visit.id) {
    every earlier in was.offers {
      every offer in now.offers {
        if (offer.run.departure, offer.visit.id) == (earlier.run.departure, earlier.visit.id) {
          (offer.start.minutes - earlier.start.minutes).abs() <= limit
        }
      }
    }
  }
}

// `run` still has the start that it had among the `first` runs.
proof fn a_first_move_stays_near(
  route: Route,
  first: [Run],
  runs: [Run],
  run: Run,
  start: IslandTime,
  limit: Int,
  day: PortDay,
) {
  require first.all_distinct(it => it.departure) and runs.all_distinct(it => it.departure)
  require first.has(run) and runs.has(run)
  require serves_as_much(route, runs, first, day) and leaves_near(route, runs, first, limit, day)
  require if plan_day(route, runs, day) returns plan {
    every offer in plan.offers {
      if offer.run == run { (start.minutes - offer.start.minutes).abs() <= limit }
    }
  }

  claim leaves_near(route, with_start(runs, run.departure, start.stated()), first, limit, day)
}

// Each departure still serves each ship that it did before, at whatever time.
spec fn serves_as_much(route: Route, runs: [Run], before: [Run], day: PortDay) -> Bool {
  if plan_day(route, before, day) returns was {
    plan_day(route, runs, day) returns _
      and every offer in was.offers { is_among(offer, plan_day(route, runs, day).offers) }
  }
}
