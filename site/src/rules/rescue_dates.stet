// Gives departures their own starts wherever a small shift gains an offer and loses none.
import ./application { Application }
import ./exceptions { Exception }
import ./moves
import ./season { findings, offers }
import ./visit { PortDay }

pub const max_limit = 480

// The largest shift to take, in minutes.
pub type Limit = Int where 1 <= it <= max_limit, "Enter a whole number from 1 to 480."

pub data Rescued { own_starts: Int, offers_gained: Int }

pub fn rescue_dates(edit form: Application, limit: Limit, season: [PortDay]) -> Rescued {
  (exceptions_before, offers_before) = (form.exceptions.size, offers(form, season).size)
  for day in season {
    // This ends, since each turn leaves one fewer departure with no exception on that date.
    while first_rescue(form, limit, day) is some(exception) { form.set_exception(exception) }
  }

  Rescued {
    own_starts: form.exceptions.size - exceptions_before,
    offers_gained: offers(form, season).size - offers_before,
  }
}

// The first shift that qualifies, by letter and then in the port's order of ships.
fn first_rescue(form: Application, limit: Limit, day: PortDay) -> Exception? {
  that_day = [day]
  for run in form.runs_on(day.date).sorted_by(it => it.departure) {
    if form.exception_on(day.date, run.departure) is not none { continue }
    for finding in findings(form, run.departure, that_day) {
      :shift(minutes) = finding.remedy else continue
      if minutes.abs() > limit { continue }
      move = moves.move_for_date(minutes, run, form, day)
      if move.lost == 0 {
        return Exception {
          departure: run.departure,
          date: day.date,
          instead: :own_start(move.start),
        }
      }
    }
  }

  none
}
