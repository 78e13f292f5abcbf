// What a departure does on one date, in place of leaving at its usual start.
import time
import ./clock { IslandTime }
import ./trip { Run }

pub type Instead = own_start(IslandTime) | not_running

pub fn Instead.start(self) -> IslandTime? {
  if self is :own_start(start) { start } else { none }
}

// It applies to every ship that's in port on its date.
pub data Exception { departure: Int, date: time.Date, instead: Instead }
  where if instead is :own_start(start) { start.is_within_day() } else { true }

pub fn Exception.is_for(self, departure: Int, date: time.Date) -> Bool {
  @departure == departure and @date == date
}

pub fn have_no_repeats(exceptions: [Exception]) -> Bool {
  claim result == exceptions.all_distinct(exception => (exception.departure, exception.date))

  for position, exception in exceptions {
    earlier = exceptions[..position]
    if earlier.any(it => it.is_for(exception.departure, exception.date)) { return false }
  }

  true
}

// Turns the usual runs into one date's. A departure that isn't running is left out, and so holds
// no vehicle and no seats.
pub fn runs_on(date: time.Date, usual: [Run], exceptions: [Exception]) -> List<Run> {
  claim result == usual.filter_map(run => run_on(date, run, exceptions))
  claim if usual.all_distinct(run => run.departure) { result.all_distinct(run => run.departure) }

  that_day = exceptions.filter(exception => exception.date == date)
  usual.filter_map(run => match that_day.first_where(it => it.departure == run.departure)?.instead {
    none => some(run)
    some(:own_start(start)) => some(Run { ..run, start: start.stated() })
    some(:not_running) => none
  })
}

pub spec fn run_on(date: time.Date, usual: Run, exceptions: [Exception]) -> Run? {
  exception = exceptions.first_where(it => (it.departure, it.date) == (usual.departure, date))
    else return usual
  if exception.instead is :own_start(start) { Run { ..usual, start: start.stated() } } else { none }
}
