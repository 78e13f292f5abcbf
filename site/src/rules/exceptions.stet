// What a departure does on one date, in place of leaving at its usual start.
import time
import ./clock { IslandTime }

pub type Instead = own_start(IslandTime) | not_running

// It applies to every ship that's in port on its date.
pub data Exception { departure: Int, date: time.Date, instead: Instead }
  where if instead is :own_start(start) { start.is_within_day() } else { true }

pub fn Exception.is_for(self, departure: Int, date: time.Date) -> Bool {
  @departure == departure and @date == date
}

pub fn have_no_repeats(exceptions: [Exception]) -> Bool {
  claim result == exceptions.all_distinct(exception => (exception.departure, exception.date))

  for position, exception in exceptions {
    earlier = exceptions[..position]
    if earlier.any(it => it.is_for(exception.departure, exception.date)) { return false }
  }

  true
}
