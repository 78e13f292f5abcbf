// The two ways to take a missed visit's smallest shift.
import widgets/toasts
import ./draft
import ./rules/application { Application, letter }
import ./rules/exceptions { Exception }
import ./rules/findings { Finding }
import ./rules/moves { DateMove, SeasonMove }
import ./rules/port
import ./wording

pub table Reach | label: Str {
  date          | "For this date"
  season        | "For the season"
}

// A shift always works for its date, and may work for the season too.
pub data Ways { for_date: DateMove, for_season: SeasonMove? }

// This is none if the finding has no shift.
pub fn ways_to_take(finding: Finding, application: Application) -> Ways? {
  :shift(minutes) = finding.remedy else return none
  run = finding.verdict?.trip.run else panic("a departure that isn't running has no shift")
  day = port.day_on(finding.date) else panic("a finding's date has no ship")
  Ways {
    for_date: moves.move_for_date(minutes, run, finding.visit, application, day),
    for_season: finding.season_shift.map(
      shift => moves.move_for_season(shift, run, application, port.season)
    ),
  }
}

pub fn take_for_date(move: DateMove) {
  (departure, date, start) = (move.departure, move.date, move.start)
  day = wording.short_date(date)
  toasts.show("On {day}, departure {letter(departure)} now leaves at {start.text()}.")
  draft.change(it => it.set_exception(Exception { departure, date, instead: :own_start(start) }))
}

pub fn take_for_season(move: SeasonMove) {
  (departure, start) = (move.departure, move.start)
  leaves = if draft.current.has_own_start(departure) { "usually leaves" } else { "leaves" }
  toasts.show("Departure {letter(departure)} now {leaves} at {start.text()}.")
  draft.move_departure(departure, start)
}
