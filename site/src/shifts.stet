// The two ways to take a missed visit's smallest shift.
import ./rules/application { Application }
import ./rules/moves { Move }
import ./rules/port
import ./rules/season { Finding }

pub table Reach | label: Str {
  date          | "For this date"
  season        | "For the season"
}

pub data Way { key reach: Reach, move: Move }

// There are none if the finding has no shift.
pub fn ways_to_take(finding: Finding, application: Application) -> List<Way> {
  :shift(minutes) = finding.remedy else return []
  run = finding.verdict?.trip.run else panic("a departure that isn't running has no shift")
  day = port.day_on(finding.date) else panic("a finding's date has no ship")
  for_date = Way {
    reach: :date,
    move: moves.move_for_date(minutes, run, finding.visit, application, day),
  }

  if finding.season_shift is none { return [for_date] }

  move = moves.move_by(minutes, run, application, port.season)
  [for_date, Way { reach: :season, move }]
}
