// Puts the rules' answers into words.
import time
import ./rules/application { Vehicle, letter }
import ./rules/clock { glue, span }
import ./rules/day_plan { Obstacle }
import ./rules/findings { Finding }
import ./rules/moves { Effect }
import ./rules/route { Route, weekday_of }
import ./rules/visit { Landing, Visit }

// Such as "Tue 4 May".
pub fn short_date(date: time.Date) -> Text {
  "{weekday_of(date).label[..3]} {date.day} {time.month_names[date.month - 1][..3]}"
}

pub fn landing(how: Landing) -> Text {
  match how {
    :berth => "Walk off at the quay"
    :anchor(boats) => {
      (interval, crossing) = ("{boats.interval}{glue}min", "{boats.crossing}{glue}min")
      "Boats with {boats.seats} seats every {interval}, {crossing} across"
    }
  }
}

pub fn stop_name(route: Route, position: Int) -> Text {
  name = route.stops[position].name
  if name.is_blank() { "Stop {position + 1}" } else { name.trim() }
}

pub fn vehicle_name(vehicle: Vehicle) -> Text {
  if vehicle.name.is_blank() { "Vehicle {vehicle.id + 1}" } else { vehicle.name.trim() }
}

// What makes a visit awkward, such as "Clock 1 h ahead · shuttle".
pub fn quirks(visit: Visit) -> Text {
  ships_clock = if visit.offset == 0 {
    "Same clock"
  } else {
    "Clock {clock.describe_offset(visit.offset)}"
  }

  "{ships_clock} · {if visit.landing is :berth { "quay" } else { "shuttle" }}"
}

// `departure` is the one that the obstacle holds up.
pub fn obstacle(route: Route, departure: Int, what: Obstacle) -> Text {
  match what {
    :no_stops => "The tour has no stops"
    :not_ashore(minutes) => "Leaves {span(minutes)} too soon"
    :stop_shut(position, :closed_all_day) => "{stop_name(route, position)} is shut that day"
    :stop_shut(position, :not_yet_open) => "{stop_name(route, position)} isn't open yet"
    :stop_shut(position, :closes_too_soon) => "{stop_name(route, position)} closes too soon"
    :back_too_late(minutes) => "Misses the safety margin by {span(minutes)}"
    :vehicle_busy(other) if other.run.departure == departure =>
      "Vehicle is busy with departure {letter(departure)} for {other.visit.ship}"
    :vehicle_busy(other) => "Vehicle is busy with departure {letter(other.run.departure)}"
  }
}

// Why a departure isn't offered.
pub fn why_not(route: Route, finding: Finding) -> Text {
  verdict = finding.verdict else return result(finding)
  verdict.obstacles.map(what => obstacle(route, finding.departure, what)).join(". ")
}

// Such as "15 min earlier".
pub fn shift(minutes: Int) -> Text {
  "{span(minutes.abs())} {if minutes < 0 { "earlier" } else { "later" }}"
}

// Such as "gains 1 offer and loses none".
pub fn effect(counts: Effect) -> Text {
  lost = if counts.lost == 0 { "none" } else { "{counts.lost}" }
  "gains {counts.gained.with_noun("offer", "offers")} and loses {lost}"
}

pub fn result(finding: Finding) -> Text {
  match finding.remedy {
    :not_needed if finding.is_shared => "Offered, seats shared"
    :not_needed => "Offered"
    :shift(0) => "Fits as an own start"
    :shift(minutes) => "Fits {shift(minutes)}"
    :crowded_out => "Other departures in the way"
    :hopeless => "No start time fits"
    :not_running => "Not running this date"
  }
}
