// The drive around the island, and the hours of the places on the way.
import json { Json }
import time
import ./clock { IslandTime, island_time, minutes_a_day }

pub const max_minutes = 480

pub type Minutes = Int where 0 <= it <= max_minutes

pub table Weekday | label: Str {
  monday          | "Monday"
  tuesday         | "Tuesday"
  wednesday       | "Wednesday"
  thursday        | "Thursday"
  friday          | "Friday"
  saturday        | "Saturday"
  sunday          | "Sunday"
}

pub fn weekday_of(date: time.Date) -> Weekday { Weekday.all[date.weekday() - 1] }

// `opens` is on the visit's date. `closes` is what the clock shows, and may be on the next day.
pub data Hours { opens: IslandTime, closes: IslandTime, closed_on: List<Weekday> = [] }
  where opens.is_within_day(), closes.is_within_day()

const usual_hours = Hours { opens: island_time(9, 0), closes: island_time(17, 0) }

// `drive` is from the stop before, or from the pier. A stop with no hours is always open. Its
// `hours_set_aside` count for nothing, and are only kept so that they can be brought back.
pub data Stop {
  key id: Int,
  name: Text,
  drive: Minutes,
  stay: Minutes,
  hours: Hours? = none,
  drive_needs_check: Bool = false,
  hours_set_aside: Hours? = none,
}

pub data Route {
  stops: List<Stop> = [],
  drive_back: Minutes = 0,
  drive_back_needs_check: Bool = false,
}

pub Route is Json

// Why a stop can't take a group.
pub type Closure = closed_all_day | not_yet_open | closes_too_soon

pub fn Hours.closes_next_day(self) -> Bool { @closes < @opens }

// The closing time to compare others with.
pub fn Hours.end(self) -> IslandTime {
  if @closes_next_day() { @closes.plus(minutes_a_day) } else { @closes }
}

pub fn Hours.toggle(edit self, day: Weekday) {
  @closed_on = Weekday.all.filter(other => @closed_on.has(other) != (other == day))
}

// Sets a stop's hours aside, or brings them back. One that never had any gets the usual ones.
pub fn Stop.set_has_hours(edit self, has_hours: Bool) {
  claim (@hours is not none) == has_hours
  claim @last_hours() == (old self).last_hours()
  claim self == Stop { ..old self, hours: @hours, hours_set_aside: @hours_set_aside }

  last = @last_hours()
  @hours = if has_hours { last } else { none }

  // Ticking and unticking a stop that had no hours leaves the application just as it was.
  @hours_set_aside = if has_hours or last == usual_hours { none } else { last }
}

fn Stop.last_hours(self) -> Hours {
  claim if @hours is some(hours) { result == hours }

  @hours else @hours_set_aside else usual_hours
}

// The minutes from leaving the pier to leaving the last of these stops.
fn time_taken(stops: [Stop]) -> Int { stops.sum(stop => stop.drive + stop.stay) }

// The minutes from leaving the pier to being back at it.
pub fn Route.duration(self) -> Int { time_taken(@stops) + @drive_back }

// A drive between two stops, which are given by their ids. The pier is none. It `needs_check` if
// its minutes were timed for another road.
pub data Drive { from: Int?, to: Int?, minutes: Minutes, needs_check: Bool }

// This is none if the route has no such stop.
pub fn Route.drive_to(self, to: Int?) -> Drive? {
  if to is none {
    from = @stops.last()?.id
    return Drive { from, to, minutes: @drive_back, needs_check: @drive_back_needs_check }
  }

  position = try @stops.find_where(stop => stop.id == to)
  (from, stop) = (@stops[..position].last()?.id, @stops[position])
  Drive { from, to, minutes: stop.drive, needs_check: stop.drive_needs_check }
}

// Whether the drive to this place had been timed, and now starts from somewhere else. A stop may be
// 0 minutes away, but a drive back of 0 is one that the form has yet to be given.
fn Route.has_moved(self, to: Int?, before: Route) -> Bool {
  was = before.drive_to(to) else return false
  was_timed = to is not none or was.minutes > 0
  was_timed and @drive_to(to) is some(drive) and drive.from != was.from
}

pub fn Route.has_moved_a_drive(self, before: Route) -> Bool {
  @has_moved(none, before) or @stops.any(stop => @has_moved(stop.id, before))
}

// The same route, in which each drive that has moved needs a check.
pub fn Route.marked_since(self, before: Route) -> Route {
  Route {
    stops: @stops.map(stop => Stop {
      ..stop,
      drive_needs_check: stop.drive_needs_check or @has_moved(stop.id, before),
    }),
    drive_back: @drive_back,
    drive_back_needs_check: @drive_back_needs_check or @has_moved(none, before),
  }
}

pub fn Route.needs_check(self) -> Bool {
  @drive_back_needs_check or @stops.any(stop => stop.drive_needs_check)
}

// When a tour that leaves the pier at `start` reaches the stop at this position.
pub fn Route.arrival(self, start: IslandTime, position: Int) -> IslandTime {
  require 0 <= position < @stops.size

  start.plus(time_taken(@stops[..position]) + @stops[position].drive)
}

// A tour never waits at a gate, so the whole stay has to fall within the stop's hours.
pub fn Stop.closure(self, weekday: Weekday, arrival: IslandTime) -> Closure? {
  hours = try @hours
  if hours.closed_on.has(weekday) { return :closed_all_day }
  if arrival < hours.opens { return :not_yet_open }
  if hours.end() < arrival.plus(@stay) { return :closes_too_soon }
  none
}

// The position of the first stop that can't take the group, and why it can't.
pub fn Route.first_closure(self, weekday: Weekday, start: IslandTime) -> (Int, Closure)? {
  claim (result is none) == @is_open(weekday, start)

  for position, stop in @stops {
    if stop.closure(weekday, @arrival(start, position)) is some(closure) {
      return (position, closure)
    }
  }

  none
}

// What follows says what the hours and the marks mean, and is only for proofs. It mustn't call the
// code above, or one slip would change both.

// Every stop is open from the group's arrival until it leaves. A stop opens on the visit's date,
// and stays open until the clock first shows its closing time.
pub spec fn Route.is_open(self, weekday: Weekday, start: IslandTime) -> Bool {
  every position, stop in @stops {
    leaves = start.minutes + @stops[..position + 1].sum(it => it.drive + it.stay)
    if stop.hours is some(hours) {
      open_for = (hours.closes.minutes - hours.opens.minutes).floor_mod(24 * 60)
      not hours.closed_on.has(weekday)
        and hours.opens.minutes <= leaves - stop.stay
        and leaves <= hours.opens.minutes + open_for
    }
  }
}

// Each drive keeps its minutes. It needs a check just if it did before, or if it now starts from
// somewhere else. A drive back of 0 is let off, since nothing can be handed in with one.
pub spec fn marks_follow(route: Route, before: Route) -> Bool {
  has_new_last = start_of(route, route.stops.size) != start_of(before, before.stops.size)
  route.drive_back == before.drive_back
    and route.drive_back_needs_check
      == (before.drive_back_needs_check or (before.drive_back > 0 and has_new_last))
    and every position, stop in route.stops {
      every was_at, was in before.stops {
        has_new_start = start_of(route, position) != start_of(before, was_at)
        if stop.id == was.id {
          stop.drive == was.drive
            and stop.drive_needs_check == (was.drive_needs_check or has_new_start)
        }
      }
    }
}

// The id of the stop before this position, or none for the pier.
spec fn start_of(route: Route, position: Int) -> Int? {
  require 0 <= position <= route.stops.size

  if position == 0 { none } else { route.stops[position - 1].id }
}

pub spec fn unmarked(stop: Stop) -> Stop { Stop { ..stop, drive_needs_check: false } }
