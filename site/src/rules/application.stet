// All that an operator enters, which is also all that's saved.
import json { Json }
import time
import extra/sortable/moves { Move }
import ./clock { StatedTime, island_time }
import ./day_plan { DayPlan, plan_day }
import ./exceptions { Exception, Instead, have_no_repeats, run_on, runs_on }
import ./port
import ./route { Minutes, Route, Stop }
import ./trip { Run, Turnaround }
import ./visit { PortDay, Seats }

// The port's form has this many lines for stops, for vehicles and for departures.
pub const max_lines = 12

pub type Id = Int where 0 <= it < max_lines

pub data Vehicle { key id: Id, name: Text, seats: Seats, turnaround: Turnaround }

// `start` is the usual one, which holds on each date where the departure has no exception.
pub data Departure { key id: Id, start: StatedTime, vehicle: Id } where start.is_within_day()

// Only this file can change the lines, and each edit has to prove that it keeps the claims below.
pub type Application {
  pub operator: Text,
  pub contact: Text,
  pub tour: Text,
  pub readonly route: Route,
  pub readonly vehicles: List<Vehicle>,
  pub readonly departures: List<Departure>,
  pub readonly exceptions: List<Exception> = [],
}
  // Each line has an id of its own. Two departures with one id would pass for a single departure,
  // and so could both have its vehicle.
  claim are_ids(@departures.map(departure => departure.id))
  claim are_ids(@vehicles.map(vehicle => vehicle.id))
  claim are_ids(@route.stops.map(stop => stop.id))

  // Each departure's vehicle is on the form.
  // allow(slow-guard): the ids above leave room for only twelve of each.
  claim every departure in @departures {
    any vehicle in @vehicles { vehicle.id == departure.vehicle }
  }

  // A departure has at most one exception on a date.
  claim have_no_repeats(@exceptions)

  // No exception outlasts its departure, to be inherited by the next one that gets its letter.
  // allow(slow-guard): there are at most twelve departures.
  claim every exception in @exceptions {
    any departure in @departures { departure.id == exception.departure }
  }

pub Application is Json

// Reads a saved application. It's none if the text is damaged, as it may be after editing by hand.
// Reading tests the claims above.
pub fn read(text: Str) -> Application? {
  claim if result is some(form) {
    every exception in form.exceptions {
      any day in port.season { day.date == exception.date }
    }
  }

  form = try json.try_decode<Application>(text)
  if form.exceptions.all(exception => port.day_on(exception.date) is not none) {
    form
  } else {
    none
  }
}

// This is none if the form has no line left.
fn unused_id(ids: [Int]) -> Id? {
  for id in 0..max_lines {
    if not ids.has(id) { return id }
  }

  none
}

pub fn blank() -> Application {
  Application { operator: "", contact: "", tour: "", route: Route {}, vehicles: [], departures: [] }
}

// A form that's filled in all at once. It's none if the lines break one of the claims above.
pub fn filled_in(
  take route: Route,
  take vehicles: List<Vehicle>,
  take departures: List<Departure>,
  operator: Str = "",
  contact: Str = "",
  tour: Str = "",
) -> Application? {
  is_sound = are_ids(route.stops.map(stop => stop.id))
    and are_ids(vehicles.map(vehicle => vehicle.id))
    and are_ids(departures.map(departure => departure.id))
    and departures.all(departure => vehicles.any(vehicle => vehicle.id == departure.vehicle))
  if is_sound {
    Application { operator, contact, tour, route, vehicles, departures }
  } else {
    none
  }
}

fn are_ids(ids: [Int]) -> Bool {
  claim result == (ids.all_distinct(id => id) and every id in ids { 0 <= id < max_lines })

  for position, id in ids {
    if not 0 <= id < max_lines or ids[..position].has(id) { return false }
  }

  true
}

// A departure keeps its letter when it's moved, or when others are removed.
pub fn letter(departure: Int) -> Text { "ABCDEFGHIJKL"[departure..departure + 1] }

pub fn Application.vehicle(self, id: Int) -> Vehicle {
  claim result.id == id and @vehicles.has(result)

  @vehicles.first_where(vehicle => vehicle.id == id) else panic("no vehicle has this id")
}

// Each departure at its usual start.
pub fn Application.runs(self) -> List<Run> {
  claim never panics
  claim result.size == @departures.size
  claim result.all_distinct(run => run.departure)
  claim every position, departure in @departures {
    run = result[position]
    (run.departure, run.start, run.vehicle) == (departure.id, departure.start, departure.vehicle)
      and any vehicle in @vehicles {
        (vehicle.id, vehicle.seats, vehicle.turnaround) == (run.vehicle, run.seats, run.turnaround)
      }
  }

  @departures.map(departure => {
    vehicle = @vehicle(departure.vehicle)
    Run {
      departure: departure.id,
      start: departure.start,
      vehicle: vehicle.id,
      seats: vehicle.seats,
      turnaround: vehicle.turnaround,
    }
  })
}

// Each departure that's running on this date, at that date's start.
pub fn Application.runs_on(self, date: time.Date) -> List<Run> {
  claim result.all_distinct(run => run.departure)
  claim every run in result {
    any position, departure in @departures {
      @start_on(date, departure) == run.start
        and run == Run { ..@runs()[position], start: run.start }
    }
  }

  claim every position, departure in @departures {
    if @start_on(date, departure) is some(start) { result.has(Run { ..@runs()[position], start }) }
  }

  runs_on(date, @runs(), @exceptions)
}

// Which departures are offered to this day's ships, and why the rest aren't.
pub fn Application.plan(self, day: PortDay) -> DayPlan {
  claim result == plan_day(@route, @runs_on(day.date), day)

  plan_day(@route, @runs_on(day.date), day)
}

// Two forms that differ only in their exceptions on other dates have the same runs on this one, and
// a day is planned from nothing else but the route.
pub proof fn other_dates_change_nothing(form: Application, other: Application, date: time.Date) {
  require other.differs_only_in_exceptions(form)
  require every it: Exception {
    if it.date == date { other.exceptions.has(it) == form.exceptions.has(it) }
  }

  claim other.runs_on(date) == form.runs_on(date)

  prove other.runs() == form.runs()
  prove every run in form.runs() {
    run_on(date, run, other.exceptions) == run_on(date, run, form.exceptions)
  }
}

// When the form says that a departure leaves on this date. It's none if it isn't running.
pub spec fn Application.start_on(self, date: time.Date, departure: Departure) -> StatedTime? {
  exception = @exceptions.first_where(it => (it.departure, it.date) == (departure.id, date))
    else return departure.start
  if exception.instead is :own_start(start) { start.stated() } else { none }
}

// A departure that comes first, and would still have this one's vehicle when it's due to leave, if
// both keep their usual starts. Between two clocks that depends on the ship, so it's the one that
// does so at most visits, and is given with how many those are.
pub fn Application.rival_of(self, run: Run) -> (Run, Int)? {
  offsets = port.season.flat_map(day => day.visits.map(visit => visit.offset))
  (others, tour) = (@runs().filter(other => other.vehicle == run.vehicle), @route.duration())
  counted = others.map(
    other => (
      other,
      offsets.count(offset => {
        free = other.start.on_island(offset).plus(tour + other.turnaround)
        other.rank(offset) < run.rank(offset) and run.start.on_island(offset) < free
      }),
    )
  )

  counted.filter(((_, visits)) => visits > 0).min_by(((_, visits)) => -visits)
}

pub fn Application.add_stop(edit self) -> Id? {
  claim marks_follow(@route, old @route)

  id = try unused_id(@route.stops.map(stop => stop.id))
  @set_stops(@route.stops + [Stop { id, name: "", drive: 20, stay: 45 }])
  id
}

pub fn Application.add_vehicle(edit self) -> Id? {
  id = try unused_id(@vehicles.map(vehicle => vehicle.id))
  @vehicles.push(Vehicle { id, name: "", seats: 16, turnaround: 15 })
  id
}

// The new departure has the vehicle that has least to do. It's none if there's no vehicle.
pub fn Application.add_departure(edit self) -> Id? {
  id = try unused_id(@departures.map(departure => departure.id))
  vehicle = try @vehicles.min_by(vehicle => @departures_with(vehicle.id).size)
  @departures.push(Departure { id, start: island_time(9, 30).stated(), vehicle: vehicle.id })
  @departures.sort_by(departure => departure.id)
  id
}

pub fn Application.departures_with(self, vehicle: Id) -> List<Departure> {
  @departures.filter(departure => departure.vehicle == vehicle)
}

// These three replace the line that has the same id, and do nothing if there's none.
pub fn Application.update_stop(edit self, take stop: Stop) {
  claim @route.stops == (old @route.stops).map(it => if it.id == stop.id { stop } else { it })

  position = @route.stops.find_where(other => other.id == stop.id) else return
  @route.stops[position] = stop
}

pub fn Application.update_vehicle(edit self, take vehicle: Vehicle) {
  claim @vehicles == (old @vehicles).map(it => if it.id == vehicle.id { vehicle } else { it })

  position = @vehicles.find_where(other => other.id == vehicle.id) else return
  @vehicles[position] = vehicle
}

// It also does nothing if the departure's vehicle isn't on the form.
pub fn Application.update_departure(edit self, departure: Departure) {
  claim if any vehicle in @vehicles { vehicle.id == departure.vehicle } {
    @departures == (old @departures).map(it => if it.id == departure.id { departure } else { it })
  }

  if not @vehicles.any(vehicle => vehicle.id == departure.vehicle) { return }
  position = @departures.find_where(other => other.id == departure.id) else return
  @departures[position] = departure
}

// It does nothing if there's no such departure.
pub fn Application.set_usual_start(edit self, departure: Int, start: StatedTime) {
  require start.is_within_day()

  position = @departures.find_where(it => it.id == departure) else return
  @departures[position] = Departure { ..@departures[position], start }
}

// This is none if the departure keeps its usual start on that date.
pub fn Application.exception_on(self, date: time.Date, departure: Int) -> Instead? {
  claim (result is none) == every it in @exceptions { (it.departure, it.date) != (departure, date) }
  claim if result is some(instead) { @exceptions.has(Exception { departure, date, instead }) }

  @exceptions.first_where(it => it.is_for(departure, date))?.instead
}

// In order of date.
pub fn Application.exceptions_of(self, departure: Int) -> List<Exception> {
  @exceptions.filter(it => it.departure == departure).sorted_by(it => it.date.day_number())
}

pub fn Application.has_own_start(self, departure: Int) -> Bool {
  @exceptions.any(it => it.departure == departure and it.instead is :own_start(_))
}

// It replaces any that the departure has on that date, and does nothing if there's no such
// departure.
pub fn Application.set_exception(edit self, exception: Exception) {
  claim @differs_only_in_exceptions(old self)
  claim @exceptions.has(exception) == any it in @departures { it.id == exception.departure }
  claim every other: Exception {
    if (other.departure, other.date) != (exception.departure, exception.date) {
      @exceptions.has(other) == (old @exceptions).has(other)
    }
  }

  if not @departures.any(departure => departure.id == exception.departure) { return }
  if @exceptions.find_where(it => it.is_for(exception.departure, exception.date))
      is some(position) {
    @exceptions[position] = exception
  } else {
    @exceptions.push(exception)
  }
}

pub fn Application.remove_exception(edit self, departure: Int, date: time.Date) {
  claim @differs_only_in_exceptions(old self)
  claim every it: Exception {
    @exceptions.has(it)
      == ((old @exceptions).has(it) and (it.departure, it.date) != (departure, date))
  }

  @exceptions.retain(it => not it.is_for(departure, date))
}

pub spec fn Application.differs_only_in_exceptions(self, other: Application) -> Bool {
  (@operator, @contact, @tour) == (other.operator, other.contact, other.tour)
    and (@route, @vehicles, @departures) == (other.route, other.vehicles, other.departures)
}

// Sets the minutes of the drive to a stop, or to the pier, and whether they need a check. It does
// nothing if there's no such stop.
pub fn Application.set_drive(edit self, to: Int?, minutes: Minutes, needs_check: Bool = false) {
  claim @route.stops == (old @route.stops).map(it => if it.id == to {
    Stop { ..it, drive: minutes, drive_needs_check: needs_check }
  } else {
    it
  })

  claim (@route.drive_back, @route.drive_back_needs_check)
    == if to is none {
      (minutes, needs_check)
    } else {
      (old @route.drive_back, old @route.drive_back_needs_check)
    }

  if to is none {
    (@route.drive_back, @route.drive_back_needs_check) = (minutes, needs_check)
  } else if @route.stops.first_where(it => it.id == to) is some(stop) {
    @update_stop(Stop { ..stop, drive: minutes, drive_needs_check: needs_check })
  }
}

pub fn Application.move_stop(edit self, move: Move<Int>) {
  claim is_permutation(@route.stops.map(unmarked), (old @route.stops).map(unmarked))
  claim marks_follow(@route, old @route)

  var stops = @route.stops
  move.apply(edit stops, stop => stop.id)
  @set_stops(stops)
}

pub fn Application.remove_stop(edit self, id: Int) {
  // Any other stop that went would leave the tour planned as shorter than it is.
  claim every stop in old @route.stops {
    @route.stops.map(unmarked).has(unmarked(stop)) == (stop.id != id)
  }

  claim marks_follow(@route, old @route)

  @set_stops(@route.stops.filter(stop => stop.id != id))
}

// Adding, moving and removing a stop all go through here.
fn Application.set_stops(edit self, take stops: List<Stop>) {
  proved require are_ids(stops.map(stop => stop.id))

  @route = Route { ..@route, stops }.marked_since(@route)
}

// Each drive keeps its minutes. It needs a check just if it did before, or if it now starts from
// somewhere else. A drive back of 0 is let off, since nothing can be handed in with one.
spec fn marks_follow(route: Route, before: Route) -> Bool {
  has_new_last = start_of(route, route.stops.size) != start_of(before, before.stops.size)
  route.drive_back == before.drive_back
    and route.drive_back_needs_check
      == (before.drive_back_needs_check or (before.drive_back > 0 and has_new_last))
    and every position, stop in route.stops {
      every was_at, was in before.stops {
        has_new_start = start_of(route, position) != start_of(before, was_at)
        if stop.id == was.id {
          stop.drive == was.drive
            and stop.drive_needs_check == (was.drive_needs_check or has_new_start)
        }
      }
    }
}

// The id of the stop before this position, or none for the pier.
spec fn start_of(route: Route, position: Int) -> Int? {
  require 0 <= position <= route.stops.size

  if position == 0 { none } else { route.stops[position - 1].id }
}

spec fn unmarked(stop: Stop) -> Stop { Stop { ..stop, drive_needs_check: false } }

pub fn Application.remove_departure(edit self, id: Int) {
  claim every departure in old @departures { @departures.has(departure) == (departure.id != id) }
  claim every it in old @exceptions { @exceptions.has(it) == (it.departure != id) }

  @exceptions.retain(exception => exception.departure != id)
  @departures.retain(departure => departure.id != id)
}

// A vehicle's departures go with it, and their exceptions with them.
pub fn Application.remove_vehicle(edit self, id: Id) {
  claim every vehicle in old @vehicles { @vehicles.has(vehicle) == (vehicle.id != id) }
  claim every departure in old @departures {
    @departures.has(departure) == (departure.vehicle != id)
  }

  claim every exception in old @exceptions {
    @exceptions.has(exception) == any kept in @departures { kept.id == exception.departure }
  }

  staying = @departures.filter(departure => departure.vehicle != id)
  @exceptions.retain(exception => staying.any(departure => departure.id == exception.departure))
  @departures = staying
  @vehicles.retain(vehicle => vehicle.id != id)
}
