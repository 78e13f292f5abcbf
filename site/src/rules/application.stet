// All that an operator enters, which is also all that's saved. Its edits are in edits.stet.
import json { Json }
import time
import extra/sortable/moves { Move }
import ./clock { StatedTime, island_time }
import ./day_plan { DayPlan, plan_day }
import ./exceptions { Exception, Instead, have_no_repeats, run_on, runs_on }
import ./route { Minutes, Route, Stop, marks_follow, unmarked }
import ./trip { Run, Turnaround }
import ./visit { PortDay, Seats }

part edits

// The port's form has this many lines for stops, for vehicles and for departures.
pub const max_lines = 12

pub type Id = Int where 0 <= it < max_lines

pub data Vehicle { key id: Id, name: Text, seats: Seats, turnaround: Turnaround }

// `start` is the usual one, which holds on each date where the departure has no exception.
pub data Departure { key id: Id, start: StatedTime, vehicle: Id } where start.is_within_day()

// Only this module can change the lines, and each edit has to prove that it keeps these claims.
pub type Application {
  pub operator: Text,
  pub contact: Text,
  pub tour: Text,
  pub readonly route: Route,
  pub readonly vehicles: List<Vehicle>,
  pub readonly departures: List<Departure>,
  pub readonly exceptions: List<Exception> = [],
}
  // Each line has an id of its own. Two departures with one id would pass for a single departure,
  // and so could both have its vehicle.
  claim are_ids(@departures.map(departure => departure.id))
  claim are_ids(@vehicles.map(vehicle => vehicle.id))
  claim are_ids(@route.stops.map(stop => stop.id))

  // Each departure's vehicle is on the form.
  // allow(slow-guard): the ids above leave room for only twelve of each.
  claim every departure in @departures {
    any vehicle in @vehicles { vehicle.id == departure.vehicle }
  }

  // A departure has at most one exception on a date.
  claim have_no_repeats(@exceptions)

  // No exception outlasts its departure, to be inherited by the next one that gets its letter.
  // allow(slow-guard): there are at most twelve departures.
  claim every exception in @exceptions {
    any departure in @departures { departure.id == exception.departure }
  }

pub Application is Json

pub fn blank() -> Application {
  Application { operator: "", contact: "", tour: "", route: Route {}, vehicles: [], departures: [] }
}

// A form that's filled in all at once. It's none if the lines break one of the claims above.
pub fn filled_in(
  take route: Route,
  take vehicles: List<Vehicle>,
  take departures: List<Departure>,
  operator: Str = "",
  contact: Str = "",
  tour: Str = "",
) -> Application? {
  is_sound = are_ids(route.stops.map(stop => stop.id))
    and are_ids(vehicles.map(vehicle => vehicle.id))
    and are_ids(departures.map(departure => departure.id))
    and departures.all(departure => vehicles.any(vehicle => vehicle.id == departure.vehicle))
  if is_sound {
    Application { operator, contact, tour, route, vehicles, departures }
  } else {
    none
  }
}

fn are_ids(ids: [Int]) -> Bool {
  claim result == (ids.all_distinct(id => id) and every id in ids { 0 <= id < max_lines })

  for position, id in ids {
    if not 0 <= id < max_lines or ids[..position].has(id) { return false }
  }

  true
}

// A departure keeps its letter when it's moved, or when others are removed.
pub fn letter(departure: Int) -> Text { "ABCDEFGHIJKL"[departure..departure + 1] }

pub fn Application.vehicle(self, id: Int) -> Vehicle {
  claim result.id == id and @vehicles.has(result)

  @vehicles.first_where(vehicle => vehicle.id == id) else panic("no vehicle has this id")
}

pub fn Application.departures_with(self, vehicle: Id) -> List<Departure> {
  @departures.filter(departure => departure.vehicle == vehicle)
}

// This is none if the departure keeps its usual start on that date.
pub fn Application.exception_on(self, date: time.Date, departure: Int) -> Instead? {
  claim (result is none) == every it in @exceptions { (it.departure, it.date) != (departure, date) }
  claim if result is some(instead) { @exceptions.has(Exception { departure, date, instead }) }

  @exceptions.first_where(it => it.is_for(departure, date))?.instead
}

// In order of date.
pub fn Application.exceptions_of(self, departure: Int) -> List<Exception> {
  @exceptions.filter(it => it.departure == departure).sorted_by(it => it.date.day_number())
}

pub fn Application.has_own_start(self, departure: Int) -> Bool {
  @exceptions.any(it => it.departure == departure and it.instead is :own_start(_))
}

// Each departure at its usual start.
pub fn Application.runs(self) -> List<Run> {
  claim never panics
  claim result.size == @departures.size
  claim result.all_distinct(run => run.departure)
  claim every position, departure in @departures {
    run = result[position]
    (run.departure, run.start, run.vehicle) == (departure.id, departure.start, departure.vehicle)
      and any vehicle in @vehicles {
        (vehicle.id, vehicle.seats, vehicle.turnaround) == (run.vehicle, run.seats, run.turnaround)
      }
  }

  @departures.map(departure => {
    vehicle = @vehicle(departure.vehicle)
    Run {
      departure: departure.id,
      start: departure.start,
      vehicle: vehicle.id,
      seats: vehicle.seats,
      turnaround: vehicle.turnaround,
    }
  })
}

// Each departure that's running on this date, at that date's start.
pub fn Application.runs_on(self, date: time.Date) -> List<Run> {
  claim result.all_distinct(run => run.departure)
  claim every run in result {
    any position, departure in @departures {
      @start_on(date, departure) == run.start
        and run == Run { ..@runs()[position], start: run.start }
    }
  }

  claim every position, departure in @departures {
    if @start_on(date, departure) is some(start) { result.has(Run { ..@runs()[position], start }) }
  }

  runs_on(date, @runs(), @exceptions)
}

// Which departures are offered to this day's ships, and why the rest aren't.
pub fn Application.plan(self, day: PortDay) -> DayPlan {
  claim result == plan_day(@route, @runs_on(day.date), day)

  plan_day(@route, @runs_on(day.date), day)
}

// Two forms that differ only in their exceptions on other dates have the same runs on this one, and
// a day is planned from nothing else but the route.
pub proof fn other_dates_change_nothing(form: Application, other: Application, date: time.Date) {
  require other.differs_only_in_exceptions(form)
  require every it: Exception {
    if it.date == date { other.exceptions.has(it) == form.exceptions.has(it) }
  }

  claim other.runs_on(date) == form.runs_on(date)

  prove other.runs() == form.runs()
  prove every run in form.runs() {
    run_on(date, run, other.exceptions) == run_on(date, run, form.exceptions)
  }
}

// When the form says that a departure leaves on this date. It's none if it isn't running.
pub spec fn Application.start_on(self, date: time.Date, departure: Departure) -> StatedTime? {
  exception = @exceptions.first_where(it => (it.departure, it.date) == (departure.id, date))
    else return departure.start
  if exception.instead is :own_start(start) { start.stated() } else { none }
}

pub spec fn Application.differs_only_in_exceptions(self, other: Application) -> Bool {
  (@operator, @contact, @tour) == (other.operator, other.contact, other.tour)
    and (@route, @vehicles, @departures) == (other.route, other.vehicles, other.departures)
}
