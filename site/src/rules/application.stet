// All that an operator enters, which is also all that's saved.
import json { Json }
import ./clock { IslandTime, island_time }
import ./route { Route, Stop }
import ./trip { Run, Turnaround }
import ./visit { Seats }

// The port's form has this many lines for stops, for vehicles and for departures.
pub const max_lines = 12

pub type Id = Int where 0 <= it < max_lines

pub data Vehicle { key id: Id, name: Text, seats: Seats, turnaround: Turnaround }

pub data Departure { key id: Id, start: IslandTime, vehicle: Id } where start.is_within_day()

pub data Application {
  operator: Text,
  contact: Text,
  tour: Text,
  route: Route,
  vehicles: List<Vehicle>,
  departures: List<Departure>,
}

pub Application is Json

// Reads a saved application. It's none if the text is damaged, as it may be after editing by hand.
pub fn read(text: Str) -> Application? {
  application = try json.try_decode<Application>(text)
  if application.is_sound() { application } else { none }
}

// Each line has an id of its own, and each departure's vehicle is on the form.
fn Application.is_sound(self) -> Bool {
  vehicle_ids: List<Int> = @vehicles.map(vehicle => vehicle.id)
  are_ids(vehicle_ids)
    and are_ids(@route.stops.map(stop => stop.id))
    and are_ids(@departures.map(departure => departure.id))
    and @departures.all(departure => vehicle_ids.has(departure.vehicle))
}

fn are_ids(ids: [Int]) -> Bool {
  ids.all(id => 0 <= id < max_lines and ids.count(other => other == id) == 1)
}

// This is none if the form has no line left.
fn unused_id(ids: [Int]) -> Id? {
  for id in 0..max_lines {
    if not ids.has(id) { return id }
  }

  none
}

pub fn blank() -> Application {
  Application { operator: "", contact: "", tour: "", route: Route {}, vehicles: [], departures: [] }
}

// A departure keeps its letter when it's moved, or when others are removed.
pub fn letter(departure: Int) -> Text { "ABCDEFGHIJKL"[departure..departure + 1] }

pub fn Application.vehicle(self, id: Int) -> Vehicle {
  claim result.id == id and @vehicles.has(result)

  @vehicles.first_where(vehicle => vehicle.id == id) else panic("no vehicle has this id")
}

pub fn Application.runs(self) -> List<Run> {
  claim result.size == @departures.size
  claim every position, departure in @departures {
    run = result[position]
    (run.departure, run.start, run.vehicle) == (departure.id, departure.start, departure.vehicle)
      and any vehicle in @vehicles {
        (vehicle.id, vehicle.seats, vehicle.turnaround) == (run.vehicle, run.seats, run.turnaround)
      }
  }

  @departures.map(departure => {
    vehicle = @vehicle(departure.vehicle)
    Run {
      departure: departure.id,
      start: departure.start,
      vehicle: vehicle.id,
      seats: vehicle.seats,
      turnaround: vehicle.turnaround,
    }
  })
}

// A departure that comes first, and would still have this one's vehicle when it's due to leave.
pub fn Application.rival_of(self, run: Run) -> Run? {
  @runs().first_where(other => {
    other.vehicle == run.vehicle
      and other.rank() < run.rank()
      and run.start < other.start.plus(@route.duration() + other.turnaround)
  })
}

pub fn Application.add_stop(edit self) -> Id? {
  id = try unused_id(@route.stops.map(stop => stop.id))
  @route.stops.push(Stop { id, name: "", drive: 20, stay: 45 })
  id
}

pub fn Application.add_vehicle(edit self) -> Id? {
  id = try unused_id(@vehicles.map(vehicle => vehicle.id))
  @vehicles.push(Vehicle { id, name: "", seats: 16, turnaround: 15 })
  id
}

// The new departure has the vehicle that has least to do. It's none if there's no vehicle.
pub fn Application.add_departure(edit self) -> Id? {
  id = try unused_id(@departures.map(departure => departure.id))
  vehicle = try @vehicles.min_by(vehicle => @departures_with(vehicle.id).size)
  @departures.push(Departure { id, start: island_time(9, 30), vehicle: vehicle.id })
  @departures.sort_by(departure => departure.id)
  id
}

pub fn Application.departures_with(self, vehicle: Id) -> List<Departure> {
  @departures.filter(departure => departure.vehicle == vehicle)
}

// A vehicle's departures go with it.
pub fn Application.remove_vehicle(edit self, id: Id) {
  @departures.retain(departure => departure.vehicle != id)
  @vehicles.retain(vehicle => vehicle.id != id)
}
