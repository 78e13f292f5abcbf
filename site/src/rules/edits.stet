// The ways to change an application. Each has to keep the claims on its type.
part of application

// This is none if the form has no line left.
fn unused_id(ids: [Int]) -> Id? {
  for id in 0..max_lines {
    if not ids.has(id) { return id }
  }

  none
}

pub fn Application.add_stop(edit self) -> Id? {
  claim marks_follow(@route, old @route)

  id = try unused_id(@route.stops.map(stop => stop.id))
  @set_stops(@route.stops + [Stop { id, name: "", drive: 20, stay: 45 }])
  id
}

pub fn Application.add_vehicle(edit self) -> Id? {
  id = try unused_id(@vehicles.map(vehicle => vehicle.id))
  @vehicles.push(Vehicle { id, name: "", seats: 16, turnaround: 15 })
  id
}

// The new departure has the vehicle that has least to do. It's none if there's no vehicle.
pub fn Application.add_departure(edit self) -> Id? {
  id = try unused_id(@departures.map(departure => departure.id))
  vehicle = try @vehicles.min_by(vehicle => @departures_with(vehicle.id).size)
  @departures.push(Departure { id, start: island_time(9, 30).stated(), vehicle: vehicle.id })
  @departures.sort_by(departure => departure.id)
  id
}

// These three replace the line that has the same id, and do nothing if there's none.
pub fn Application.update_stop(edit self, take stop: Stop) {
  claim @route.stops == (old @route.stops).map(it => if it.id == stop.id { stop } else { it })

  position = @route.stops.find_where(other => other.id == stop.id) else return
  @route.stops[position] = stop
}

pub fn Application.update_vehicle(edit self, take vehicle: Vehicle) {
  claim @vehicles == (old @vehicles).map(it => if it.id == vehicle.id { vehicle } else { it })

  position = @vehicles.find_where(other => other.id == vehicle.id) else return
  @vehicles[position] = vehicle
}

// It also does nothing if the departure's vehicle isn't on the form.
pub fn Application.update_departure(edit self, departure: Departure) {
  claim if any vehicle in @vehicles { vehicle.id == departure.vehicle } {
    @departures == (old @departures).map(it => if it.id == departure.id { departure } else { it })
  }

  if not @vehicles.any(vehicle => vehicle.id == departure.vehicle) { return }
  position = @departures.find_where(other => other.id == departure.id) else return
  @departures[position] = departure
}

// It does nothing if there's no such departure.
pub fn Application.set_usual_start(edit self, departure: Int, start: StatedTime) {
  require start.is_within_day()

  position = @departures.find_where(it => it.id == departure) else return
  @departures[position] = Departure { ..@departures[position], start }
}

// It replaces any that the departure has on that date, and does nothing if there's no such
// departure.
pub fn Application.set_exception(edit self, exception: Exception) {
  claim @differs_only_in_exceptions(old self)
  claim @exceptions.has(exception) == any it in @departures { it.id == exception.departure }
  claim every other: Exception {
    if (other.departure, other.date) != (exception.departure, exception.date) {
      @exceptions.has(other) == (old @exceptions).has(other)
    }
  }

  if not @departures.any(departure => departure.id == exception.departure) { return }
  if @exceptions.find_where(it => it.is_for(exception.departure, exception.date))
      is some(position) {
    @exceptions[position] = exception
  } else {
    @exceptions.push(exception)
  }
}

pub fn Application.remove_exception(edit self, departure: Int, date: time.Date) {
  claim @differs_only_in_exceptions(old self)
  claim every it: Exception {
    @exceptions.has(it)
      == ((old @exceptions).has(it) and (it.departure, it.date) != (departure, date))
  }

  @exceptions.retain(it => not it.is_for(departure, date))
}

// Sets the minutes of the drive to a stop, or to the pier, and whether they need a check. It does
// nothing if there's no such stop.
pub fn Application.set_drive(edit self, to: Int?, minutes: Minutes, needs_check: Bool = false) {
  claim @route.stops == (old @route.stops).map(it => if it.id == to {
    Stop { ..it, drive: minutes, drive_needs_check: needs_check }
  } else {
    it
  })

  claim (@route.drive_back, @route.drive_back_needs_check)
    == if to is none {
      (minutes, needs_check)
    } else {
      (old @route.drive_back, old @route.drive_back_needs_check)
    }

  if to is none {
    (@route.drive_back, @route.drive_back_needs_check) = (minutes, needs_check)
  } else if @route.stops.first_where(it => it.id == to) is some(stop) {
    @update_stop(Stop { ..stop, drive: minutes, drive_needs_check: needs_check })
  }
}

pub fn Application.move_stop(edit self, move: Move<Int>) {
  claim is_permutation(@route.stops.map(unmarked), (old @route.stops).map(unmarked))
  claim marks_follow(@route, old @route)

  var stops = @route.stops
  move.apply(edit stops, stop => stop.id)
  @set_stops(stops)
}

pub fn Application.remove_stop(edit self, id: Int) {
  // Any other stop that went would leave the tour planned as shorter than it is.
  claim every stop in old @route.stops {
    @route.stops.map(unmarked).has(unmarked(stop)) == (stop.id != id)
  }

  claim marks_follow(@route, old @route)

  @set_stops(@route.stops.filter(stop => stop.id != id))
}

// Adding, moving and removing a stop all go through here.
fn Application.set_stops(edit self, take stops: List<Stop>) {
  proved require are_ids(stops.map(stop => stop.id))

  @route = Route { ..@route, stops }.marked_since(@route)
}

pub fn Application.remove_departure(edit self, id: Int) {
  claim every departure in old @departures { @departures.has(departure) == (departure.id != id) }
  claim every it in old @exceptions { @exceptions.has(it) == (it.departure != id) }

  @exceptions.retain(exception => exception.departure != id)
  @departures.retain(departure => departure.id != id)
}

// A vehicle's departures go with it, and their exceptions with them.
pub fn Application.remove_vehicle(edit self, id: Id) {
  claim every vehicle in old @vehicles { @vehicles.has(vehicle) == (vehicle.id != id) }
  claim every departure in old @departures {
    @departures.has(departure) == (departure.vehicle != id)
  }

  claim every exception in old @exceptions {
    @exceptions.has(exception) == any kept in @departures { kept.id == exception.departure }
  }

  staying = @departures.filter(departure => departure.vehicle != id)
  @exceptions.retain(exception => staying.any(departure => departure.id == exception.departure))
  @departures = staying
  @vehicles.retain(vehicle => vehicle.id != id)
}
