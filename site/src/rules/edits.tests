import ./clock { IslandTime }
import ./example { example }
import ./port
import ./samples { june, may, not_running, one_each, with_exceptions }
import ./saving

test "removing a vehicle removes its departures, and the others keep their letters" {
  var application = example
  application.remove_vehicle(0)
  expect application.departures.map(departure => letter(departure.id)) == ["B", "C"]
  expect application.runs().map(run => run.seats) == [16, 16]
}

test "a departure needs a vehicle, and gets the least busy one" {
  var application = blank()
  expect application.add_departure() is none
  _ = application.add_vehicle()
  _ = application.add_vehicle()
  for _ in 0..3 { _ = application.add_departure() }
  expect application.departures.map(departure => departure.vehicle) == [0, 1, 0]
}

test "the form has twelve lines for stops" {
  var application = blank()
  for _ in 0..12 { expect application.add_stop() is not none }
  expect application.add_stop() is none
}

test "a departure can't be given a vehicle that has been removed" {
  var application = example
  application.remove_vehicle(0)
  application.update_departure(Departure { ..example.departures[1], vehicle: 0 })
  expect application.departures == example.departures[1..]
}

type Day = Int where 0 <= it < 22
type Minute = Int where 0 <= it < 24 * 60

// An exception is made in a visit's timetable, so it's always on one of the port's days.
type Edit =
  | add_stop
  | add_vehicle
  | add_departure
  | update_stop(Stop)
  | update_vehicle(Vehicle)
  | update_departure(Departure)
  | set_drive(Id?, Minutes, Bool)
  | move_stop(Move<Int>)
  | remove_stop(Id)
  | remove_vehicle(Id)
  | remove_departure(Id)
  | set_exception(Id, Day, Minute?)
  | remove_exception(Id, Day)

test "however it's edited, the application can be read back" (edits: List<Edit>) {
  var application = example
  for change in edits {
    match change {
      :add_stop => _ = application.add_stop()
      :add_vehicle => _ = application.add_vehicle()
      :add_departure => _ = application.add_departure()
      :update_stop(stop) => application.update_stop(stop)
      :update_vehicle(vehicle) => application.update_vehicle(vehicle)
      :update_departure(departure) => application.update_departure(departure)
      :set_drive(to, minutes, needs_check) =>
        application.set_drive(to, minutes, needs_check: needs_check)
      :move_stop(move) => application.move_stop(move)
      :remove_stop(id) => application.remove_stop(id)
      :remove_vehicle(id) => application.remove_vehicle(id)
      :remove_departure(id) => application.remove_departure(id)
      :set_exception(departure, day, start) => {
        instead = start.map(minutes => Instead.own_start(IslandTime { minutes })) else :not_running
        application.set_exception(Exception { departure, date: port.season[day].date, instead })
      }
      :remove_exception(id, day) => application.remove_exception(id, port.season[day].date)
    }
  }

  expect saving.read(json.encode(application)) == application
}

test "a departure has one exception on a date, which is the latest that it was given" {
  var form = with_exceptions(example, one_each + [not_running('A', june(29))])
  expect form.exceptions == [not_running('A', june(29))] + one_each[1..]
  form.remove_exception(1, may(8))
  expect form.exception_on(may(8), 1) is none
  expect form.exception_on(may(8), 2) == Instead.own_start(island_time(12, 45))
}

test "an own start stays when the usual start is moved onto it" {
  var form = with_exceptions(example, one_each)
  form.update_departure(Departure { ..example.departures[0], start: island_time(8, 45).stated() })
  expect form.exceptions == one_each
}

test "exceptions go with their departure or its vehicle, and a new departure has none" {
  var form = with_exceptions(example, one_each)
  form.remove_departure(0)
  form.set_exception(one_each[0])
  expect form.add_departure() == 0 and form.exceptions == one_each[1..]

  form = with_exceptions(example, one_each)
  form.remove_vehicle(1)
  expect form.exceptions == one_each[..1]
}
