import ./clock { IslandTime }
import ./example { example }
import ./route { Drive }
import ./samples { june, may, not_running, on_ships_clock, own_start, with_exceptions }

test "removing a vehicle removes its departures, and the others keep their letters" {
  var application = example
  application.remove_vehicle(0)
  expect application.departures.map(departure => letter(departure.id)) == ["B", "C"]
  expect application.runs().map(run => run.seats) == [16, 16]
}

test "a departure needs a vehicle, and gets the least busy one" {
  var application = blank()
  expect application.add_departure() is none
  _ = application.add_vehicle()
  _ = application.add_vehicle()
  for _ in 0..3 { _ = application.add_departure() }
  expect application.departures.map(departure => departure.vehicle) == [0, 1, 0]
}

test "the form has twelve lines for stops" {
  var application = blank()
  for _ in 0..12 { expect application.add_stop() is not none }
  expect application.add_stop() is none
}

test "a saved application reads back, unless it has been damaged" {
  saved = json.encode(example)
  expect read(saved) == example
  damage = [
    (`"vehicle":0`, `"vehicle":7`),
    (`"id":2,"start"`, `"id":1,"start"`),
    (`"id":1,"name":"Minibus"`, `"id":0,"name":"Minibus"`),
    (`"id":1,"name":"Old`, `"id":0,"name":"Old`),
    (`"id":1,"name":"Old`, `"id":12,"name":"Old`),
    (`"seats":44`, `"seats":0`),
    (`"minutes":795`, `"minutes":1440`),
    (`"drive":35`, `"drive":-35`),
    (`"clock":"island"`, `"clock":"harbor"`),
  ]

  for (good, bad) in damage { expect read(saved.replace(good, bad)) is none }
}

test "a form can't be filled in with an id twice, or with a vehicle that isn't on it" {
  (route, vehicles, departures) = (example.route, example.vehicles, example.departures)
  expect filled_in(route, vehicles, departures) is not none
  expect filled_in(Route { stops: route.stops + [route.stops[0]] }, vehicles, departures) is none
  expect filled_in(route, vehicles + [vehicles[0]], departures) is none
  expect filled_in(route, vehicles, departures + [departures[0]]) is none
  expect filled_in(route, [vehicles[0]], departures) is none
}

test "a departure can't be given a vehicle that has been removed" {
  var application = example
  application.remove_vehicle(0)
  application.update_departure(Departure { ..example.departures[1], vehicle: 0 })
  expect application.departures == example.departures[1..]
}

type Day = Int where 0 <= it < 22
type Minute = Int where 0 <= it < 24 * 60

// An exception is made in a visit's timetable, so it's always on one of the port's days.
type Edit =
  | add_stop
  | add_vehicle
  | add_departure
  | update_stop(Stop)
  | update_vehicle(Vehicle)
  | update_departure(Departure)
  | set_drive(Id?, Minutes, Bool)
  | move_stop(Move<Int>)
  | remove_stop(Id)
  | remove_vehicle(Id)
  | remove_departure(Id)
  | set_exception(Id, Day, Minute?)
  | remove_exception(Id, Day)

test "however it's edited, the application can be read back" (edits: List<Edit>) {
  var application = example
  for change in edits {
    match change {
      :add_stop => _ = application.add_stop()
      :add_vehicle => _ = application.add_vehicle()
      :add_departure => _ = application.add_departure()
      :update_stop(stop) => application.update_stop(stop)
      :update_vehicle(vehicle) => application.update_vehicle(vehicle)
      :update_departure(departure) => application.update_departure(departure)
      :set_drive(to, minutes, needs_check) =>
        application.set_drive(to, minutes, needs_check: needs_check)
      :move_stop(move) => application.move_stop(move)
      :remove_stop(id) => application.remove_stop(id)
      :remove_vehicle(id) => application.remove_vehicle(id)
      :remove_departure(id) => application.remove_departure(id)
      :set_exception(departure, day, start) => {
        instead = start.map(minutes => Instead.own_start(IslandTime { minutes })) else :not_running
        application.set_exception(Exception { departure, date: port.season[day].date, instead })
      }
      :remove_exception(id, day) => application.remove_exception(id, port.season[day].date)
    }
  }

  expect read(json.encode(application)) == application
}

test "an application that was saved before drives had marks opens with none" {
  saved = """
    \{"operator":"Ana","contact":"555","tour":"Caves","vehicles":[],"departures":[],
    "route":\{"stops":[\{"id":3,"name":"Caves","drive":17,"stay":41}],"drive_back":22}}
    """
  route = read(saved)?.route else panic("it wasn't read")
  expect route.drive_to(3) == Drive { from: none, to: 3, minutes: 17, needs_check: false }
  expect route.drive_to(none) == Drive { from: 3, to: none, minutes: 22, needs_check: false }
}

const one_each: List<Exception> = [
  own_start('A', june(29), 8, 45),
  not_running('B', may(8)),
  own_start('C', may(8), 12, 45),
]

test "a departure has one exception on a date, which is the latest that it was given" {
  var form = with_exceptions(example, one_each + [not_running('A', june(29))])
  expect form.exceptions == [not_running('A', june(29))] + one_each[1..]
  form.remove_exception(1, may(8))
  expect form.exception_on(may(8), 1) is none
  expect form.exception_on(may(8), 2) == Instead.own_start(island_time(12, 45))
}

test "an own start stays when the usual start is moved onto it" {
  var form = with_exceptions(example, one_each)
  form.update_departure(Departure { ..example.departures[0], start: island_time(8, 45).stated() })
  expect form.exceptions == one_each
}

test "exceptions go with their departure or its vehicle, and a new departure has none" {
  var form = with_exceptions(example, one_each)
  form.remove_departure(0)
  form.set_exception(one_each[0])
  expect form.add_departure() == 0 and form.exceptions == one_each[1..]

  form = with_exceptions(example, one_each)
  form.remove_vehicle(1)
  expect form.exceptions == one_each[..1]
}

test "saved exceptions read back, unless they have been damaged" {
  form = with_exceptions(example, one_each)
  saved = json.encode(form)
  expect read(saved) == form
  damage = [
    ("2027-06-29", "2027-06-30"),
    ("2027-06-29", "2028-06-29"),
    (`"departure":2`, `"departure":1`),
    (`"departure":2`, `"departure":3`),
    (`"minutes":765`, `"minutes":1440`),
    (`"minutes":765`, `"minutes":-1`),
    ("not_running", "running"),
  ]

  for (good, bad) in damage { expect read(saved.replace(good, bad)) is none }
}

test "an application that was saved before there were exceptions opens with none" {
  saved = """
    \{"operator":"Ana","contact":"555","tour":"Caves","route":\{"stops":[],"drive_back":22},
    "vehicles":[\{"id":0,"name":"Jeep","seats":7,"turnaround":5}],
    "departures":[\{"id":1,"start":\{"minutes":600},"vehicle":0}]}
    """
  form = read(saved) else panic("it wasn't read")
  expect form.departures.size == 1 and form.exceptions.is_empty()
}

test "a departure's clock is saved, and one that was saved with none has the island's" {
  form = on_ships_clock(example, 'A', 9, 15)
  expect read(json.encode(form)) == form
  saved = """
    \{"operator":"Ana","contact":"555","tour":"Caves","route":\{"stops":[],"drive_back":22},
    "vehicles":[\{"id":0,"name":"Jeep","seats":7,"turnaround":5}],"exceptions":[],
    "departures":[\{"id":1,"start":\{"minutes":600},"vehicle":0}]}
    """
  expect read(saved)?.departures[0].start.text() == "10:00 island time"
}
