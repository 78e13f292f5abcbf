import ./example { example }
import ./route { Drive }

test "removing a vehicle removes its departures, and the others keep their letters" {
  var application = example
  application.remove_vehicle(0)
  expect application.departures.map(departure => letter(departure.id)) == ["B", "C"]
  expect application.runs().map(run => run.seats) == [16, 16]
}

test "a departure needs a vehicle, and gets the least busy one" {
  var application = blank()
  expect application.add_departure() is none
  _ = application.add_vehicle()
  _ = application.add_vehicle()
  for _ in 0..3 { _ = application.add_departure() }
  expect application.departures.map(departure => departure.vehicle) == [0, 1, 0]
}

test "the form has twelve lines for stops" {
  var application = blank()
  for _ in 0..12 { expect application.add_stop() is not none }
  expect application.add_stop() is none
}

test "a saved application reads back, unless it has been damaged" {
  saved = json.encode(example)
  expect read(saved) == example
  damage = [
    (`"vehicle":0`, `"vehicle":7`),
    (`"id":2,"start"`, `"id":1,"start"`),
    (`"id":1,"name":"Minibus"`, `"id":0,"name":"Minibus"`),
    (`"id":1,"name":"Old`, `"id":0,"name":"Old`),
    (`"id":1,"name":"Old`, `"id":12,"name":"Old`),
    (`"seats":44`, `"seats":0`),
    (`"minutes":795`, `"minutes":1440`),
    (`"drive":35`, `"drive":-35`),
  ]

  for (good, bad) in damage { expect read(saved.replace(good, bad)) is none }
}

test "a form can't be filled in with an id twice, or with a vehicle that isn't on it" {
  (route, vehicles, departures) = (example.route, example.vehicles, example.departures)
  expect filled_in(route, vehicles, departures) is not none
  expect filled_in(Route { stops: route.stops + [route.stops[0]] }, vehicles, departures) is none
  expect filled_in(route, vehicles + [vehicles[0]], departures) is none
  expect filled_in(route, vehicles, departures + [departures[0]]) is none
  expect filled_in(route, [vehicles[0]], departures) is none
}

test "a departure can't be given a vehicle that has been removed" {
  var application = example
  application.remove_vehicle(0)
  application.update_departure(Departure { ..example.departures[1], vehicle: 0 })
  expect application.departures == example.departures[1..]
}

type Edit =
  | add_stop
  | add_vehicle
  | add_departure
  | update_stop(Stop)
  | update_vehicle(Vehicle)
  | update_departure(Departure)
  | set_drive(Id?, Minutes, Bool)
  | move_stop(Move<Int>)
  | remove_stop(Id)
  | remove_vehicle(Id)
  | remove_departure(Id)

test "however it's edited, the application can be read back" (edits: List<Edit>) {
  var application = example
  for change in edits {
    match change {
      :add_stop => _ = application.add_stop()
      :add_vehicle => _ = application.add_vehicle()
      :add_departure => _ = application.add_departure()
      :update_stop(stop) => application.update_stop(stop)
      :update_vehicle(vehicle) => application.update_vehicle(vehicle)
      :update_departure(departure) => application.update_departure(departure)
      :set_drive(to, minutes, needs_check) =>
        application.set_drive(to, minutes, needs_check: needs_check)
      :move_stop(move) => application.move_stop(move)
      :remove_stop(id) => application.remove_stop(id)
      :remove_vehicle(id) => application.remove_vehicle(id)
      :remove_departure(id) => application.remove_departure(id)
    }
  }

  expect read(json.encode(application)) == application
}

test "an application that was saved before drives had marks opens with none" {
  saved = """
    \{"operator":"Ana","contact":"555","tour":"Caves","vehicles":[],"departures":[],
    "route":\{"stops":[\{"id":3,"name":"Caves","drive":17,"stay":41}],"drive_back":22}}
    """
  route = read(saved)?.route else panic("it wasn't read")
  expect route.drive_to(3) == Drive { from: none, to: 3, minutes: 17, needs_check: false }
  expect route.drive_to(none) == Drive { from: 3, to: none, minutes: 22, needs_check: false }
}
