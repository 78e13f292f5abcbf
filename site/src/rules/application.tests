import ./example { example }

test "removing a vehicle removes its departures, and the others keep their letters" {
  var application = example
  application.remove_vehicle(0)
  expect application.departures.map(departure => letter(departure.id)) == ["B", "C"]
  expect application.runs().map(run => run.seats) == [16, 16]
}

test "a departure needs a vehicle, and gets the least busy one" {
  var application = blank()
  expect application.add_departure() is none
  _ = application.add_vehicle()
  _ = application.add_vehicle()
  for _ in 0..3 { _ = application.add_departure() }
  expect application.departures.map(departure => departure.vehicle) == [0, 1, 0]
}

test "the form has twelve lines for stops" {
  var application = blank()
  for _ in 0..12 { expect application.add_stop() is not none }
  expect application.add_stop() is none
}

test "a saved application reads back, unless it has been damaged" {
  saved = json.encode(example)
  expect read(saved) == example
  damage = [
    (`"vehicle":0`, `"vehicle":7`),
    (`"id":2,"start"`, `"id":1,"start"`),
    (`"seats":44`, `"seats":0`),
    (`"minutes":795`, `"minutes":1440`),
    (`"drive":35`, `"drive":-35`),
  ]

  for (good, bad) in damage { expect read(saved.replace(good, bad)) is none }
}

type Edit = add_stop | add_vehicle | add_departure | remove_vehicle(Id)

test "whatever is added or removed, the application can be read back" (edits: List<Edit>) {
  var application = example
  for change in edits {
    match change {
      :add_stop => _ = application.add_stop()
      :add_vehicle => _ = application.add_vehicle()
      :add_departure => _ = application.add_departure()
      :remove_vehicle(id) => application.remove_vehicle(id)
    }
  }

  expect read(json.encode(application)) == application
}
