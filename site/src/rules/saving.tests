import ./example { example }
import ./route { Drive }
import ./samples { on_ships_clock, one_each, with_exceptions }

test "a saved application reads back, unless it has been damaged" {
  saved = json.encode(example)
  expect read(saved) == example
  damage = [
    (`"vehicle":0`, `"vehicle":7`),
    (`"id":2,"start"`, `"id":1,"start"`),
    (`"id":1,"name":"Minibus"`, `"id":0,"name":"Minibus"`),
    (`"id":1,"name":"Old`, `"id":0,"name":"Old`),
    (`"id":1,"name":"Old`, `"id":12,"name":"Old`),
    (`"seats":44`, `"seats":0`),
    (`"minutes":795`, `"minutes":1440`),
    (`"drive":35`, `"drive":-35`),
    (`"clock":"island"`, `"clock":"harbor"`),
  ]

  for (good, bad) in damage { expect read(saved.replace(good, bad)) is none }
}

test "saved exceptions read back, unless they have been damaged" {
  form = with_exceptions(example, one_each)
  saved = json.encode(form)
  expect read(saved) == form
  damage = [
    ("2027-06-29", "2027-06-30"),
    ("2027-06-29", "2028-06-29"),
    (`"departure":2`, `"departure":1`),
    (`"departure":2`, `"departure":3`),
    (`"minutes":765`, `"minutes":1440`),
    (`"minutes":765`, `"minutes":-1`),
    ("not_running", "running"),
  ]

  for (good, bad) in damage { expect read(saved.replace(good, bad)) is none }
}

test "an application that was saved before drives had marks opens with none" {
  saved = """
    \{"operator":"Ana","contact":"555","tour":"Caves","vehicles":[],"departures":[],
    "route":\{"stops":[\{"id":3,"name":"Caves","drive":17,"stay":41}],"drive_back":22}}
    """
  route = read(saved)?.route else panic("it wasn't read")
  expect route.drive_to(3) == Drive { from: none, to: 3, minutes: 17, needs_check: false }
  expect route.drive_to(none) == Drive { from: 3, to: none, minutes: 22, needs_check: false }
}

test "an application that was saved before there were exceptions opens with none" {
  saved = """
    \{"operator":"Ana","contact":"555","tour":"Caves","route":\{"stops":[],"drive_back":22},
    "vehicles":[\{"id":0,"name":"Jeep","seats":7,"turnaround":5}],
    "departures":[\{"id":1,"start":\{"minutes":600},"vehicle":0}]}
    """
  form = read(saved) else panic("it wasn't read")
  expect form.departures.size == 1 and form.exceptions.is_empty()
}

test "a departure's clock is saved, and one that was saved with none has the island's" {
  form = on_ships_clock(example, 'A', 9, 15)
  expect read(json.encode(form)) == form
  saved = """
    \{"operator":"Ana","contact":"555","tour":"Caves","route":\{"stops":[],"drive_back":22},
    "vehicles":[\{"id":0,"name":"Jeep","seats":7,"turnaround":5}],"exceptions":[],
    "departures":[\{"id":1,"start":\{"minutes":600},"vehicle":0}]}
    """
  expect read(saved)?.departures[0].start.text() == "10:00 island time"
}
