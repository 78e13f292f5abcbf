import json
import test_tabs { BrowserTab, css, open_tab }
import ./form_fields
import ./rules/application { Application, Departure, Vehicle }
import ./rules/clock { island_time }
import ./rules/example { example }
import ./rules/exceptions { Exception, Instead }
import ./rules/port
import ./rules/route { Hours, Route, Stop }
import ./rules/samples { on_ships_clock }
import ./steps { open_on_phone, open_with, scores }

with test_tabs

// Looks at each screen, each part of the form and a timetable.
fn look_everywhere(tab: BrowserTab, look: fn()) {
  for place in [
    "Tour",
    "Stops",
    "Vehicles",
    "Departures",
    "Kittiwake, Fri 9 Jul",
    "Close",
    "Ships' visits",
    "Application",
  ] {
    tab.click(place)
    look()
  }
}

// Whatever follows each pair of digits, colon and pair of digits.
fn after_times(text: Str) -> List<Text> {
  var found = List<Text>()
  for at in 2..text.size - 2 {
    if text[at] == ':' and text[at - 1].is_digit() and text[at + 1].is_digit() {
      found.push(text[at + 3..].first_bytes(12))
    }
  }

  found
}

test "every time that's shown says whose clock it's on" {
  tab = open_tab("/")
  look_everywhere(tab, () => {
    rests = after_times(tab.texts(css("body"))[0])
    expect rests.size > 20
    for rest in rests {
      expect rest.starts_with(" island time") or rest.starts_with(" ship time")
    }
  })
}

// Every line of the form is used, and every name is as long as it may be.
fn largest() -> Application {
  name = "W".repeat(60)
  hours = Hours { opens: island_time(9, 0), closes: island_time(18, 0), closed_on: [:monday] }
  var form = application.filled_in(
    Route {
      stops: List.filled_by(12, id => Stop { id, name, drive: 3, stay: 5, hours }),
      drive_back: 5,
    },
    List.filled_by(12, id => Vehicle { id, name, seats: 30, turnaround: 15 }),
    List.filled_by(12, id => Departure {
      id,
      start: island_time(9, id * 30).stated(),
      vehicle: id / 2,
    }),
    operator: example.operator,
    contact: example.contact,
    tour: name,
  ) else panic("the ids don't fit together")

  // Every other departure is on the ship's clock.
  for id in 0..12 by 2 { form = on_ships_clock(form, u8('A' + id), 9, id * 30) }

  // Every other date has an exception for each departure.
  for day in 0..port.season.size by 2 {
    for id in 0..12 {
      instead = if id == day { Instead.not_running } else { :own_start(island_time(7, id * 40)) }
      form.set_exception(Exception { departure: id, date: port.season[day].date, instead })
    }
  }

  form
}

test "the largest application fits a phone, a tablet and a laptop" {
  set_time_limit(120s)
  tab = open_tab("/")
  tab.store(:unsent, "application", json.encode(largest()))
  tab.resize(each(360, 780, 1220), 800)
  expect scores(tab).size == 12
  expect not tab.overflows_horizontally(css(".findings"))
  expect tab.is_visible("The port's form has room for 12 stops.")
  look_everywhere(tab, () => { expect not tab.overflows_horizontally(css("html")) })
}

test "clicking and typing at random breaks nothing" {
  set_time_limit(120s)
  open_tab("/").run_random_steps(80)
}

// A stop's handle is left out, since dragging that up or down is how the stop is moved.
test "a scroll changes nothing, whichever control the finger starts on" {
  set_time_limit(120s)
  tab = open_on_phone()
  tab.resize(390, 2400)
  tab.click(each("Tour", "Stops", "Vehicles", "Departures"))
  controls = css(":is(.entry, .part > label, .what-if) :is(input, select, button), .part > button")
  desk = tab.bounding_box(css(".desk"))
  for turn, box in tab.bounding_boxes(controls) {
    (x, y) = (box.x - desk.x + box.width * 0.7, box.y - desk.y + box.height / 2.0)
    tab.finger_down(css(".desk"), x, y)

    // Down and up by turns, so that every control stays in the window.
    tab.finger_move(css(".desk"), x, if turn % 2 == 0 { y - 60.0 } else { y + 60.0 })
    tab.finger_up()
    expect (box, tab.is_disabled("Undo")) == (box, true)
  }
}

test "leaving a field changes nothing that's drawn, so a click elsewhere can't miss" {
  set_time_limit(120s)
  (field, text) = each(form_fields.entries)
  tab = open_tab("/")
  tab.click(field.part)
  tab.type(field.target, text)
  drawn = tab.texts(css(".desk"))
  tab.focus("Save a copy")
  expect tab.texts(css(".desk")) == drawn
}

test "the longest tour's length fits its place on the form and the application" {
  set_time_limit(120s)
  stops = List.filled_by(12, id => Stop { id, name: "Far", drive: 480, stay: 480 })
  longest =
    application.filled_in(Route { stops, drive_back: 479 }, example.vehicles, example.departures)
  tab = open_with(longest else panic("the ids don't fit together"))
  tab.resize(each(360, 780), 800)
  expect tab.texts(css(".total strong")) == ["199 h 59 min"]
  expect not tab.overflows_horizontally(css("html, .total, .result"))
  tab.click("Application")
  expect not tab.overflows_horizontally(css("html, .stats, .stats dd"))
}
