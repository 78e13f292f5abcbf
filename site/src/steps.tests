// Steps and readings that the page tests share.
import json
import test_tabs { BrowserTab, css, open_blank_tab, open_tab }
import time
import ./rules/application { Application, Departure, Vehicle }
import ./rules/clock { island_time }
import ./rules/example { example }
import ./rules/route { Hours, Route, Stop }
import ./rules/samples {
  august, july, june, may, not_running, on_ships_clock, own_start, with_exceptions,
}
import ./rules/saving
import ./rules/season_model

// Types an entry and finishes it.
pub fn enter(tab: BrowserTab, field: Str, text: Str) {
  tab.type(field, text)
  tab.press("enter")
}

// How many visits each departure says that it serves.
pub fn scores(tab: BrowserTab) -> List<Text> { tab.texts(css(".score strong")) }

// The result for a visit, which is counted from 0 through the season.
pub fn result_at(tab: BrowserTab, visit: Int) -> Text { tab.texts(css(".result"))[visit] }

// Shows the season of the departure at this place in the row, counting from 0.
pub fn choose(tab: BrowserTab, position: Int) {
  tab.click(css(".departures [role=tab]:nth-child({position + 1})"))
}

// Shows the departures' part of the form, and puts one of them on the ship's clock.
pub fn keep_ships_clock(tab: BrowserTab, letter: Str, start: Str? = none) {
  tab.click("Departures")
  tab.type("Clock, departure {letter}", "Ship's clock")
  if start is some(text) { enter(tab, "Leaves (ship time), departure {letter}", text) }
}

// These two make an exception for the departure that's shown, in a visit's timetable.
pub fn give_own_start(tab: BrowserTab, visit: Str, start: Str) {
  tab.click(visit)
  tab.click("Own start")
  tab.type(css("dialog input[type=time]"), start)
  tab.click("Close")
}

pub fn call_off(tab: BrowserTab, visit: Str) {
  tab.click(visit)
  tab.click("Not running")
  tab.click("Close")
}

// The offers and the seats on the finished application.
pub fn totals(tab: BrowserTab) -> List<Text> {
  tab.click("Application")
  found: List<Text> = tab.texts(css(".stats dd"))[1..3]
  tab.click("Plan the tour")
  found
}

// Opens the page with an application that has been saved.
pub fn open_with(form: Application) -> BrowserTab {
  tab = open_tab("/")
  tab.store(:unsent, "application", json.encode(form))
  tab
}

// The example with no departure, and so no season to work out, for a test that takes many steps.
// It's put where older pages saved, since that can be done before the page loads.
pub fn open_without_departures(browser: Str = "tab") -> BrowserTab {
  var form = copy example
  for departure in example.departures { form.remove_departure(departure.id) }
  tab = open_blank_tab(browser: browser)
  tab.store(:local, "application", json.encode(form))
  tab.visit("/")
  tab
}

// What a reload would bring back.
pub fn saved(tab: BrowserTab) -> Application {
  text =
    tab.stored(:unsent, "application") else tab.stored(:local, "application") else return example
  saving.read(text) else panic("what was saved can't be read")
}

pub fn open_file(tab: BrowserTab, text: Str) {
  tab.add_file("tour.json", "application/json", text.bytes)
  tab.type(css("input[type=file]"), "tour.json")
}

pub fn open_on_phone() -> BrowserTab {
  tab = open_blank_tab()
  tab.add_touch_screen()
  tab.resize(390, 800)
  tab.visit("/")
  tab
}

// How the page should write a time, given its minutes since midnight on the owner's clock.
pub fn time_on(owner: Str, minutes: Int) -> Text {
  note = if minutes < 0 { "(−1 day) " } else if minutes >= 1440 { "(+1 day) " } else { "" }
  "{note}{(minutes.floor_mod(1440) / 60).zero_pad(2)}:{minutes.floor_mod(60).zero_pad(2)} {owner} time"
}

pub fn effect_in_words(gained: Int, lost: Int) -> Text {
  "gains {gained} offer{if gained == 1 { "" } else { "s" }} and loses {if lost == 0 { "none" } else { "{lost}" }}"
}

// How the page should write a day of the season, which runs from May to September.
pub fn date_in_words(date: time.Date) -> Text {
  month = ["May", "Jun", "Jul", "Aug", "Sep"][date.month - 5]
  "{season_model.weekday(date).label[..3]} {date.day} {month}"
}

// A short tour whose departures tie, overlap and fill the boats. One is just after midnight and one
// just before, so that some times fall on another day.
pub const awkward: Application = application.filled_in(
  Route {
    stops: [
      Stop { id: 3, name: "Caves", drive: 17, stay: 41, hours: cave_hours },
      Stop { id: 1, name: "Lookout", drive: 12, stay: 25 },
    ],
    drive_back: 22,
  },
  [
    Vehicle { id: 4, name: "Coach, \"Big Red\"", seats: 53, turnaround: 25 },
    Vehicle { id: 2, name: "Jeep", seats: 7, turnaround: 5 },
  ],
  [
    Departure { id: 1, start: island_time(11, 8).stated(), vehicle: 4 },
    Departure { id: 2, start: island_time(0, 20).stated(), vehicle: 2 },
    Departure { id: 5, start: island_time(11, 8).stated(), vehicle: 2 },
    Departure { id: 7, start: island_time(12, 40).stated(), vehicle: 4 },
    Departure { id: 11, start: island_time(23, 10).stated(), vehicle: 2 },
  ],
  operator: "Rua & Co",
  contact: "555 0100",
  tour: "Caves",
) else panic("the ids don't fit together")

// The same, with own starts that serve, miss, displace and change nothing, and days off.
pub const irregular: Application = with_exceptions(awkward, [
  own_start('H', july(21), 9, 0),
  own_start('B', may(13), 8, 7),
  own_start('B', june(11), 12, 20),
  own_start('C', may(28), 10, 30),
  own_start('C', july(9), 23, 50),
  own_start('F', august(14), 11, 8),
  own_start('L', june(2), 9, 45),
  not_running('B', july(21)),
  not_running('C', june(11)),
  not_running('F', may(8)),
])

// The same again, with three departures on the ship's clock. On 11 June, F is in its own way. C's
// start falls on the day before for a ship that's ahead, and it serves only by its own start.
pub const two_clocks: Application = with_two_clocks()

fn with_two_clocks() -> Application {
  var form = with_exceptions(irregular, [own_start('C', may(4), 9, 0)])
  form = on_ships_clock(form, 'B', 11, 8)
  form = on_ships_clock(form, 'C', 0, 20)
  on_ships_clock(form, 'F', 11, 8)
}

const cave_hours = Hours {
  opens: island_time(8, 35),
  closes: island_time(15, 50),
  closed_on: [:sunday],
}
