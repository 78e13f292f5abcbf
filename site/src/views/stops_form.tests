import json
import random
import test_tabs { BrowserTab, css, open_tab, role, wait }
import ../rules/application
import ../rules/clock { island_time }
import ../rules/example { example }
import ../steps {
  awkward, enter, open_file, open_with, open_without_departures, result_at, saved, scores, totals,
}

with test_tabs

const drive_warning = "Each drive kept its time, so check that they still hold."
const hours_warning = "These hours leave no room for the stay, so no visit can be served."

test "a longer stay or drive brings everyone back later, and is still there after a reload" {
  tab = open_tab("/")
  enter(tab, "Stay, Black Sand Cove", "70")
  enter(tab, "Drive here, Ember Crater", "37")
  enter(tab, "Drive back, to the pier", "25")
  tab.reload()
  expect tab.texts(css(".total strong")) == ["4 h 27 min"]
  expect result_at(tab, 0) == "Offered Aboard by 13:52 island time"
}

test "a number that's blank, negative, too large or not whole changes nothing" {
  tab = open_tab("/")
  enter(tab, "Stay, Ember Crater", each("", "-5", "481", "1.5"))
  tab.focus("Stay, Black Sand Cove")
  expect tab.value("Stay, Ember Crater") == "30"
  expect tab.is_visible("“Stay” takes a whole number from 0 to 480, so it's still 30.")
  expect tab.texts(css(".total strong")) == ["3 h 50 min"]
}

test "opening on Mondays wins that visit, and shutting on Tuesdays loses the first" {
  tab = open_tab("/")
  tab.click("Shut on Monday, Old Wall Vineyard")
  expect scores(tab) == ["18", "18", "13"]
  tab.click("Shut on Tuesday, Old Wall Vineyard")
  expect result_at(tab, 0) == "No start time fits Old Wall Vineyard is shut that day"
}

test "a stop's hours decide which way a departure has to move" {
  tab = open_tab("/")
  enter(tab, "Opens (island time), Old Wall Vineyard", "11:00")
  expect result_at(tab, 0) == "Fits 20 min later Old Wall Vineyard isn't open yet"
  tab.click("Has opening hours, Old Wall Vineyard")
  tab.click("Has opening hours, Black Sand Cove")
  enter(tab, "Closes (island time), Black Sand Cove", "12:30")
  expect result_at(tab, 0) == "Fits 15 min earlier Black Sand Cove closes too soon"
}

test "hours that end as they begin are pointed out, and serve nobody" {
  tab = open_tab("/")
  enter(tab, "Closes (island time), Old Wall Vineyard", "10:00")
  expect tab.is_visible(hours_warning) and not tab.is_visible("next day")
  expect scores(tab) == ["0", "0", "0"]
}

test "a closing time that's earlier than the opening is said to be on the next day" {
  tab = open_tab("/")
  closes = each("00:00", "01:00", "04:00", "09:59")
  enter(tab, "Closes (island time), Old Wall Vineyard", closes)
  expect tab.texts(css("label:has(input[type=time])"))
    == ["Opens (island time)", "Closes (island time) next day"]
  expect not tab.is_visible(hours_warning)
  tab.click("Application")
  expect tab.texts(css(".itinerary li"))[1]
    .ends_with("from 10:00 island time to {closes} island time the next day. Shut on Mondays.")
}

test "hours that are left over from the night before don't count" {
  tab = open_tab("/")
  enter(tab, "Opens (island time), Old Wall Vineyard", "18:00")
  enter(tab, "Closes (island time), Old Wall Vineyard", "12:00")
  expect scores(tab) == ["0", "0", "0"]
  expect result_at(tab, 0) == "No start time fits Old Wall Vineyard isn't open yet"
}

test "a new stop takes the focus, and removing one shortens the tour" {
  tab = open_tab("/")
  tab.click("Add a stop")
  expect tab.is_focused("Name, Stop 4")
  tab.type("Name, Stop 4", "Lighthouse")
  tab.click("Remove Ember Crater")
  expect tab.is_visible("Remove Lighthouse")
  expect tab.texts(css(".total strong")) == ["3 h 50 min"]
  expect result_at(tab, 0) == "Fits 25 min later Old Wall Vineyard isn't open yet"
}

test "moving a stop changes when it's reached" {
  tab = open_tab("/")
  tab.focus(css(".stops li:nth-child(2) > button"))
  for key in ["space", "up", "space"] { tab.press(key) }
  expect result_at(tab, 0) == "Fits 25 min later Old Wall Vineyard isn't open yet"
}

test "removing a stop says to check the drive that started from it" {
  tab = open_tab("/")

  // The vineyard's 20 minutes were from the crater, which is 35 from the pier.
  tab.click("Remove Ember Crater")
  expect tab.value("Drive here, Old Wall Vineyard") == "20"
  expect tab.is_visible(drive_warning)
}

fn move_up(tab: BrowserTab, stop: Str) {
  tab.focus("Move {stop}")
  for key in ["space", "up", "space"] { tab.press(key) }
}

test "every edit after which a drive starts from somewhere else says so" {
  tab = open_tab("/")
  match each(0..6) {
    0 => tab.click("Remove Ember Crater")
    1 => tab.click("Remove Old Wall Vineyard")
    2 => tab.click("Remove Black Sand Cove")
    3 => tab.click("Add a stop")
    4 => move_up(tab, "Old Wall Vineyard")
    else => move_up(tab, "Black Sand Cove")
  }

  expect tab.is_visible(drive_warning)
}

test "stops that are listed in order, before the drive back is entered, need no warning" {
  tab = open_tab("/")
  enter(tab, "Drive back, to the pier", "0")
  tab.click("Add a stop")
  tab.click("Remove Stop 4")
  expect not tab.is_visible(drive_warning)
  tab.click("Remove Ember Crater")
  expect tab.is_visible(drive_warning)
}

test "a click that follows a typed number lands on what it was aimed at" {
  tab = open_tab("/")
  tab.click("Show all 5 shifts")
  tab.type("Drive back, to the pier", "0")
  tab.point_at("Lady Perpetua, Tue 4 May", 5.0, 5.0)
  tab.pointer_down()
  tab.pointer_up()
  expect tab.texts(css("dialog h2")) == ["Lady Perpetua, Tue 4 May"]
}

test "each stop's controls show what was saved" {
  form = each(example, awkward)
  tab = open_with(form)
  for stop in form.route.stops {
    expect ["Name", "Drive here", "Stay"].map(label => tab.value("{label}, {stop.name}"))
      == [stop.name, "{stop.drive}", "{stop.stay}"]
    expect tab.is_checked("Has opening hours, {stop.name}") == (stop.hours is not none)
    hours = stop.hours else continue
    for day in Weekday.all {
      expect tab.attribute("Shut on {day.label}, {stop.name}", "aria-pressed")
        == "{hours.closed_on.has(day)}"
    }
  }

  expect tab.value("Drive back, to the pier") == "{form.route.drive_back}"
}

test "hours are pointed out once they're a minute too short for the stay" {
  tab = open_tab("/")
  (opens, enough, too_soon) = each(("10:00", "11:00", "10:59"), ("23:30", "00:30", "00:29"))
  enter(tab, "Opens (island time), Old Wall Vineyard", opens)
  enter(tab, "Closes (island time), Old Wall Vineyard", enough)
  expect not tab.is_visible(hours_warning)
  enter(tab, "Closes (island time), Old Wall Vineyard", too_soon)
  expect tab.is_visible(hours_warning)
}

const drive_back = "Drive back, to the pier"

// The labels of the fields that have a mark beside them.
fn marked(tab: BrowserTab) -> List<Text> {
  labels = example.route.stops.map(stop => "Drive here, {stop.name}") + ["{drive_back}"]
  found = labels.filter(label => tab.count(css("label:has([aria-label='{label}']) + .check")) > 0)
  expect tab.count(css(".check")) == found.size
  found
}

// The heading beside the application, and its offers and seats.
fn hand_in(tab: BrowserTab) -> List<Text> {
  tab.click("Application")
  found = tab.texts(css(".hand-in h2")) + tab.texts(css(".stats dd"))[1..3]
  for button in ["Print or save as PDF", "Download the offers as CSV"] {
    expect tab.is_disabled(button) == (found[0] == "Still to do")
  }

  tab.click("Plan the tour")
  found
}

fn dates_of_departure_c(tab: BrowserTab) -> List<Text> {
  tab.click("Application")
  dates = tab.texts(css(".departure:last-of-type .offered .date"))
  tab.click("Plan the tour")
  dates
}

fn open_without_the_cove() -> BrowserTab {
  tab = open_tab("/")
  tab.click("Remove Black Sand Cove")
  tab
}

test "a mark outlasts a reload and a refused number, and goes with a new one" {
  tab = open_without_the_cove()
  tab.reload()
  expect marked(tab) == [drive_back] and hand_in(tab) == ["Still to do", "54", "1,320"]
  tab.type(drive_back, "500")
  tab.focus("Save a copy")
  expect tab.value(drive_back) == "20" and marked(tab) == [drive_back] and tab.is_disabled("Undo")

  before = dates_of_departure_c(tab)
  enter(tab, drive_back, "45")
  expect marked(tab).is_empty() and hand_in(tab) == ["Ready to hand in", "52", "1,288"]
  after = dates_of_departure_c(tab)
  expect before.filter(date => not after.has(date)) == ["Sat 3 Jul", "Thu 15 Jul"]
}

test "a drive that's still right loses its mark, and marks follow Undo and Redo" {
  tab = open_without_the_cove()
  tab.click("Still right, to the pier")
  expect marked(tab).is_empty() and hand_in(tab) == ["Ready to hand in", "54", "1,320"]
  tab.click("Undo")
  expect marked(tab) == [drive_back]
  tab.click("Undo")
  expect marked(tab).is_empty() and hand_in(tab) == ["Ready to hand in", "46", "1,136"]
  tab.click("Redo")
  expect marked(tab) == [drive_back]
  tab.click("Redo")
  expect marked(tab).is_empty()
}

test "moving a stop marks just the drives that start elsewhere, and a copy keeps the marks" {
  tab = open_tab("/")
  tab.focus("Move Black Sand Cove")
  for key in ["space", "up", "up", "space"] { tab.press(key) }
  expect marked(tab) == ["Drive here, Ember Crater", "Drive here, Black Sand Cove", drive_back]
  tab.click("Still right, Black Sand Cove")
  tab.click("Save a copy")
  other = open_tab("/", browser: "laptop")
  open_file(other, tab.downloads()[0].text())
  expect marked(other) == ["Drive here, Ember Crater", drive_back]
}

test "a drive of 0 minutes is marked like any other when it starts elsewhere" {
  tab = open_tab("/")
  cove = "Drive here, Black Sand Cove"
  enter(tab, cove, "0")
  tab.click("Remove Old Wall Vineyard")
  expect tab.value(cove) == "0" and marked(tab) == [cove] and tab.is_visible(drive_warning)
  expect hand_in(tab)[0] == "Still to do"
  tab.click("Still right, Black Sand Cove")
  expect hand_in(tab)[..2] == ["Ready to hand in", "57"]
  expect tab.texts(css(".total strong")) == ["2 h 5 min"]
}

test "on a blank form, a first stop and then a second mark nothing" {
  tab = open_with(application.blank())
  for _ in 0..2 {
    wait(1s)
    tab.click("Add a stop")
  }

  expect tab.count(css(".stops .entry")) == 2
  expect tab.count(css(".check")) == 0 and not tab.is_visible(drive_warning)
}

// Each of these drives takes 20 minutes.
const removals: List<(Text, Text)> = [
  ("Remove Black Sand Cove", drive_back),
  ("Remove Ember Crater", "Drive here, Old Wall Vineyard"),
]

test "only a different number that's accepted clears a mark, even if the page is left midway" {
  set_time_limit(120s)
  (removal, field) = each(removals)
  (text, is_cleared) = each(
    ("20", false),
    ("020", false),
    ("", false),
    ("2.5", false),
    ("481", false),
    ("200", true),
    ("0", true),
  )
  tab = open_tab("/")
  tab.click(removal)
  tab.type(field, text)
  if each(true, false) { tab.reload() } else { tab.press("enter") }
  expect marked(tab) == if is_cleared { [] } else { [field] }
}

test "a mark that a number has cleared comes back by Undo, and not by a later entry" {
  tab = open_without_the_cove()
  enter(tab, drive_back, "45")
  tab.click("Undo")
  expect tab.value(drive_back) == "20" and marked(tab) == [drive_back]
  enter(tab, drive_back, "45")
  enter(tab, drive_back, each("20", "500"))
  expect marked(tab).is_empty()
}

test "a stop's other fields leave its drive marked" {
  tab = open_tab("/")
  tab.click("Remove Ember Crater")
  enter(tab, "Stay, Old Wall Vineyard", "50")
  tab.click("Has opening hours, Old Wall Vineyard")
  tab.type("Name, Old Wall Vineyard", "Old Wall Vineyard ")
  enter(tab, drive_back, "21")
  expect marked(tab) == ["Drive here, Old Wall Vineyard"]
}

test "a tab doesn't clear a mark for a road that it hasn't shown" {
  is_answered = each(true, false)
  tab = if is_answered { open_without_the_cove() } else { open_tab("/") }
  var theirs = copy example
  for stop in [2, 1] { theirs.remove_stop(stop) }
  tab.store(:unsent, "application", json.encode(theirs), is_heard: false)
  if is_answered { tab.click("Still right, to the pier") } else { enter(tab, drive_back, "500") }
  expect tab.texts(css(".total strong")) == ["1 h 25 min"] and marked(tab) == [drive_back]
}

const vineyard_box = "Has opening hours, Old Wall Vineyard"

// When a stop opens and closes, and then the days that it's shut.
fn hours_of(tab: BrowserTab, stop: Str) -> List<Text> {
  ["Opens", "Closes"].map(label => tab.value("{label} (island time), {stop}"))
    + tab.texts(css("[aria-label='Days that {stop} is shut'] [aria-pressed=true]"))
}

test "a double click on the box leaves the hours as they were" {
  tab = open_tab("/")
  tab.double_click(vineyard_box)
  expect hours_of(tab, "Old Wall Vineyard") == ["10:00", "16:00", "Mo"]
  expect tab.has_text(css(".top-bar"), "This is an example.")
}

test "unticked hours don't count, come back after other edits, and go with their stop" {
  tab = open_tab("/")
  tab.click(vineyard_box)
  expect totals(tab)[0] == "49"
  tab.click("Tour")
  tab.type("Name of the tour", "Vines")
  tab.click("Stops")
  tab.click(vineyard_box)
  expect hours_of(tab, "Old Wall Vineyard") == ["10:00", "16:00", "Mo"] and totals(tab)[0] == "46"
  expect result_at(tab, 4) == "No start time fits Old Wall Vineyard is shut that day"

  for target in [vineyard_box, "Remove Old Wall Vineyard", "Remove Black Sand Cove", "Add a stop"] {
    wait(1s)
    tab.click(target)
  }

  tab.click("Has opening hours, Stop 2")
  expect hours_of(tab, "Stop 2") == ["09:00", "17:00"]
}

// What the operator last entered for a stop, whether or not its box is ticked now.
data Entered { hours: Hours, is_ticked: Bool }

const never_entered = Entered {
  hours: Hours { opens: island_time(9, 0), closes: island_time(17, 0) },
  is_ticked: false,
}

fn entered_in(form: Application) -> List<Entered> {
  form.route.stops.map(
    stop => stop.hours.map(hours => Entered { hours, is_ticked: true }) else never_entered
  )
}

// A new stop takes the id of one that was removed, and `awkward` has an id of the example's.
test "whatever happens to the stops, a ticked one has the hours that were last entered for it" {
  set_time_limit(120s)
  var rng = random.new(each(0..12))
  tab = open_without_departures()
  var stops = entered_in(example), earlier = List<List<Entered>>()
  for _ in 0..40 {
    wait(1s)
    (before, form) = (copy stops, saved(tab))
    at = rng.below(stops.size)
    row = ".stops li:nth-child({at + 1})"
    match rng.below(12) {
      0 | 1 if stops[at].is_ticked => {
        hour = 1 + rng.below(8)
        enter(tab, css("{row} [aria-label^=Opens]"), "0{hour}:00")
        stops[at].hours.opens = island_time(hour, 0)
      }
      2 if stops[at].is_ticked and stops[at].hours.closed_on.is_empty() => {
        tab.click(css("{row} [aria-label^='Shut on Friday']"))
        stops[at].hours.closed_on = [:friday]
      }
      3 | 4 if stops.size > 1 => {
        tab.click(css("{row} [aria-label^=Remove]"))
        _ = stops.remove(at)
      }
      5 | 6 if stops.size < 3 => {
        tab.click("Add a stop")
        stops.push(never_entered)
      }
      7 if earlier.pop() is some(undone) => {
        tab.click("Undo")
        stops = undone
        continue
      }
      8 => {
        other = application.filled_in(awkward.route, [], [], tour: "Caves")
          else panic("the ids don't fit")
        tab.click("Open")
        open_file(tab, json.encode(other))
        if form != other { tab.click("Replace") }
        stops = entered_in(other)
      }
      else => {
        tab.click(css("{row} [type=checkbox]"))
        stops[at].is_ticked = not stops[at].is_ticked
      }
    }

    tab.focus("Save a copy")
    if saved(tab) != form { earlier.push(before) }
    expect saved(tab).route.stops.map(stop => stop.hours)
      == stops.map(it => if it.is_ticked { some(it.hours) } else { none })
  }
}

test "a tab keeps the hours that another has entered or unticked, unheard" {
  (first, second) = (open_tab("/"), open_tab("/", browser: "laptop"))
  is_ticked = each(true, false)
  if not is_ticked { first.click(vineyard_box) }
  enter(second, "Opens (island time), Old Wall Vineyard", "11:00")
  if is_ticked { second.click(vineyard_box) }
  first.store(:unsent, "application", second.stored(:unsent, "application"), is_heard: false)
  first.click(vineyard_box)
  if is_ticked { first.click(vineyard_box) }
  expect hours_of(first, "Old Wall Vineyard") == ["11:00", "16:00", "Mo"]
}

test "unticked hours outlast a reload, and come back in a copy" {
  tab = open_tab("/")
  tab.click(vineyard_box)
  tab.reload()
  expect scores(tab) == ["18", "18", "13"]
  tab.click("Save a copy")
  other = open_tab("/", browser: "laptop")
  open_file(other, tab.downloads()[0].text())
  other.click(vineyard_box)
  expect hours_of(other, "Old Wall Vineyard") == ["10:00", "16:00", "Mo"]
  expect scores(other) == ["17", "17", "12"]
}
