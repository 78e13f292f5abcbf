// The marks that the stops' form puts on a drive that has come to start from somewhere else.
import json
import test_tabs { BrowserTab, css, open_tab, wait }
import ../rules/application
import ../rules/example { example }
import ../steps { enter, open_file, open_with }

with test_tabs

const drive_warning = "Each drive kept its time, so check that they still hold."
const drive_back = "Drive back, to the pier"

// Each of these drives takes 20 minutes.
const removals: List<(Text, Text)> = [
  ("Remove Black Sand Cove", drive_back),
  ("Remove Ember Crater", "Drive here, Old Wall Vineyard"),
]

fn move_up(tab: BrowserTab, stop: Str) {
  tab.focus("Move {stop}")
  for key in ["space", "up", "space"] { tab.press(key) }
}

// The labels of the fields that have a mark beside them.
fn marked(tab: BrowserTab) -> List<Text> {
  labels = example.route.stops.map(stop => "Drive here, {stop.name}") + ["{drive_back}"]
  found = labels.filter(label => tab.count(css("label:has([aria-label='{label}']) + .check")) > 0)
  expect tab.count(css(".check")) == found.size
  found
}

// The heading beside the application, and its offers and seats.
fn hand_in(tab: BrowserTab) -> List<Text> {
  tab.click("Application")
  found = tab.texts(css(".hand-in h2")) + tab.texts(css(".stats dd"))[1..3]
  for button in ["Print or save as PDF", "Download the offers as CSV"] {
    expect tab.is_disabled(button) == (found[0] == "Still to do")
  }

  tab.click("Plan the tour")
  found
}

fn dates_of_departure_c(tab: BrowserTab) -> List<Text> {
  tab.click("Application")
  dates = tab.texts(css(".departure:last-of-type .offered .date"))
  tab.click("Plan the tour")
  dates
}

fn open_without_the_cove() -> BrowserTab {
  tab = open_tab("/")
  tab.click("Remove Black Sand Cove")
  tab
}

test "removing a stop says to check the drive that started from it" {
  tab = open_tab("/")

  // The vineyard's 20 minutes were from the crater, which is 35 from the pier.
  tab.click("Remove Ember Crater")
  expect tab.value("Drive here, Old Wall Vineyard") == "20"
  expect tab.is_visible(drive_warning)
}

test "every edit after which a drive starts from somewhere else says so" {
  tab = open_tab("/")
  match each(0..6) {
    0 => tab.click("Remove Ember Crater")
    1 => tab.click("Remove Old Wall Vineyard")
    2 => tab.click("Remove Black Sand Cove")
    3 => tab.click("Add a stop")
    4 => move_up(tab, "Old Wall Vineyard")
    else => move_up(tab, "Black Sand Cove")
  }

  expect tab.is_visible(drive_warning)
}

test "stops that are listed in order, before the drive back is entered, need no warning" {
  tab = open_tab("/")
  enter(tab, "Drive back, to the pier", "0")
  tab.click("Add a stop")
  tab.click("Remove Stop 4")
  expect not tab.is_visible(drive_warning)
  tab.click("Remove Ember Crater")
  expect tab.is_visible(drive_warning)
}

test "a mark outlasts a reload and a refused number, and goes with a new one" {
  tab = open_without_the_cove()
  tab.reload()
  expect marked(tab) == [drive_back] and hand_in(tab) == ["Still to do", "54", "1,320"]
  tab.type(drive_back, "500")
  tab.focus("Save a copy")
  expect tab.value(drive_back) == "20" and marked(tab) == [drive_back] and tab.is_disabled("Undo")

  before = dates_of_departure_c(tab)
  enter(tab, drive_back, "45")
  expect marked(tab).is_empty() and hand_in(tab) == ["Ready to hand in", "52", "1,288"]
  after = dates_of_departure_c(tab)
  expect before.filter(date => not after.has(date)) == ["Sat 3 Jul", "Thu 15 Jul"]
}

test "a drive that's still right loses its mark, and marks follow Undo and Redo" {
  tab = open_without_the_cove()
  tab.click("Still right, to the pier")
  expect marked(tab).is_empty() and hand_in(tab) == ["Ready to hand in", "54", "1,320"]
  tab.click("Undo")
  expect marked(tab) == [drive_back]
  tab.click("Undo")
  expect marked(tab).is_empty() and hand_in(tab) == ["Ready to hand in", "46", "1,136"]
  tab.click("Redo")
  expect marked(tab) == [drive_back]
  tab.click("Redo")
  expect marked(tab).is_empty()
}

test "moving a stop marks just the drives that start elsewhere, and a copy keeps the marks" {
  tab = open_tab("/")
  tab.focus("Move Black Sand Cove")
  for key in ["space", "up", "up", "space"] { tab.press(key) }
  expect marked(tab) == ["Drive here, Ember Crater", "Drive here, Black Sand Cove", drive_back]
  tab.click("Still right, Black Sand Cove")
  tab.click("Save a copy")
  other = open_tab("/", browser: "laptop")
  open_file(other, tab.downloads()[0].text())
  expect marked(other) == ["Drive here, Ember Crater", drive_back]
}

test "a drive of 0 minutes is marked like any other when it starts elsewhere" {
  tab = open_tab("/")
  cove = "Drive here, Black Sand Cove"
  enter(tab, cove, "0")
  tab.click("Remove Old Wall Vineyard")
  expect tab.value(cove) == "0" and marked(tab) == [cove] and tab.is_visible(drive_warning)
  expect hand_in(tab)[0] == "Still to do"
  tab.click("Still right, Black Sand Cove")
  expect hand_in(tab)[..2] == ["Ready to hand in", "57"]
  expect tab.texts(css(".total strong")) == ["2 h 5 min"]
}

test "on a blank form, a first stop and then a second mark nothing" {
  tab = open_with(application.blank())
  for _ in 0..2 {
    wait(1s)
    tab.click("Add a stop")
  }

  expect tab.count(css(".stops .entry")) == 2
  expect tab.count(css(".check")) == 0 and not tab.is_visible(drive_warning)
}

test "only a different number that's accepted clears a mark, even if the page is left midway" {
  set_time_limit(120s)
  (removal, field) = each(removals)
  (text, is_cleared) = each(
    ("20", false),
    ("020", false),
    ("", false),
    ("2.5", false),
    ("481", false),
    ("200", true),
    ("0", true),
  )
  tab = open_tab("/")
  tab.click(removal)
  tab.type(field, text)
  if each(true, false) { tab.reload() } else { tab.press("enter") }
  expect marked(tab) == if is_cleared { [] } else { [field] }
}

test "a mark that a number has cleared comes back by Undo, and not by a later entry" {
  tab = open_without_the_cove()
  enter(tab, drive_back, "45")
  tab.click("Undo")
  expect tab.value(drive_back) == "20" and marked(tab) == [drive_back]
  enter(tab, drive_back, "45")
  enter(tab, drive_back, each("20", "500"))
  expect marked(tab).is_empty()
}

test "a stop's other fields leave its drive marked" {
  tab = open_tab("/")
  tab.click("Remove Ember Crater")
  enter(tab, "Stay, Old Wall Vineyard", "50")
  tab.click("Has opening hours, Old Wall Vineyard")
  tab.type("Name, Old Wall Vineyard", "Old Wall Vineyard ")
  enter(tab, drive_back, "21")
  expect marked(tab) == ["Drive here, Old Wall Vineyard"]
}

test "a tab doesn't clear a mark for a road that it hasn't shown" {
  is_answered = each(true, false)
  tab = if is_answered { open_without_the_cove() } else { open_tab("/") }
  var theirs = copy example
  for stop in [2, 1] { theirs.remove_stop(stop) }
  tab.store(:unsent, "application", json.encode(theirs), is_heard: false)
  if is_answered { tab.click("Still right, to the pier") } else { enter(tab, drive_back, "500") }
  expect tab.texts(css(".total strong")) == ["1 h 25 min"] and marked(tab) == [drive_back]
}
