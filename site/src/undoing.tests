// Undo and Redo by key, wherever the focus is. The browser's own are in test/browser_undo.py.
import test_tabs { BrowserTab, css, open_tab }
import ./steps { scores }

with test_tabs

const cove_drive = "Drive here, Black Sand Cove"
const drive_back = "Drive back, to the pier"

// This leaves the focus where it is.
fn offers(tab: BrowserTab) -> Int {
  scores(tab).sum(score => score.to_int() else panic("a score isn't a number"))
}

test "a typed drive is undone and redone whole, whether or not its field has been left" {
  tab = open_tab("/")
  tab.type(cove_drive, "30")
  if each(true, false) { tab.press("tab") }
  modifier = each("ctrl", "meta")
  tab.press("{modifier}+z")
  expect (tab.value(cove_drive), offers(tab)) == ("25", 46)
  tab.press("{modifier}+shift+z")
  expect (tab.value(cove_drive), offers(tab)) == ("30", 39)
}

test "a typed name is undone whole" {
  tab = open_tab("/")
  tab.type("Name, Ember Crater", "Ash Hill")
  for key in ["tab", "tab", "ctrl+z"] { tab.press(key) }
  expect tab.value(css("#stop-0")) == "Ember Crater"
}

test "a new stop is undone before the drive that was typed ahead of it" {
  tab = open_tab("/")
  tab.type(drive_back, "50")
  tab.click("Add a stop")
  tab.press("ctrl+z")
  expect tab.count(css(".stops .entry")) == 3 and tab.count(css(".check")) == 0
  expect (tab.value(drive_back), offers(tab)) == ("50", 33)
  tab.press("ctrl+z")
  expect tab.value(drive_back) == "20"
}

test "a new vehicle is undone before the seats that were typed ahead of it" {
  tab = open_tab("/")
  tab.click("Vehicles")
  tab.type("Passenger seats, Blue coach", "50")
  tab.click("Add a vehicle")
  tab.press("ctrl+z")
  expect tab.count(css(".entry")) == 2 and tab.value("Passenger seats, Blue coach") == "50"
}

test "a time is undone from its own field, and the drive that was typed before it stays" {
  tab = open_tab("/")
  opens = "Opens (island time), Old Wall Vineyard"
  tab.type(cove_drive, "30")
  tab.type(opens, "11:00")
  tab.press_in(opens, "ctrl+z")
  expect (tab.value(opens), tab.value(cove_drive)) == ("10:00", "30")
}
