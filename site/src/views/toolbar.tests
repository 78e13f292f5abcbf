import test_tabs { BrowserTab, css, open_tab }
import ../steps { enter, open_file, result_at, scores }

with test_tabs

fn start_blank(tab: BrowserTab) {
  tab.click("New")
  tab.click("Blank application")
}

test "an application can be made from nothing" {
  tab = open_tab("/")
  expect tab.has_text(css(".top-bar"), "This is an example.")
  start_blank(tab)
  expect not tab.has_text(css(".top-bar"), "This is an example.")
  expect tab.value("Name of the tour") == "" and scores(tab).is_empty()
  tab.click("Departures")
  expect tab.is_visible("Add a vehicle first.")
  for (part, button) in [
    ("Stops", "Add a stop"), ("Vehicles", "Add a vehicle"), ("Departures", "Add a departure"),
  ] {
    tab.click(part)
    tab.click(button)
  }

  // Only the two ships that arrive at noon are missed.
  expect scores(tab) == ["22"]
  expect result_at(tab, 0) == "Offered Aboard by 10:45 island time"
}

test "changes are undone and redone one at a time, by button or by key" {
  tab = open_tab("/")
  expect tab.is_disabled("Undo")
  enter(tab, "Stay, Ember Crater", "40")
  tab.click("Remove Black Sand Cove")
  tab.click("Undo")
  expect tab.texts(css(".total strong")) == ["4 h"]
  tab.press("ctrl+z")
  expect tab.value("Stay, Ember Crater") == "30" and tab.is_disabled("Undo")
  tab.click("Redo")
  expect tab.value("Stay, Ember Crater") == "40"
}

test "the typing in one field is one step" {
  tab = open_tab("/")
  tab.click("Tour")
  for text in ["A", "An", "Ana"] { tab.type("Operator", text) }
  tab.type("Phone or e-mail", "555")
  tab.click("Undo")
  expect tab.value("Operator") == "Ana"
  tab.click("Undo")
  expect tab.value("Operator") == "Duarte & Daughters"
}

test "two tabs keep each other's changes, and neither can undo the other's" {
  first = open_tab("/")
  second = open_tab("/")
  enter(first, "Stay, Ember Crater", "40")
  enter(second, "Stay, Black Sand Cove", "60")
  expect first.texts(css(".total strong")) == ["4 h 20 min"]
  expect first.is_disabled("Undo")
}

test "work is replaced only after asking" {
  tab = open_tab("/")
  enter(tab, "Stay, Ember Crater", "40")
  start_blank(tab)
  tab.click("Cancel")
  expect tab.value("Stay, Ember Crater") == "40"
  start_blank(tab)
  tab.click("Replace")
  expect scores(tab).is_empty()
}

test "a saved copy opens in another browser" {
  tab = open_tab("/")
  enter(tab, "Stay, Ember Crater", "41")
  tab.click("Save a copy")
  other = open_tab("/", browser: "laptop")
  open_file(other, tab.downloads()[0].text())
  expect other.value("Stay, Ember Crater") == "41"
}

test "a file that isn't an application changes nothing" {
  tab = open_tab("/")
  open_file(tab, each("", `{"name": "something else"}`))
  expect tab.is_visible("That file isn't a saved application, so nothing has changed.")
  expect scores(tab) == ["17", "17", "12"]
}

test "damaged storage is reported" {
  tab = open_tab("/")
  tab.store(:unsent, "application", "[1, 2")
  tab.reload()
  expect tab.has_text(css(".alert"), "couldn't be read")
}

test "a file in which two departures have one letter isn't opened" {
  tab = open_tab("/")
  tab.click("Save a copy")
  open_file(tab, tab.downloads()[0].text().replace(`"id":2,"start"`, `"id":1,"start"`))
  expect tab.is_visible("That file isn't a saved application, so nothing has changed.")
  expect tab.texts(css(".departures .letter")) == ["A", "B", "C"]
}

test "an entry that's typed key by key is one step, in every kind of field" {
  set_time_limit(120s)
  (part, field) = each(
    ("Tour", "Operator"),
    ("Stops", "Name, Ember Crater"),
    ("Stops", "Stay, Ember Crater"),
    ("Stops", "Opens (island time), Old Wall Vineyard"),
    ("Stops", "Closes (island time), Old Wall Vineyard"),
    ("Vehicles", "Name, Minibus"),
    ("Departures", "Leaves (island time), departure A"),
  )

  tab = open_tab("/")
  tab.click(part)
  before = tab.value(field)
  tab.press_in(field, "ctrl+a")
  for digit in ["0", "1", "3", "7"] { tab.press(digit) }
  tab.click(part)
  tab.click("Undo")
  expect tab.value(field) == before and tab.is_disabled("Undo")
}

test "two times that are entered one after the other are two steps" {
  tab = open_tab("/")
  tab.type("Opens (island time), Old Wall Vineyard", "09:00")
  tab.type("Closes (island time), Old Wall Vineyard", "17:00")
  tab.click("Undo")
  expect tab.value("Opens (island time), Old Wall Vineyard") == "09:00"
  expect tab.value("Closes (island time), Old Wall Vineyard") == "16:00"
}

test "a number that's refused leaves no step to undo, and keeps the one to redo" {
  tab = open_tab("/")
  enter(tab, "Stay, Ember Crater", "40")
  tab.click("Undo")
  enter(tab, "Stay, Ember Crater", "500")
  expect tab.value("Stay, Ember Crater") == "30" and tab.is_disabled("Undo")
  tab.click("Redo")
  expect tab.value("Stay, Ember Crater") == "40"
}

test "a file replaces work only after asking" {
  tab = open_tab("/")
  enter(tab, "Stay, Ember Crater", "40")
  open_file(tab, json.encode(example))
  expect tab.value("Stay, Ember Crater") == "40"
  tab.click("Replace")
  expect tab.value("Stay, Ember Crater") == "30"
}

test "a change is redone by key too" {
  tab = open_tab("/")
  tab.click("Remove Ember Crater")
  tab.click("Undo")
  tab.press("ctrl+shift+z")
  expect tab.texts(css(".total strong")) == ["2 h 45 min"]
}
