import test_tabs { BrowserTab, css, open_tab }
import ../steps { enter, open_file, result_at, scores }

with test_tabs

fn start_blank(tab: BrowserTab) {
  tab.click("New")
  tab.click("Blank application")
}

test "an application can be made from nothing" {
  tab = open_tab("/")
  expect tab.has_text(css(".top-bar"), "This is an example.")
  start_blank(tab)
  expect not tab.has_text(css(".top-bar"), "This is an example.")
  expect tab.value("Name of the tour") == "" and scores(tab).is_empty()
  tab.click("Departures")
  expect tab.is_visible("Add a vehicle first.")
  for (part, button) in [
    ("Stops", "Add a stop"), ("Vehicles", "Add a vehicle"), ("Departures", "Add a departure"),
  ] {
    tab.click(part)
    tab.click(button)
  }

  // Only the two ships that arrive at noon are missed.
  expect scores(tab) == ["22"]
  expect result_at(tab, 0) == "Offered Aboard by 10:45 island time"
}

test "work is replaced only after asking" {
  tab = open_tab("/")
  enter(tab, "Stay, Ember Crater", "40")
  start_blank(tab)
  tab.click("Cancel")
  expect tab.value("Stay, Ember Crater") == "40"
  start_blank(tab)
  tab.click("Replace")
  expect scores(tab).is_empty()
}

test "a saved copy opens in another browser" {
  tab = open_tab("/")
  enter(tab, "Stay, Ember Crater", "41")
  tab.click("Save a copy")
  other = open_tab("/", browser: "laptop")
  open_file(other, tab.downloads()[0].text())
  expect other.value("Stay, Ember Crater") == "41"
}

test "a file that isn't an application changes nothing" {
  tab = open_tab("/")
  open_file(tab, each("", `{"name": "something else"}`))
  expect tab.is_visible("That file isn't a saved application, so nothing has changed.")
  expect scores(tab) == ["17", "17", "12"]
}

test "damaged storage is reported" {
  tab = open_tab("/")
  tab.store(:unsent, "application", "[1, 2")
  tab.reload()
  expect tab.has_text(css(".alert"), "couldn't be read")
}

test "a file in which two departures have one letter isn't opened" {
  tab = open_tab("/")
  tab.click("Save a copy")
  open_file(tab, tab.downloads()[0].text().replace(`"id":2,"start"`, `"id":1,"start"`))
  expect tab.is_visible("That file isn't a saved application, so nothing has changed.")
  expect tab.texts(css(".departures .letter")) == ["A", "B", "C"]
}

test "a file replaces work only after asking" {
  tab = open_tab("/")
  enter(tab, "Stay, Ember Crater", "40")
  open_file(tab, json.encode(example))
  expect tab.value("Stay, Ember Crater") == "40"
  tab.click("Replace")
  expect tab.value("Stay, Ember Crater") == "30"
}
