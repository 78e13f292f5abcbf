import test_tabs { css, open_tab }
import ../steps { enter, result_at, scores }

with test_tabs

test "moving a departure shows its season, and what the others lose by it" {
  tab = open_tab("/")
  tab.click("Departures")
  expect tab.count(css(".overlap")) == 0
  enter(tab, "Leaves (island time), departure B", "09:15")
  expect scores(tab)[1..] == ["18", "2"]
  expect tab.texts(css(".departures [aria-selected=true] .letter")) == ["B"]
  expect tab.is_visible("Back at the pier 13:05 island time")
  expect tab.texts(css(".overlap"))
    == ["This overlaps departure B in the same vehicle, so it's offered only on days when B isn't."]
}

test "a vehicle is never offered for two departures at once" {
  tab = open_tab("/")
  tab.click("Departures")
  tab.click("Add a departure")
  expect result_at(tab, 0) == "Other departures in the way Vehicle is busy with departure A"
  tab.type("Vehicle, departure D", "Minibus")
  expect result_at(tab, 0).ends_with("Vehicle is busy with departure B")
  tab.click("Remove departure B")
  expect result_at(tab, 0) == "Offered Aboard by 13:30 island time"
}

test "a departure at the very end of the day is offered to nobody" {
  tab = open_tab("/")
  tab.click("Departures")
  enter(tab, "Leaves (island time), departure C", "23:59")
  expect scores(tab) == ["17", "17", "0"]
  expect tab.is_visible("Back at the pier (+1 day) 03:49 island time")
}

test "a time that's been cleared changes nothing" {
  tab = open_tab("/")
  tab.click("Departures")
  enter(tab, "Leaves (island time), departure A", "")
  tab.focus("Vehicle, departure A")
  expect tab.value("Leaves (island time), departure A") == "09:15"
}

test "removing the departure that's shown shows another" {
  tab = open_tab("/")
  tab.click("Departures")
  tab.click("Remove departure A")
  expect result_at(tab, 0) == "Offered Aboard by 12:45 island time"
}

test "a time can be typed a digit at a time" {
  tab = open_tab("/")
  tab.click("Departures")
  tab.focus("Leaves (island time), departure A")
  for digit in ["1", "0", "0", "7"] { tab.press(digit) }
  expect tab.texts(css(".departures .clock"))[0] == "10:07 island time"
}

test "each departure shows its own vehicle, and of two at one time the later letter is warned" {
  tab = open_tab("/")
  tab.click("Departures")
  expect ["A", "B", "C"].map(name => tab.value("Vehicle, departure {name}")) == ["0", "1", "1"]
  enter(tab, "Leaves (island time), departure C", "08:45")
  expect tab.texts(css(".entry:has(.overlap) .letter")) == ["C"]
}

test "undoing a typed time goes back to the time before, and not to a half-typed one" {
  tab = open_tab("/")
  tab.click("Departures")
  tab.focus("Leaves (island time), departure A")
  for digit in ["1", "0", "3", "7"] { tab.press(digit) }
  tab.click("Undo")
  expect tab.value("Leaves (island time), departure A") == "09:15"
}
