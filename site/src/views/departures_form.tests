import test_tabs { css, open_tab }
import ../steps { call_off, choose, enter, give_own_start, irregular, open_with, result_at, scores }

with test_tabs

test "moving a departure shows its season, and what the others lose by it" {
  tab = open_tab("/")
  tab.click("Departures")
  expect tab.count(css(".overlap")) == 0
  enter(tab, "Leaves (island time), departure B", "09:15")
  expect scores(tab)[1..] == ["18", "2"]
  expect tab.texts(css(".departures [aria-selected=true] .letter")) == ["B"]
  expect tab.is_visible("Back at the pier 13:05 island time")
  expect tab.texts(css(".overlap")) == [
    "This overlaps departure B in the same vehicle. On dates when both keep their usual starts, it's offered only if B isn't.",
  ]
}

test "a vehicle is never offered for two departures at once" {
  tab = open_tab("/")
  tab.click("Departures")
  tab.click("Add a departure")
  expect result_at(tab, 0) == "Other departures in the way Vehicle is busy with departure A"
  tab.type("Vehicle, departure D", "Minibus")
  expect result_at(tab, 0).ends_with("Vehicle is busy with departure B")
  tab.click("Remove departure B")
  expect result_at(tab, 0) == "Offered Aboard by 13:30 island time"
}

test "a departure at the very end of the day is offered to nobody" {
  tab = open_tab("/")
  tab.click("Departures")
  enter(tab, "Leaves (island time), departure C", "23:59")
  expect scores(tab) == ["17", "17", "0"]
  expect tab.is_visible("Back at the pier (+1 day) 03:49 island time")
}

test "a time that's been cleared changes nothing" {
  tab = open_tab("/")
  tab.click("Departures")
  enter(tab, "Leaves (island time), departure A", "")
  tab.focus("Vehicle, departure A")
  expect tab.value("Leaves (island time), departure A") == "09:15"
}

test "removing the departure that's shown shows another" {
  tab = open_tab("/")
  tab.click("Departures")
  tab.click("Remove departure A")
  expect result_at(tab, 0) == "Offered Aboard by 12:45 island time"
}

test "a time can be typed a digit at a time" {
  tab = open_tab("/")
  tab.click("Departures")
  tab.focus("Leaves (island time), departure A")
  for digit in ["1", "0", "0", "7"] { tab.press(digit) }
  expect tab.texts(css(".departures .clock"))[0] == "10:07 island time"
}

test "each departure shows its own vehicle, and of two at one time the later letter is warned" {
  tab = open_tab("/")
  tab.click("Departures")
  expect ["A", "B", "C"].map(name => tab.value("Vehicle, departure {name}")) == ["0", "1", "1"]
  enter(tab, "Leaves (island time), departure C", "08:45")
  expect tab.texts(css(".entry:has(.overlap) .letter")) == ["C"]
}

test "undoing a typed time goes back to the time before, and not to a half-typed one" {
  tab = open_tab("/")
  tab.click("Departures")
  tab.focus("Leaves (island time), departure A")
  for digit in ["1", "0", "3", "7"] { tab.press(digit) }
  tab.click("Undo")
  expect tab.value("Leaves (island time), departure A") == "09:15"
}

test "each departure lists its exceptions by date, and points out a start that serves no ship" {
  tab = open_with(irregular)
  tab.click("Departures")
  lists = ["B", "C", "F", "H", "L"].map(
    name => tab.texts(css("[aria-label='Exceptions, departure {name}'] li"))
  )
  expect lists == [
    [
      "Thu 13 May 08:07 island time This start serves no ship.",
      "Fri 11 Jun 12:20 island time",
      "Wed 21 Jul Not running",
    ],
    [
      "Fri 28 May 10:30 island time",
      "Fri 11 Jun Not running",
      "Fri 9 Jul 23:50 island time This start serves no ship.",
    ],
    ["Sat 8 May Not running", "Sat 14 Aug 11:08 island time"],
    ["Wed 21 Jul 09:00 island time"],
    ["Wed 2 Jun 09:45 island time"],
  ]
}

test "an own start is pointed out while another departure has its vehicle" {
  tab = open_tab("/")
  tab.click("Departures")
  choose(tab, 2)
  give_own_start(tab, "Lady Perpetua, Tue 4 May", "12:49")
  expect result_at(tab, 0) == "Fits 1 min later Vehicle is busy with departure B"
  expect tab.texts(css(".exceptions li"))
    == ["Tue 4 May 12:49 island time This start serves no ship."]
  give_own_start(tab, "Lady Perpetua, Tue 4 May", "12:50")
  expect tab.texts(css(".exceptions li")) == ["Tue 4 May 12:50 island time"]
  expect tab.texts(css(".title .hint"))[1..]
    == ["Back at the pier 12:35 island time", "Usually back at the pier 17:05 island time"]
}

test "the form removes one exception, and Undo brings it back" {
  tab = open_tab("/")
  tab.click("Departures")
  for position in [0, 1] {
    choose(tab, position)
    call_off(tab, "Lady Perpetua, Tue 4 May")
    call_off(tab, "Halcyon Star, Sat 8 May")
  }

  tab.click("Remove the exception on Tue 4 May, departure B")
  expect scores(tab) == ["15", "16", "12"] and tab.count(css(".exceptions li")) == 3
  tab.click("Undo")
  expect scores(tab) == ["15", "15", "12"]
}
