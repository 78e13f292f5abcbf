import test_tabs { BrowserTab, css, open_tab }
import ../steps { enter, keep_ships_clock, open_file, result_at, saved, scores, totals }

with test_tabs

const field = css(".rescue input")

test "dates are rescued in one go, and one Undo takes it all back" {
  tab = open_tab("/")
  expect tab.value(field) == "30"
  tab.click("Rescue dates")
  expect tab.is_visible("Set 8 own starts and gained 8 offers.") and totals(tab) == ["54", "1,348"]
  tab.click("Rescue dates")
  expect tab.is_visible("There's nothing to rescue within 30\u{a0}min.")
  tab.click("Undo")
  expect totals(tab) == ["46", "1,136"] and tab.is_disabled("Undo")
  tab.click("Redo")
  expect totals(tab) == ["54", "1,348"]
}

test "the limit is the one that's entered, even after a look at another screen" {
  (minutes, offers, notice) = each(
    ("29", "53", "Set 7 own starts and gained 7 offers."),
    ("5", "47", "Set 1 own start and gained 1 offer."),
    ("4", "46", "There's nothing to rescue within 4\u{a0}min."),
  )

  tab = open_tab("/")
  tab.type(field, minutes)
  expect totals(tab)[0] == "46"
  tab.click("Rescue dates")
  expect tab.is_visible(notice) and totals(tab)[0] == offers
}

test "nothing is rescued unless the limit is a whole number from 1 to 480" {
  tab = open_tab("/")
  minutes = each("", "0", "-30", "481", "30.5", "480")
  tab.type(field, minutes)
  tab.click("Rescue dates")
  expect tab.is_disabled("Undo") == (minutes != "480")
}

test "rescued dates travel with a copy, and go with their departure" {
  first = open_tab("/")
  first.click("Rescue dates")
  first.click("Save a copy")
  tab = open_tab("/", browser: "laptop")
  open_file(tab, first.downloads()[0].text())
  tab.click("Departures")
  expect tab.count(css(".exceptions li")) == 8 and totals(tab)[0] == "54"

  of_c = css("[aria-label='Exceptions, departure C'] li")
  tab.click("Remove departure C")
  expect totals(tab)[0] == "39"
  tab.click("Add a departure")
  expect tab.texts(css(".departures .letter")) == ["A", "B", "C"] and tab.count(of_c) == 0
  for _ in 0..2 { tab.click("Undo") }
  expect tab.texts(of_c) == [
    "Thu 13 May 13:00 island time",
    "Sun 6 Jun 13:10 island time",
    "Wed 23 Jun 12:55 island time",
  ]
}

test "two tabs keep each other's exceptions, and a rescue doesn't alter them" {
  (first, second) = (open_tab("/"), open_tab("/"))
  first.click("Lady Perpetua, Tue 29 Jun")
  second.click("Lady Perpetua, Tue 4 May")
  first.click("Not running")
  second.click("Not running")
  second.click("Close")
  second.click("Rescue dates")
  expect first.texts(css(".exception label:has(:checked)")) == ["Not running"]
  expect scores(first) == ["18", "19", "15"]
}

test "on the ship's clock, a date is rescued from the start that its visit would have" {
  tab = open_tab("/")
  keep_ships_clock(tab, "A", start: "10:45")
  expect result_at(tab, 10).starts_with("Fits 25 min later")
  expect result_at(tab, 11).starts_with("Fits 5 min later")
  tab.click("Rescue dates")
  of_a = tab.texts(css("[aria-label='Exceptions, departure A'] li"))
  expect of_a.has("Thu 17 Jun 12:10 island time") and of_a.has("Wed 23 Jun 08:50 island time")
  expect tab.value("Leaves (ship time), departure A") == "10:45"
}

// The lines of departure A's exceptions for 11 June, when Halcyon Star's clock is an hour ahead of
// Marigold Queen's.
fn on_11_june(tab: BrowserTab) -> List<Text> {
  tab.texts(css("[aria-label='Exceptions, departure A'] li", showing: "11 Jun"))
}

test "a shift is passed over if it would move the other ship's offer by more than the limit" {
  set_time_limit(120s)
  tab = open_tab("/")
  keep_ships_clock(tab, "A", start: "10:30")
  (minutes, count) = each(("30", 7), ("74", 8), ("75", 9))
  tab.type(field, minutes)
  tab.click("Rescue dates")
  expect tab.count(css(".exceptions li")) == count
  expect on_11_june(tab) == if minutes == "75" { ["Fri 11 Jun 09:15 island time"] } else { [] }
  if minutes != "30" { return }

  expect tab.is_visible("Set 7 own starts and gained 7 offers.") and totals(tab)[0] == "51"
  expect result_at(tab, 8).starts_with("Fits 15 min earlier")
  expect result_at(tab, 9).starts_with("Offered")

  // It can still be taken by hand.
  tab.click("Halcyon Star, Fri 11 Jun")
  tab.click("For this date")
  expect on_11_june(tab) == ["Fri 11 Jun 09:15 island time"]
}

test "an own start with no shift isn't taken if it would move the other ship's offer" {
  tab = open_tab("/")
  enter(tab, "Stay, Ember Crater", "20")
  enter(tab, "Stay, Black Sand Cove", "0")
  keep_ships_clock(tab, "A", start: "10:00")
  before = saved(tab)
  tab.type(field, "1")
  tab.click("Rescue dates")
  expect saved(tab) == before and result_at(tab, 8).starts_with("Offered")
}

test "the limit isn't part of the application, so it's neither undone nor saved" {
  tab = open_tab("/")
  tab.type(field, "10")
  expect tab.is_disabled("Undo")
  tab.click("Rescue dates")
  expect tab.is_visible("Set 3 own starts and gained 3 offers.")
  tab.click("Undo")
  expect totals(tab)[0] == "46" and tab.value(field) == "10"
  tab.reload()
  expect tab.value(field) == "30"
}
