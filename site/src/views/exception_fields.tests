import test_tabs { BrowserTab, css, open_tab }
import ../steps {
  call_off, choose, give_own_start, keep_ships_clock, open_file, result_at, scores, totals,
}

with test_tabs

const field = "Leaves on this date (island time), departure A"

fn marks(tab: BrowserTab) -> List<Text> {
  tab.texts(css(".findings tr:has(.own-start) td:nth-child(-n+2)"))
}

fn chosen(tab: BrowserTab) -> List<Text> { tab.texts(css(".exception label:has(:checked)")) }

test "an own start is set, changed and removed in the timetable, which follows it" {
  tab = open_tab("/")
  tab.click("Lady Perpetua, Tue 29 Jun")
  expect chosen(tab) == ["Usual start, 09:15 island time"] and tab.value(field) == "09:15"

  tab.type(field, "08:45")
  expect chosen(tab) == ["Own start"]
  expect tab.texts(css(".ruling strong")) == ["Departure A is offered."]
  expect tab.texts(css(".timetable tr", showing: "leaves the pier"))
    == ["The tour leaves the pier 08:45 island time 08:45 ship time"]

  tab.type(field, "08:46")
  expect tab.has_text(css(".ruling"), "Misses the safety margin by 1\u{a0}min")

  tab.click("Usual start, 09:15 island time")
  expect tab.value(field) == "09:15"
  tab.click("Close")
  expect tab.has_text(css(".top-bar"), "This is an example.")
}

test "an own start is marked in the row of each ship that day, offered or not" {
  tab = open_tab("/")
  give_own_start(tab, "Marigold Queen, Fri 11 Jun", "10:00")
  expect marks(tab) == [
    "Fri 11 Jun",
    "Halcyon Star Clock 1 h ahead · quay Own start, 10:00 island time",
    "Fri 11 Jun",
    "Marigold Queen Same clock · shuttle Own start, 10:00 island time",
  ]
  expect result_at(tab, 8) == "Fits 45 min earlier Misses the safety margin by 45 min"
  expect result_at(tab, 9) == "Offered Aboard by 14:30 island time"
  expect totals(tab) == ["45", "1,136"]

  // 10:00 is a quarter of the way from 06:00 to 22:00.
  expect tab.attribute(css("tbody tr:nth-child(10) .tour"), "style")?.starts_with("left: 25%")
    == true

  give_own_start(tab, "Grand Meridian, Sat 14 Aug", "08:40")
  expect result_at(tab, 20) == "Offered Aboard by 13:20 island time"
  choose(tab, 1)
  expect result_at(tab, 20) == "Offered Aboard by 13:40 island time" and marks(tab).is_empty()
}

test "a departure that isn't running has no tour and no shift, and can be put back" {
  tab = open_tab("/")
  choose(tab, 1)
  call_off(tab, "Halcyon Star, Sat 8 May")
  expect result_at(tab, 1) == "Not running this date" and scores(tab) == ["17", "16", "12"]
  expect tab.count(css("tbody tr:nth-child(2) .stretch")) == 2 and marks(tab).is_empty()

  tab.click("Halcyon Star, Sat 8 May")
  expect chosen(tab) == ["Not running"]
  expect tab.texts(css(".ruling")) == ["Departure B isn't offered. Not running this date."]
  expect tab.count(css(".timetable, dialog input[type=time]")) == 0
  tab.click("Usual start, 08:45 island time")
  expect scores(tab) == ["17", "17", "12"]
}

test "the filter shows the dates that a departure isn't running" {
  tab = open_tab("/")
  call_off(tab, "Halcyon Star, Fri 11 Jun")
  tab.click("Filter by Result")
  tab.click(css("label", showing: "Not running"))
  expect tab.texts(css(".ship-name")) == ["Halcyon Star", "Marigold Queen"]
}

test "a start that's typed key by key is one step to undo and redo, and outlasts a reload" {
  tab = open_tab("/")
  tab.click("Lady Perpetua, Tue 29 Jun")
  tab.focus(field)
  for key in ["0", "8", "4", "5"] { tab.press(key) }
  if each(true, false) { tab.click("Close") } else { tab.press("escape") }
  expect scores(tab)[0] == "18"
  tab.click("Undo")
  expect scores(tab)[0] == "17" and marks(tab).is_empty() and tab.is_disabled("Undo")
  tab.click("Redo")
  tab.reload()
  expect tab.texts(css(".own-start")) == ["Own start, 08:45 island time"]
}

test "a file with an exception on a date with no ship, or two on one date, isn't opened" {
  tab = open_tab("/")
  call_off(tab, "Lady Perpetua, Tue 4 May")
  call_off(tab, "Halcyon Star, Sat 8 May")
  tab.click("Save a copy")
  other = open_tab("/", browser: "laptop")
  (date, score) = each(("05-08", "15"), ("05-09", "17"), ("05-04", "17"))
  open_file(other, tab.downloads()[0].text().replace("05-08", date))
  expect scores(other)[0] == score
  expect other.is_visible("That file isn't a saved application, so nothing has changed.")
    == (score == "17")
}

test "on the ship's clock, an own start begins at that visit's start, in island time" {
  tab = open_tab("/")
  keep_ships_clock(tab, "A")
  expect result_at(tab, 18) == "Offered Aboard by 14:15 island time"
  tab.click("Northern Lantern, Tue 27 Jul")
  expect chosen(tab) == ["Usual start, 09:15 ship time"] and tab.value(field) == "10:15"
  if each(true, false) { tab.click("Not running") }
  tab.click("Own start")
  tab.click("Close")
  expect tab.texts(css(".own-start")) == ["Own start, 10:15 island time"]
  expect result_at(tab, 18) == "Offered Aboard by 14:15 island time"
}

test "of a day's two ships, it's the one whose timetable is open that an own start begins from" {
  tab = open_tab("/")
  keep_ships_clock(tab, "A")
  (ship, start) = each(("Halcyon Star", "08:15"), ("Marigold Queen", "09:15"))
  tab.click("{ship}, Fri 11 Jun")
  tab.click("Own start")
  expect tab.texts(css(".own-start")) == List.filled(2, "Own start, {start} island time")
}

test "a start that falls on another day says so, and an own start begins at the nearest minute" {
  (usual, visit, shown, note, own) = each(
    ("00:30", "Sapphire Tern, Fri 28 May", "22:30", "the day before", "00:00"),
    ("23:00", "Northern Lantern, Wed 19 May", "00:00", "next day", "23:59"),
  )

  tab = open_tab("/")
  keep_ships_clock(tab, "A", start: usual)
  tab.click(visit)
  expect tab.value(field) == shown and tab.texts(css(".exception .note")) == [note]
  tab.click("Own start")
  expect tab.value(field) == own and tab.count(css(".exception .note")) == 0
}
