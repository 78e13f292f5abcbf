import test_tabs { css, open_tab }
import ../steps { enter, give_own_start, result_at, scores }

with test_tabs

test "each shift says what it would gain and lose" {
  tab = open_tab("/")
  expect tab.count(css(".shift")) == 3
  tab.click("Show all 5 shifts")
  expect tab.texts(css(".shift")) == [
    "10 min later 09:25 island time Gains 1 offer Loses 1 Move",
    "15 min earlier 09:00 island time Gains 1 offer Loses 3 Move",
    "30 min earlier 08:45 island time Gains 2 offers Loses 5 Move",
    "2 h 55 min later 12:10 island time Gains 2 offers Loses 3 Move",
    "3 h 35 min later 12:50 island time Gains 3 offers Loses 7 Move",
  ]
}

test "taking a shift does what it said, and can be undone" {
  tab = open_tab("/")
  tab.click(css(".departures [role=tab]:nth-child(3)"))
  expect tab.texts(css(".shift"))[2]
    == "20 min earlier 12:55 island time Gains 3 offers Loses none Move"
  tab.click("Move 20 min earlier")
  expect scores(tab) == ["17", "17", "15"]
  expect tab.is_visible("Departure C now leaves at 12:55 island time.")
  expect tab.is_visible("Moving its usual start can't rescue any of the visits that it misses.")
  tab.click("Undo")
  expect scores(tab) == ["17", "17", "12"]
}

test "a double click takes only one shift" {
  tab = open_tab("/")
  tab.click(css(".departures [role=tab]:nth-child(3)"))
  tab.double_click("Move 5 min earlier")
  expect scores(tab) == ["17", "17", "13"]
}

test "the shifts count with the exceptions in place, and leave out those from their dates" {
  tab = open_tab("/")

  // This still misses, by 10 minutes. The shift of 30 minutes was for this date alone.
  give_own_start(tab, "Lady Perpetua, Tue 29 Jun", "08:55")

  // Leaving at 09:25 would have lost this visit.
  give_own_start(tab, "Halcyon Star, Fri 11 Jun", "09:15")
  expect tab.texts(css(".shift strong")) == ["10 min later", "15 min earlier", "2 h 55 min later"]
  expect tab.texts(css(".shift"))[0]
    == "10 min later 09:25 island time Gains 1 offer Loses none Move"
  expect tab.is_visible("Show all 4 shifts")
}
