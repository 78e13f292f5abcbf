import test_tabs { css, open_tab }
import ../rules/application
import ../rules/example { example }
import ../rules/route { Route, Stop }
import ../rules/samples { on_ships_clock }
import ../steps {
  call_off, choose, enter, give_own_start, keep_ships_clock, open_with, result_at, scores,
}

with test_tabs

test "each shift says what it would gain and lose" {
  tab = open_tab("/")
  expect tab.count(css(".shift")) == 3
  tab.click("Show all 5 shifts")
  expect tab.texts(css(".shift")) == [
    "10 min later 09:25 island time Gains 1 offer Loses 1 Move",
    "15 min earlier 09:00 island time Gains 1 offer Loses 3 Move",
    "30 min earlier 08:45 island time Gains 2 offers Loses 5 Move",
    "2 h 55 min later 12:10 island time Gains 2 offers Loses 3 Move",
    "3 h 35 min later 12:50 island time Gains 3 offers Loses 7 Move",
  ]
}

test "taking a shift does what it said, and can be undone" {
  tab = open_tab("/")
  choose(tab, 2)
  expect tab.texts(css(".shift"))[2]
    == "20 min earlier 12:55 island time Gains 3 offers Loses none Move"
  tab.click("Move 20 min earlier")
  expect scores(tab) == ["17", "17", "15"]
  expect tab.is_visible("Departure C now leaves at 12:55 island time.")
  expect tab.is_visible("Moving its usual start can't rescue any of the visits that it misses.")
  tab.click("Undo")
  expect scores(tab) == ["17", "17", "12"]
}

test "a double click takes only one shift" {
  tab = open_tab("/")
  choose(tab, 2)
  tab.double_click("Move 5 min earlier")
  expect scores(tab) == ["17", "17", "13"]
}

test "the shifts count with the exceptions in place, and leave out those from their dates" {
  tab = open_tab("/")

  // This still misses, by 10 minutes. The shift of 30 minutes was for this date alone.
  give_own_start(tab, "Lady Perpetua, Tue 29 Jun", "08:55")

  // Leaving at 09:25 would have lost this visit.
  give_own_start(tab, "Halcyon Star, Fri 11 Jun", "09:15")
  expect tab.texts(css(".shift strong")) == ["10 min later", "15 min earlier", "2 h 55 min later"]
  expect tab.texts(css(".shift"))[0]
    == "10 min later 09:25 island time Gains 1 offer Loses none Move"
  expect tab.is_visible("Show all 4 shifts")
}

test "on the ship's clock, the shifts are in ship time, and taking one keeps that clock" {
  tab = open_tab("/")
  keep_ships_clock(tab, "A")

  // On 11 June, Halcyon Star would then have the coach before Marigold Queen.
  expect tab.texts(css(".shift"))[1] == "20 min later 09:35 ship time Gains 6 offers Loses 1 Move"
  tab.click("Move 20 min later")
  expect scores(tab)[0] == "14" and tab.value("Leaves (ship time), departure A") == "09:35"
}

test "the list says so if the only shifts are those that have to be own starts" {
  // This short tour misses a late ship, an early one, and the second ship on 11 June.
  route = Route { stops: [Stop { id: 0, name: "Fort", drive: 10, stay: 25 }], drive_back: 10 }
  short = application.filled_in(route, example.vehicles, example.departures[..1])
    else panic("the ids don't fit together")
  tab = open_with(on_ships_clock(short, 'A', 11, 10))
  hint = "Its shifts work only as own starts. Choose a visit to take one."
  expect scores(tab) == ["21"] and not tab.is_visible(hint)
  give_own_start(tab, "Sapphire Tern, Wed 21 Jul", "13:00")
  call_off(tab, "Kittiwake, Sun 22 Aug")
  expect scores(tab) == ["22"] and tab.is_visible(hint)
}
