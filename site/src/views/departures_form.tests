import test_tabs { css, open_tab }
import ../steps {
  call_off, choose, enter, give_own_start, irregular, keep_ships_clock, open_file, open_with,
  result_at, scores, totals,
}

with test_tabs

test "moving a departure shows its season, and what the others lose by it" {
  tab = open_tab("/")
  tab.click("Departures")
  expect tab.count(css(".overlap")) == 0
  enter(tab, "Leaves (island time), departure B", "09:15")
  expect scores(tab)[1..] == ["18", "2"]
  expect tab.texts(css(".departures [aria-selected=true] .letter")) == ["B"]
  expect tab.is_visible("Back at the pier 13:05 island time")
  expect tab.texts(css(".overlap")) == [
    "This overlaps departure B in the same vehicle. On dates when both keep their usual starts, it's offered only if B isn't.",
  ]
}

test "a vehicle is never offered for two departures at once" {
  tab = open_tab("/")
  tab.click("Departures")
  tab.click("Add a departure")
  expect result_at(tab, 0) == "Other departures in the way Vehicle is busy with departure A"
  tab.type("Vehicle, departure D", "Minibus")
  expect result_at(tab, 0).ends_with("Vehicle is busy with departure B")
  tab.click("Remove departure B")
  expect result_at(tab, 0) == "Offered Aboard by 13:30 island time"
}

test "a departure at the very end of the day is offered to nobody" {
  tab = open_tab("/")
  tab.click("Departures")
  enter(tab, "Leaves (island time), departure C", "23:59")
  expect scores(tab) == ["17", "17", "0"]
  expect tab.is_visible("Back at the pier (+1 day) 03:49 island time")
}

test "a time that's been cleared changes nothing" {
  tab = open_tab("/")
  tab.click("Departures")
  enter(tab, "Leaves (island time), departure A", "")
  tab.focus("Vehicle, departure A")
  expect tab.value("Leaves (island time), departure A") == "09:15"
}

test "removing the departure that's shown shows another" {
  tab = open_tab("/")
  tab.click("Departures")
  tab.click("Remove departure A")
  expect result_at(tab, 0) == "Offered Aboard by 12:45 island time"
}

test "a time can be typed a digit at a time" {
  tab = open_tab("/")
  tab.click("Departures")
  tab.focus("Leaves (island time), departure A")
  for digit in ["1", "0", "0", "7"] { tab.press(digit) }
  expect tab.texts(css(".departures .clock"))[0] == "10:07 island time"
}

test "each departure shows its own vehicle, and of two at one time the later letter is warned" {
  tab = open_tab("/")
  tab.click("Departures")
  expect ["A", "B", "C"].map(name => tab.value("Vehicle, departure {name}")) == ["0", "1", "1"]
  enter(tab, "Leaves (island time), departure C", "08:45")
  expect tab.texts(css(".entry:has(.overlap) .letter")) == ["C"]
}

test "undoing a typed time goes back to the time before, and not to a half-typed one" {
  tab = open_tab("/")
  tab.click("Departures")
  tab.focus("Leaves (island time), departure A")
  for digit in ["1", "0", "3", "7"] { tab.press(digit) }
  tab.click("Undo")
  expect tab.value("Leaves (island time), departure A") == "09:15"
}

test "each departure lists its exceptions by date, and points out a start that serves no ship" {
  tab = open_with(irregular)
  tab.click("Departures")
  lists = ["B", "C", "F", "H", "L"].map(
    name => tab.texts(css("[aria-label='Exceptions, departure {name}'] li"))
  )
  expect lists == [
    [
      "Thu 13 May 08:07 island time This start serves no ship.",
      "Fri 11 Jun 12:20 island time",
      "Wed 21 Jul Not running",
    ],
    [
      "Fri 28 May 10:30 island time",
      "Fri 11 Jun Not running",
      "Fri 9 Jul 23:50 island time This start serves no ship.",
    ],
    ["Sat 8 May Not running", "Sat 14 Aug 11:08 island time"],
    ["Wed 21 Jul 09:00 island time"],
    ["Wed 2 Jun 09:45 island time"],
  ]
}

test "an own start is pointed out while another departure has its vehicle" {
  tab = open_tab("/")
  tab.click("Departures")
  choose(tab, 2)
  give_own_start(tab, "Lady Perpetua, Tue 4 May", "12:49")
  expect result_at(tab, 0) == "Fits 1 min later Vehicle is busy with departure B"
  expect tab.texts(css(".exceptions li"))
    == ["Tue 4 May 12:49 island time This start serves no ship."]
  give_own_start(tab, "Lady Perpetua, Tue 4 May", "12:50")
  expect tab.texts(css(".exceptions li")) == ["Tue 4 May 12:50 island time"]
  expect tab.texts(css(".title .hint"))[1..]
    == ["Back at the pier 12:35 island time", "Usually back at the pier 17:05 island time"]
}

test "the form removes one exception, and Undo brings it back" {
  tab = open_tab("/")
  tab.click("Departures")
  for position in [0, 1] {
    choose(tab, position)
    call_off(tab, "Lady Perpetua, Tue 4 May")
    call_off(tab, "Halcyon Star, Sat 8 May")
  }

  tab.click("Remove the exception on Tue 4 May, departure B")
  expect scores(tab) == ["15", "16", "12"] and tab.count(css(".exceptions li")) == 3
  tab.click("Undo")
  expect scores(tab) == ["15", "15", "12"]
}

test "a departure that's put on the ship's clock keeps its digits, and is shown in ship time" {
  tab = open_tab("/")
  keep_ships_clock(tab, "A")
  expect tab.value("Leaves (ship time), departure A") == "09:15"
  expect tab.texts(css(".title .hint")) == [
    "Back at the pier 13:05 ship time",
    "Back at the pier 12:35 island time",
    "Back at the pier 17:05 island time",
  ]
  expect tab.texts(css(".departures .clock"))
    == ["09:15 ship time", "08:45 island time", "13:15 island time"]
  expect tab.texts(css(".explorer .handle")) == ["A · 09:15 ship time"]
  expect [0, 3, 6].map(visit => result_at(tab, visit)) == [
    "Offered Aboard by 13:15 island time",
    "Offered Aboard by 14:15 island time",
    "Offered Aboard by 14:30 island time",
  ]

  for (visit, times) in [
    ("Northern Lantern, Wed 19 May", "10:15 island time 09:15 ship time"),
    ("Kittiwake, Wed 2 Jun", "09:45 island time 09:15 ship time"),
  ] {
    tab.click(visit)
    expect tab.texts(css(".timetable tr", showing: "leaves the pier"))
      == ["The tour leaves the pier {times}"]
    tab.click("Close")
  }

  tab.click("Application")
  expect tab.texts(css(".departure h3"))[0]
    == "A Leaves at 09:15 ship time · Blue coach, 44 seats, 20 min turnaround"
  leaves = tab.texts(css(".departure:first-of-type .offered td:nth-child(3)"))
  expect leaves == List.filled(9, "09:15 ship time")
  expect tab.count(css(".own-start")) == 0
}

test "changing the clock keeps the departure's exceptions" {
  tab = open_tab("/")
  give_own_start(tab, "Kittiwake, Fri 9 Jul", "09:00")
  call_off(tab, "Lady Perpetua, Tue 4 May")
  keep_ships_clock(tab, "A")
  expect result_at(tab, 14) == "Offered Aboard by 13:40 island time"
  expect tab.texts(css(".title .hint"))[0] == "Usually back at the pier 13:05 ship time"
  for clock in ["Island's clock", "Ship's clock"] {
    tab.type("Clock, departure A", clock)
    expect tab.texts(css(".exceptions li"))
      == ["Tue 4 May Not running", "Fri 9 Jul 09:00 island time"]
  }
}

test "the clock is undone, redone, saved and copied, and a new departure has the island's" {
  tab = open_tab("/")
  keep_ships_clock(tab, "A")
  tab.click("Undo")
  expect tab.value("Leaves (island time), departure A") == "09:15" and tab.is_disabled("Undo")
  expect tab.value("Clock, departure A") == "island" and totals(tab) == ["46", "1,136"]
  tab.click("Redo")
  expect tab.value("Clock, departure A") == "ship"
  tab.reload()
  expect tab.texts(css(".departures .clock"))[0] == "09:15 ship time"

  tab.click("Save a copy")
  other = open_tab("/", browser: "laptop")
  open_file(other, tab.downloads()[0].text())
  other.click("Departures")
  other.click("Add a departure")
  expect ["A", "B", "C", "D"].map(name => other.value("Clock, departure {name}"))
    == ["ship", "island", "island", "island"]
}

test "a copy that was saved before there was a choice of clock is on the island's" {
  tab = open_tab("/")
  open_file(tab, """
    \{"operator":"Ana","contact":"555","tour":"Caves","exceptions":[],
    "route":\{"stops":[\{"id":3,"name":"Caves","drive":17,"stay":41}],"drive_back":22},
    "vehicles":[\{"id":0,"name":"Jeep","seats":7,"turnaround":5}],
    "departures":[\{"id":1,"start":\{"minutes":600},"vehicle":0}]}
    """)
  expect tab.texts(css(".departures .clock")) == ["10:00 island time"]
}

test "between two clocks, an overlap is counted visit by visit" {
  tab = open_tab("/")
  keep_ships_clock(tab, "C")

  // The minibus is free at 12:50 island time. Six ships are an hour ahead, and three are two.
  expect tab.texts(css(".overlap")) == [
    "At 9 of the 24 visits, this overlaps departure B in the same vehicle. If both keep their usual starts there, it's offered only if B isn't.",
  ]
  enter(tab, "Leaves (ship time), departure C", "14:49")
  expect tab.has_text(css(".overlap"), "At 3 of the 24 visits")
  enter(tab, "Leaves (ship time), departure C", "14:50")
  expect tab.count(css(".overlap")) == 0

  // Which of the two comes first now depends on the ship, so each is warned of the other.
  enter(tab, "Leaves (ship time), departure C", "09:00")
  expect tab.texts(css(".overlap")).map(text => text.cut_text(" in the same").0) == [
    "At 9 of the 24 visits, this overlaps departure C",
    "At 15 of the 24 visits, this overlaps departure B",
  ]
}

test "of two departures that come first, the warning names the earlier letter" {
  tab = open_tab("/")
  tab.click("Departures")
  for name in ["B", "C"] { tab.type("Vehicle, departure {name}", "Blue coach") }
  enter(tab, "Leaves (island time), departure C", "10:00")
  expect tab.texts(css(".overlap"))[1].starts_with("This overlaps departure A ")
}

test "of two departures that come first, the warning names the one that overlaps at most visits" {
  tab = open_tab("/")
  keep_ships_clock(tab, "A")
  tab.type("Vehicle, departure A", "Minibus")
  expect tab.texts(css(".overlap")).map(text => text.cut_text(" in the same").0) == [
    "At 15 of the 24 visits, this overlaps departure B",
    "At 9 of the 24 visits, this overlaps departure A",
    "At 15 of the 24 visits, this overlaps departure A",
  ]

  // C now overlaps A at 15 visits, and B at all 24.
  enter(tab, "Leaves (island time), departure C", "12:30")
  expect tab.texts(css(".overlap"))[2].starts_with("This overlaps departure B in the same vehicle.")
}
