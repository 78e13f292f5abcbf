import test_tabs { css, open_tab }
import ../rules/season_model { in_words }
import ../steps { date_in_words }

test "the port's list gives each time on both clocks" with test_tabs {
  tab = open_tab("/")
  tab.click("Ships' visits")
  expect tab.count(css("tbody tr")) == 24
  expect tab.texts(css("tbody tr:nth-child(6) td")) == [
    "Fri 28 May",
    "Sapphire Tern",
    "2 h ahead",
    "09:30 ship time 07:30 island time",
    "17:00 ship time 15:00 island time",
    "14:15 island time",
    "Boats with 20 seats every 15 min, 10 min across",
  ]
}

test "the deadlines sort by the island's clock" with test_tabs {
  tab = open_tab("/")
  tab.click("Ships' visits")
  tab.click("Back aboard by")
  dates = tab.texts(css("tbody td:first-child"))
  expect dates[..5] == ["Tue 29 Jun", "Sun 22 Aug", "Fri 11 Jun", "Fri 9 Jul", "Fri 28 May"]
}

test "first off and all aboard sort by the island's clock too" with test_tabs {
  tab = open_tab("/")
  tab.click("Ships' visits")
  (heading, column) = each(("First off", 4), ("All aboard", 5))
  tab.click(heading)
  times = tab.texts(css("tbody td:nth-child({column}) .clock:not(.ship)"))
  expect times.size == 24 and times == times.sorted()
}

test "each row has its own visit's date, ship, clock and way ashore" with test_tabs {
  tab = open_tab("/")
  tab.click("Ships' visits")
  for row, (date, visit) in port.season.flat_map(day => day.visits.map(it => (day.date, it))) {
    way = if visit.offset < 0 { "behind" } else { "ahead" }
    cells = tab.texts(css("tbody tr:nth-child({row + 1}) td"))
    expect cells[..2] == [date_in_words(date), visit.ship]
    expect cells[2]
      == if visit.offset == 0 { "same as island" } else { "{in_words(visit.offset.abs())} {way}" }
    expect (cells[6] == "Walk off at the quay") == (visit.landing is :berth)
  }
}

test "the page states the port's margin and the walk along the pier" with test_tabs {
  tab = open_tab("/")
  tab.click("Ships' visits")
  expect tab.has_text(css("hgroup"), "everyone is back aboard 45\u{a0}minutes early")
  expect tab.has_text(
    css("main"),
    "safety margin is 45\u{a0}minutes, and it allows 10\u{a0}minutes each way",
  )
}
