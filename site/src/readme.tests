import test_tabs { css, open_tab }
import ./steps { choose, enter, result_at, scores }

test "the example in README.md runs as it's shown there" with test_tabs {
  tab = open_tab("/")
  expect scores(tab) == ["17", "17", "12"]

  tab.click("Tour")
  tab.type("Operator", "Ana's Tours")
  tab.click("Stops")
  enter(tab, "Stay, Black Sand Cove", "30")
  expect tab.texts(css(".total strong")) == ["3 h 40 min"] and scores(tab) == ["17", "17", "13"]

  expect result_at(tab, 12) == "Fits 20 min earlier Misses the safety margin by 20 min"
  tab.click("Lady Perpetua, Tue 29 Jun")
  expect tab.texts(css(".timetable tr", showing: "aboard")) == [
    "Everyone is back aboard 13:05 island time 13:05 ship time",
    "All aboard 13:30 island time 13:30 ship time",
  ]

  expect tab.texts(css(".way"))
    == ["For this date gains 1 offer and loses none", "For the season gains 2 offers and loses 4"]
  tab.click("For this date")
  expect tab.texts(css(".own-start")) == ["Own start, 08:55 island time"]
  expect scores(tab) == ["18", "17", "13"]

  choose(tab, 2)
  expect tab.texts(css(".shift"))[2]
    == "20 min earlier 12:55 island time Gains 3 offers Loses none Move"
  tab.click("Move 20 min earlier")
  expect scores(tab) == ["18", "17", "16"]

  tab.click("Rescue dates")
  expect tab.is_visible("Set 4 own starts and gained 4 offers.")
  expect scores(tab) == ["20", "18", "17"]

  tab.click("Application")
  expect tab.is_visible("Ready to hand in")
  expect tab.texts(css(".stats dd"))[..3] == ["22 of 24", "55", "1,364"]
  tab.click("Download the offers as CSV")
  lines = tab.downloads()[0].text().trim().lines()
  expect lines.size == 1 + 55
  expect lines[1].starts_with("2027-05-04,Lady Perpetua,B,Minibus,16,no,08:45 island time,")
}
