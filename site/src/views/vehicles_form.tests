import test_tabs { css, open_tab }
import ../steps { choose, enter, result_at, scores }

with test_tabs

test "a larger vehicle needs another boat, in each direction" {
  tab = open_tab("/")
  tab.click("Vehicles")

  // The Marigold Queen's boats have 30 seats. The second lands at 09:00, and the third at 09:15.
  enter(tab, "Passenger seats, Blue coach", "60")
  expect result_at(tab, 2) == "Offered Aboard by 13:45 island time"
  enter(tab, "Passenger seats, Blue coach", "61")
  expect result_at(tab, 2) == "Fits 10 min later Leaves 10 min too soon"
}

test "a vehicle can't have no seats" {
  tab = open_tab("/")
  tab.click("Vehicles")
  enter(tab, "Passenger seats, Minibus", "0")
  tab.focus("Turnaround, Minibus")
  expect tab.value("Passenger seats, Minibus") == "16"
}

test "a longer turnaround keeps the vehicle from its next departure" {
  tab = open_tab("/")
  tab.click("Vehicles")
  enter(tab, "Turnaround, Minibus", "40")
  expect scores(tab) == ["17", "17", "12"]
  enter(tab, "Turnaround, Minibus", "41")
  choose(tab, 2)
  expect result_at(tab, 6) == "Fits 1 min later Vehicle is busy with departure B"
}

test "removing a vehicle that's in use asks first, and takes its departures" {
  tab = open_tab("/")
  tab.click("Vehicles")
  tab.click("Remove Minibus")
  expect tab.is_visible("2 departures will go with it: B, C.")
  tab.press("escape")
  expect scores(tab).size == 3
  tab.click("Remove Minibus")
  tab.click("Remove")
  expect tab.texts(css(".departures .letter")) == ["A"]
}

test "each vehicle's fields show its own seats and turnaround" {
  tab = open_tab("/")
  tab.click("Vehicles")
  for (name, seats, turnaround) in [("Blue coach", "44", "20"), ("Minibus", "16", "15")] {
    expect tab.value("Passenger seats, {name}") == seats
    expect tab.value("Turnaround, {name}") == turnaround
  }
}
