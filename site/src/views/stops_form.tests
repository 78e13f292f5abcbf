import test_tabs { BrowserTab, css, open_tab, role }
import ../rules/example { example }
import ../steps { awkward, enter, open_with, result_at, scores }

with test_tabs

const drive_warning = "Each drive kept its time, so check that they still hold."

test "a longer stay or drive brings everyone back later, and is still there after a reload" {
  tab = open_tab("/")
  enter(tab, "Stay, Black Sand Cove", "70")
  enter(tab, "Drive here, Ember Crater", "37")
  enter(tab, "Drive back, to the pier", "25")
  tab.reload()
  expect tab.texts(css(".total strong")) == ["4 h 27 min"]
  expect result_at(tab, 0) == "Offered Aboard by 13:52 island time"
}

test "a number that's blank, negative, too large or not whole changes nothing" {
  tab = open_tab("/")
  enter(tab, "Stay, Ember Crater", each("", "-5", "481", "1.5"))
  tab.focus("Stay, Black Sand Cove")
  expect tab.value("Stay, Ember Crater") == "30"
  expect tab.is_visible("“Stay” takes a whole number from 0 to 480, so it's still 30.")
  expect tab.texts(css(".total strong")) == ["3 h 50 min"]
}

test "opening on Mondays wins that visit, and shutting on Tuesdays loses the first" {
  tab = open_tab("/")
  tab.click("Shut on Monday, Old Wall Vineyard")
  expect scores(tab) == ["18", "18", "13"]
  tab.click("Shut on Tuesday, Old Wall Vineyard")
  expect result_at(tab, 0) == "No start time fits Old Wall Vineyard is shut that day"
}

test "a stop's hours decide which way a departure has to move" {
  tab = open_tab("/")
  enter(tab, "Opens (island time), Old Wall Vineyard", "11:00")
  expect result_at(tab, 0) == "Fits 20 min later Old Wall Vineyard isn't open yet"
  tab.click("Has opening hours, Old Wall Vineyard")
  tab.click("Has opening hours, Black Sand Cove")
  enter(tab, "Closes (island time), Black Sand Cove", "12:30")
  expect result_at(tab, 0) == "Fits 15 min earlier Black Sand Cove closes too soon"
}

test "hours that end before they begin are pointed out, and serve nobody" {
  tab = open_tab("/")
  enter(tab, "Closes (island time), Old Wall Vineyard", "04:00")
  expect tab.is_visible("These hours leave no room for the stay, so no visit can be served.")
  expect scores(tab) == ["0", "0", "0"]
}

test "a new stop takes the focus, and removing one shortens the tour" {
  tab = open_tab("/")
  tab.click("Add a stop")
  expect tab.is_focused("Name, Stop 4")
  tab.type("Name, Stop 4", "Lighthouse")
  tab.click("Remove Ember Crater")
  expect tab.is_visible("Remove Lighthouse")
  expect tab.texts(css(".total strong")) == ["3 h 50 min"]
  expect result_at(tab, 0) == "Fits 25 min later Old Wall Vineyard isn't open yet"
}

test "moving a stop changes when it's reached" {
  tab = open_tab("/")
  tab.focus(css(".stops li:nth-child(2) > button"))
  for key in ["space", "up", "space"] { tab.press(key) }
  expect result_at(tab, 0) == "Fits 25 min later Old Wall Vineyard isn't open yet"
}

test "removing a stop says to check the drive that started from it" {
  tab = open_tab("/")

  // The vineyard's 20 minutes were from the crater, which is 35 from the pier.
  tab.click("Remove Ember Crater")
  expect tab.value("Drive here, Old Wall Vineyard") == "20"
  expect tab.is_visible(drive_warning)
}

fn move_up(tab: BrowserTab, stop: Str) {
  tab.focus("Move {stop}")
  for key in ["space", "up", "space"] { tab.press(key) }
}

test "every edit after which a drive starts from somewhere else says so" {
  tab = open_tab("/")
  match each(0..6) {
    0 => tab.click("Remove Ember Crater")
    1 => tab.click("Remove Old Wall Vineyard")
    2 => tab.click("Remove Black Sand Cove")
    3 => tab.click("Add a stop")
    4 => move_up(tab, "Old Wall Vineyard")
    else => move_up(tab, "Black Sand Cove")
  }

  expect tab.is_visible(drive_warning)
}

test "stops that are listed in order, before the drive back is entered, need no warning" {
  tab = open_tab("/")
  enter(tab, "Drive back, to the pier", "0")
  tab.click("Add a stop")
  tab.click("Remove Stop 4")
  expect not tab.is_visible(drive_warning)
  tab.click("Remove Ember Crater")
  expect tab.is_visible(drive_warning)
}

test "a click that follows a typed number lands on what it was aimed at" {
  tab = open_tab("/")
  tab.click("Show all 5 shifts")
  tab.type("Drive back, to the pier", "0")
  tab.point_at("Lady Perpetua, Tue 4 May", 5.0, 5.0)
  tab.pointer_down()
  tab.pointer_up()
  expect tab.texts(css("dialog h2")) == ["Lady Perpetua, Tue 4 May"]
}

test "each stop's controls show what was saved" {
  form = each(example, awkward)
  tab = open_with(form)
  for stop in form.route.stops {
    expect ["Name", "Drive here", "Stay"].map(label => tab.value("{label}, {stop.name}"))
      == [stop.name, "{stop.drive}", "{stop.stay}"]
    expect tab.is_checked("Has opening hours, {stop.name}") == (stop.hours is not none)
    hours = stop.hours else continue
    for day in Weekday.all {
      expect tab.attribute("Shut on {day.label}, {stop.name}", "aria-pressed")
        == "{hours.closed_on.has(day)}"
    }
  }

  expect tab.value("Drive back, to the pier") == "{form.route.drive_back}"
}

test "hours are pointed out once they're a minute too short for the stay" {
  tab = open_tab("/")
  warning = "These hours leave no room for the stay, so no visit can be served."
  enter(tab, "Closes (island time), Old Wall Vineyard", "11:00")
  expect not tab.is_visible(warning)
  enter(tab, "Closes (island time), Old Wall Vineyard", "10:59")
  expect tab.is_visible(warning)
}
