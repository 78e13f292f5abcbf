// The stops themselves. The rest of this form is in drive_marks.tests and opening_hours.tests.
import test_tabs { css, open_tab }
import ../rules/example { example }
import ../steps { awkward, enter, open_with, result_at }

with test_tabs

test "a longer stay or drive brings everyone back later, and is still there after a reload" {
  tab = open_tab("/")
  enter(tab, "Stay, Black Sand Cove", "70")
  enter(tab, "Drive here, Ember Crater", "37")
  enter(tab, "Drive back, to the pier", "25")
  tab.reload()
  expect tab.texts(css(".total strong")) == ["4 h 27 min"]
  expect result_at(tab, 0) == "Offered Aboard by 13:52 island time"
}

test "a number that's blank, negative, too large or not whole changes nothing" {
  tab = open_tab("/")
  enter(tab, "Stay, Ember Crater", each("", "-5", "481", "1.5"))
  tab.focus("Stay, Black Sand Cove")
  expect tab.value("Stay, Ember Crater") == "30"
  expect tab.is_visible("“Stay” takes a whole number from 0 to 480, so it's still 30.")
  expect tab.texts(css(".total strong")) == ["3 h 50 min"]
}

test "a new stop takes the focus, and removing one shortens the tour" {
  tab = open_tab("/")
  tab.click("Add a stop")
  expect tab.is_focused("Name, Stop 4")
  tab.type("Name, Stop 4", "Lighthouse")
  tab.click("Remove Ember Crater")
  expect tab.is_visible("Remove Lighthouse")
  expect tab.texts(css(".total strong")) == ["3 h 50 min"]
  expect result_at(tab, 0) == "Fits 25 min later Old Wall Vineyard isn't open yet"
}

test "moving a stop changes when it's reached" {
  tab = open_tab("/")
  tab.focus(css(".stops li:nth-child(2) > button"))
  for key in ["space", "up", "space"] { tab.press(key) }
  expect result_at(tab, 0) == "Fits 25 min later Old Wall Vineyard isn't open yet"
}

test "a click that follows a typed number lands on what it was aimed at" {
  tab = open_tab("/")
  tab.click("Show all 5 shifts")
  tab.type("Drive back, to the pier", "0")
  tab.point_at("Lady Perpetua, Tue 4 May", 5.0, 5.0)
  tab.pointer_down()
  tab.pointer_up()
  expect tab.texts(css("dialog h2")) == ["Lady Perpetua, Tue 4 May"]
}

test "each stop's controls show what was saved" {
  form = each(example, awkward)
  tab = open_with(form)
  for stop in form.route.stops {
    expect ["Name", "Drive here", "Stay"].map(label => tab.value("{label}, {stop.name}"))
      == [stop.name, "{stop.drive}", "{stop.stay}"]
    expect tab.is_checked("Has opening hours, {stop.name}") == (stop.hours is not none)
    hours = stop.hours else continue
    for day in Weekday.all {
      expect tab.attribute("Shut on {day.label}, {stop.name}", "aria-pressed")
        == "{hours.closed_on.has(day)}"
    }
  }

  expect tab.value("Drive back, to the pier") == "{form.route.drive_back}"
}
