import test_tabs { css, open_tab }
import ../steps { scores }

with test_tabs

test "a bar is as high as the visits that its start would serve" {
  tab = open_tab("/")
  tab.click(css(".departures [role=tab]:nth-child(2)"))

  // Each bar begins two minutes before its start. These are 08:30, 08:45 and 09:15.
  expect tab.count(css("rect[x='508']")) == 0
  expect tab.attribute(css("rect[x='523']"), "height") == "17"
  expect tab.attribute(css("rect.served[x='553']"), "height") == "18"
  expect tab.attribute(css("rect.served[x='553']"), "y") == "6"
  expect tab.attribute(css("rect.displaced[x='553']"), "height") == "10"
}

test "a drag moves the departure as it goes, and is undone as one step" {
  tab = open_tab("/")

  // The chart runs from 08:00 to 14:00, which holds every start that serves a visit.
  expect tab.texts(css(".explorer .tick")) == ["10:00 island time", "12:00 island time"]
  width = tab.bounding_box(css(".chart")).width
  tab.point_at(css(".chart"), width / 12.0, 40.0)
  tab.pointer_down()
  expect tab.texts(css(".departures .clock"))[0] == "08:30 island time"
  expect scores(tab)[0] == "0"
  tab.point_at(css(".chart"), width * 4.0 / 6.0, 40.0)
  tab.pointer_up()
  expect tab.texts(css(".departures .clock"))[0] == "12:00 island time"
  expect scores(tab)[0] == "16"
  expect tab.attribute(css(".marker"), "style") == "left: 66.6667%;"

  tab.press("right")
  expect tab.texts(css(".departures .clock"))[0] == "12:05 island time"
  tab.click("Undo")
  tab.click("Undo")
  expect tab.texts(css(".departures .clock"))[0] == "09:15 island time"
  expect tab.is_disabled("Undo")
}
