import test_tabs { BrowserTab, css, open_tab }
import ../rules/example { example }
import ../rules/samples { on_ships_clock }
import ../rules/season_model
import ../steps {
  awkward, choose, enter, give_own_start, irregular, keep_ships_clock, open_on_phone, open_with,
  scores,
}

with test_tabs

test "a bar is as high as the visits that its start would serve" {
  tab = open_tab("/")
  choose(tab, 1)

  // Each bar begins two minutes before its start. These are 08:30, 08:45 and 09:15.
  expect tab.count(css("rect[x='508']")) == 0
  expect tab.attribute(css("rect[x='523']"), "height") == "17"
  expect tab.attribute(css("rect.served[x='553']"), "height") == "18"
  expect tab.attribute(css("rect.served[x='553']"), "y") == "6"
  expect tab.attribute(css("rect.displaced[x='553']"), "height") == "10"
}

test "a drag moves the departure as it goes, and is undone as one step" {
  tab = open_tab("/")

  // The chart runs from 08:00 to 14:00, which holds every start that serves a visit.
  expect tab.texts(css(".explorer .tick")) == ["10:00 island time", "12:00 island time"]
  width = tab.bounding_box(css(".chart")).width
  tab.point_at(css(".chart"), width / 12.0, 40.0)
  tab.pointer_down()
  expect tab.texts(css(".departures .clock"))[0] == "08:30 island time"
  expect scores(tab)[0] == "0"
  tab.point_at(css(".chart"), width * 4.0 / 6.0, 40.0)
  tab.pointer_up()
  expect tab.texts(css(".departures .clock"))[0] == "12:00 island time"
  expect scores(tab)[0] == "16"
  expect tab.attribute(css(".marker"), "style") == "left: 66.6667%;"

  tab.press("right")
  expect tab.texts(css(".departures .clock"))[0] == "12:05 island time"
  tab.click("Undo")
  tab.click("Undo")
  expect tab.texts(css(".departures .clock"))[0] == "09:15 island time"
  expect tab.is_disabled("Undo")
}

test "the ruler's labels stand at their times on the chart's own scale" {
  tab = open_tab("/")

  // 10:00 and 12:00 are a third and two thirds of the way from 08:00 to 14:00.
  places =
    [1, 2].map(n => tab.attribute(css(".explorer .ruler > :nth-child({n})"), "style") else "")
  expect places == ["left: 33.3333%;", "left: 66.6667%;"]
}

test "every bar is as high as the slow model says, among competing departures" {
  tab = open_with(awkward)
  choose(tab, 3)
  without = season_model.served(awkward, awkward.departures.filter(it => it.id != 7), port.season)
  for start in 6 * 60..22 * 60 by 35 {
    after =
      season_model.served(awkward, season_model.moved(awkward.departures, 7, start), port.season)
    served = after.count(pair => pair.0 == 7)
    displaced = min(served, without.count(pair => not after.has(pair)))
    expect [bar_height(tab, "served", start), bar_height(tab, "displaced", start)]
      == [served, displaced]
  }
}

test "every bar counts with the exceptions in place" {
  tab = open_with(irregular)
  choose(tab, 0)
  departures = irregular.departures
  without = season_model.served(irregular, departures.filter(it => it.id != 1), port.season)
  slider = css("input[type=range]")
  expect (tab.attribute(slider, "min"), tab.attribute(slider, "max")) == (some("480"), some("780"))
  for start in 8 * 60..=13 * 60 by 20 {
    after = season_model.served(irregular, season_model.moved(departures, 1, start), port.season)
    served = after.count(pair => pair.0 == 1)
    displaced = min(served, without.count(pair => not after.has(pair)))
    expect [bar_height(tab, "served", start), bar_height(tab, "displaced", start)]
      == [served, displaced]
  }
}

test "an own start is in every bar, stays as the chart is dragged, and doesn't widen the chart" {
  tab = open_tab("/")
  expect not tab.is_visible("Its exceptions stay as they are.")
  give_own_start(tab, "Lady Perpetua, Tue 29 Jun", "08:45")
  expect tab.is_visible("Its exceptions stay as they are.")
  expect tab.texts(css(".explorer .tick")) == ["10:00 island time", "12:00 island time"]
  expect [8 * 60, 9 * 60 + 15, 14 * 60].map(start => bar_height(tab, "served", start)) == [1, 18, 1]
  tab.type("Start of departure A", "480")
  expect scores(tab)[0] == "1" and tab.texts(css(".own-start")) == ["Own start, 08:45 island time"]
}

fn bar_height(tab: BrowserTab, kind: Str, start: Int) -> Int {
  bar = css("rect.{kind}[x='{start - 2}']")
  if tab.count(bar) == 0 { return 0 }

  tab.attribute(bar, "height")?.to_int() else panic("the bar has no height")
}

test "scrolling past the chart with a finger leaves the departure where it was" {
  tab = open_on_phone()
  x = tab.bounding_box(css(".chart")).width * 4.0 / 6.0
  tab.finger_down(css(".chart"), x, 80.0)
  tab.finger_move(css(".chart"), x, -100.0)
  tab.finger_up()
  expect tab.texts(css(".departures .clock"))[0] == "09:15 island time"
}

test "a finger moves the departure by a tap or a sideways drag, which is one step to undo" {
  tab = open_on_phone()
  width = tab.bounding_box(css(".chart")).width
  tab.finger_down(css(".chart"), width * each(1.0, 4.0) / 6.0, 40.0)
  tab.finger_move(css(".chart"), width * 4.0 / 6.0, 40.0)
  tab.finger_up()
  expect tab.texts(css(".departures .clock"))[0] == "12:00 island time"
  tab.click("Undo")
  expect tab.texts(css(".departures .clock"))[0] == "09:15 island time"
  expect tab.is_disabled("Undo")
}

test "after a scroll past the chart, a key moves the departure from where it is" {
  tab = open_on_phone()
  x = tab.bounding_box(css(".chart")).width * 4.0 / 6.0
  tab.finger_down(css(".chart"), x, 80.0)
  tab.finger_move(css(".chart"), x, -100.0)
  tab.finger_up()
  tab.press_in("Start of departure A", "right")
  expect tab.texts(css(".departures .clock"))[0] == "09:20 island time"
}

test "the chart has a time on its ruler when the useful starts are all within an hour" {
  tab = open_tab("/")

  // These hours admit only the starts from 09:20 to 09:40.
  enter(tab, "Opens (island time), Old Wall Vineyard", "10:45")
  enter(tab, "Closes (island time), Old Wall Vineyard", "12:05")
  expect tab.count(css("rect.served")) == 5
  expect tab.count(css(".explorer .tick")) > 0
}

test "on the ship's clock, the chart is in ship time, and moving along it keeps that clock" {
  tab = open_tab("/")
  keep_ships_clock(tab, "A")
  expect tab.texts(css(".explorer .tick"))
    == ["08:00 ship time", "10:00 ship time", "12:00 ship time", "14:00 ship time"]
  form = on_ships_clock(example, 'A', 9, 15)
  for start in 6 * 60..22 * 60 by 25 {
    after = season_model.served(form, season_model.moved(form.departures, 0, start), port.season)
    expect bar_height(tab, "served", start) == after.count(pair => pair.0 == 0)
  }

  tab.type("Start of departure A", "645")
  expect tab.value("Leaves (ship time), departure A") == "10:45"
  expect tab.attribute("Start of departure A", "aria-valuetext") == "10:45 ship time"
}
