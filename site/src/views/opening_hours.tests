// A stop's opening hours on the stops' form, and the box that sets them aside.
import json
import random
import test_tabs { BrowserTab, css, open_tab, wait }
import ../rules/application { Application }
import ../rules/clock { island_time }
import ../rules/example { example }
import ../rules/route { Hours }
import ../steps {
  awkward, enter, open_file, open_without_departures, result_at, saved, scores, totals,
}

with test_tabs

const hours_warning = "These hours leave no room for the stay, so no visit can be served."
const vineyard_box = "Has opening hours, Old Wall Vineyard"

// When a stop opens and closes, and then the days that it's shut.
fn hours_of(tab: BrowserTab, stop: Str) -> List<Text> {
  ["Opens", "Closes"].map(label => tab.value("{label} (island time), {stop}"))
    + tab.texts(css("[aria-label='Days that {stop} is shut'] [aria-pressed=true]"))
}

// What the operator last entered for a stop, whether or not its box is ticked now.
data Entered { hours: Hours, is_ticked: Bool }

const never_entered = Entered {
  hours: Hours { opens: island_time(9, 0), closes: island_time(17, 0) },
  is_ticked: false,
}

fn entered_in(form: Application) -> List<Entered> {
  form.route.stops.map(
    stop => stop.hours.map(hours => Entered { hours, is_ticked: true }) else never_entered
  )
}

test "opening on Mondays wins that visit, and shutting on Tuesdays loses the first" {
  tab = open_tab("/")
  tab.click("Shut on Monday, Old Wall Vineyard")
  expect scores(tab) == ["18", "18", "13"]
  tab.click("Shut on Tuesday, Old Wall Vineyard")
  expect result_at(tab, 0) == "No start time fits Old Wall Vineyard is shut that day"
}

test "a stop's hours decide which way a departure has to move" {
  tab = open_tab("/")
  enter(tab, "Opens (island time), Old Wall Vineyard", "11:00")
  expect result_at(tab, 0) == "Fits 20 min later Old Wall Vineyard isn't open yet"
  tab.click("Has opening hours, Old Wall Vineyard")
  tab.click("Has opening hours, Black Sand Cove")
  enter(tab, "Closes (island time), Black Sand Cove", "12:30")
  expect result_at(tab, 0) == "Fits 15 min earlier Black Sand Cove closes too soon"
}

test "hours that end as they begin are pointed out, and serve nobody" {
  tab = open_tab("/")
  enter(tab, "Closes (island time), Old Wall Vineyard", "10:00")
  expect tab.is_visible(hours_warning) and not tab.is_visible("next day")
  expect scores(tab) == ["0", "0", "0"]
}

test "hours are pointed out once they're a minute too short for the stay" {
  tab = open_tab("/")
  (opens, enough, too_soon) = each(("10:00", "11:00", "10:59"), ("23:30", "00:30", "00:29"))
  enter(tab, "Opens (island time), Old Wall Vineyard", opens)
  enter(tab, "Closes (island time), Old Wall Vineyard", enough)
  expect not tab.is_visible(hours_warning)
  enter(tab, "Closes (island time), Old Wall Vineyard", too_soon)
  expect tab.is_visible(hours_warning)
}

test "a closing time that's earlier than the opening is said to be on the next day" {
  tab = open_tab("/")
  closes = each("00:00", "01:00", "04:00", "09:59")
  enter(tab, "Closes (island time), Old Wall Vineyard", closes)
  expect tab.texts(css("label:has(input[type=time])"))
    == ["Opens (island time)", "Closes (island time) next day"]
  expect not tab.is_visible(hours_warning)
  tab.click("Application")
  expect tab.texts(css(".itinerary li"))[1]
    .ends_with("from 10:00 island time to {closes} island time the next day. Shut on Mondays.")
}

test "hours that are left over from the night before don't count" {
  tab = open_tab("/")
  enter(tab, "Opens (island time), Old Wall Vineyard", "18:00")
  enter(tab, "Closes (island time), Old Wall Vineyard", "12:00")
  expect scores(tab) == ["0", "0", "0"]
  expect result_at(tab, 0) == "No start time fits Old Wall Vineyard isn't open yet"
}

test "a double click on the box leaves the hours as they were" {
  tab = open_tab("/")
  tab.double_click(vineyard_box)
  expect hours_of(tab, "Old Wall Vineyard") == ["10:00", "16:00", "Mo"]
  expect tab.has_text(css(".top-bar"), "This is an example.")
}

test "unticked hours don't count, come back after other edits, and go with their stop" {
  tab = open_tab("/")
  tab.click(vineyard_box)
  expect totals(tab)[0] == "49"
  tab.click("Tour")
  tab.type("Name of the tour", "Vines")
  tab.click("Stops")
  tab.click(vineyard_box)
  expect hours_of(tab, "Old Wall Vineyard") == ["10:00", "16:00", "Mo"] and totals(tab)[0] == "46"
  expect result_at(tab, 4) == "No start time fits Old Wall Vineyard is shut that day"

  for target in [vineyard_box, "Remove Old Wall Vineyard", "Remove Black Sand Cove", "Add a stop"] {
    wait(1s)
    tab.click(target)
  }

  tab.click("Has opening hours, Stop 2")
  expect hours_of(tab, "Stop 2") == ["09:00", "17:00"]
}

test "unticked hours outlast a reload, and come back in a copy" {
  tab = open_tab("/")
  tab.click(vineyard_box)
  tab.reload()
  expect scores(tab) == ["18", "18", "13"]
  tab.click("Save a copy")
  other = open_tab("/", browser: "laptop")
  open_file(other, tab.downloads()[0].text())
  other.click(vineyard_box)
  expect hours_of(other, "Old Wall Vineyard") == ["10:00", "16:00", "Mo"]
  expect scores(other) == ["17", "17", "12"]
}

test "a tab keeps the hours that another has entered or unticked, unheard" {
  (first, second) = (open_tab("/"), open_tab("/", browser: "laptop"))
  is_ticked = each(true, false)
  if not is_ticked { first.click(vineyard_box) }
  enter(second, "Opens (island time), Old Wall Vineyard", "11:00")
  if is_ticked { second.click(vineyard_box) }
  first.store(:unsent, "application", second.stored(:unsent, "application"), is_heard: false)
  first.click(vineyard_box)
  if is_ticked { first.click(vineyard_box) }
  expect hours_of(first, "Old Wall Vineyard") == ["11:00", "16:00", "Mo"]
}

// A new stop takes the id of one that was removed, and `awkward` has an id of the example's.
test "whatever happens to the stops, a ticked one has the hours that were last entered for it" {
  set_time_limit(120s)
  var rng = random.new(each(0..12))
  tab = open_without_departures()
  var stops = entered_in(example), earlier = List<List<Entered>>()
  for _ in 0..40 {
    wait(1s)
    (before, form) = (copy stops, saved(tab))
    at = rng.below(stops.size)
    row = ".stops li:nth-child({at + 1})"
    match rng.below(12) {
      0 | 1 if stops[at].is_ticked => {
        hour = 1 + rng.below(8)
        enter(tab, css("{row} [aria-label^=Opens]"), "0{hour}:00")
        stops[at].hours.opens = island_time(hour, 0)
      }
      2 if stops[at].is_ticked and stops[at].hours.closed_on.is_empty() => {
        tab.click(css("{row} [aria-label^='Shut on Friday']"))
        stops[at].hours.closed_on = [:friday]
      }
      3 | 4 if stops.size > 1 => {
        tab.click(css("{row} [aria-label^=Remove]"))
        _ = stops.remove(at)
      }
      5 | 6 if stops.size < 3 => {
        tab.click("Add a stop")
        stops.push(never_entered)
      }
      7 if earlier.pop() is some(undone) => {
        tab.click("Undo")
        stops = undone
        continue
      }
      8 => {
        other = application.filled_in(awkward.route, [], [], tour: "Caves")
          else panic("the ids don't fit")
        tab.click("Open")
        open_file(tab, json.encode(other))
        if form != other { tab.click("Replace") }
        stops = entered_in(other)
      }
      else => {
        tab.click(css("{row} [type=checkbox]"))
        stops[at].is_ticked = not stops[at].is_ticked
      }
    }

    tab.focus("Save a copy")
    if saved(tab) != form { earlier.push(before) }
    expect saved(tab).route.stops.map(stop => stop.hours)
      == stops.map(it => if it.is_ticked { some(it.hours) } else { none })
  }
}
