// Undo and Redo, by button and by key. The browser's own are in test/browser_undo.py.
import random
import test_tabs { BrowserTab, css, open_tab }
import ./form_fields
import ./rules/application { Application }
import ./rules/example { example }
import ./steps { enter, open_without_departures, saved, scores }

with test_tabs

const cove_drive = "Drive here, Black Sand Cove"
const drive_back = "Drive back, to the pier"

// This leaves the focus where it is.
fn offers(tab: BrowserTab) -> Int {
  scores(tab).sum(score => score.to_int() else panic("a score isn't a number"))
}

test "changes are undone and redone one at a time, by button or by key" {
  tab = open_tab("/")
  expect tab.is_disabled("Undo")
  enter(tab, "Stay, Ember Crater", "40")
  tab.click("Remove Black Sand Cove")
  tab.click("Undo")
  expect tab.texts(css(".total strong")) == ["4 h"]
  tab.press("ctrl+z")
  expect tab.value("Stay, Ember Crater") == "30" and tab.is_disabled("Undo")
  tab.click("Redo")
  expect tab.value("Stay, Ember Crater") == "40"
}

test "a change is redone by key too" {
  tab = open_tab("/")
  tab.click("Remove Ember Crater")
  tab.click("Undo")
  tab.press("ctrl+shift+z")
  expect tab.texts(css(".total strong")) == ["2 h 45 min"]
}

test "the typing in one field is one step" {
  tab = open_tab("/")
  tab.click("Tour")
  for text in ["A", "An", "Ana"] { tab.type("Operator", text) }
  tab.type("Phone or e-mail", "555")
  tab.click("Undo")
  expect tab.value("Operator") == "Ana"
  tab.click("Undo")
  expect tab.value("Operator") == "Duarte & Daughters"
}

test "an entry that's typed key by key is one step, in every kind of field" {
  set_time_limit(120s)
  field = each(form_fields.typed)
  tab = open_tab("/")
  tab.click(field.part)
  before = tab.value(field.target)
  tab.press_in(field.target, "ctrl+a")

  // 137 would be too large for some numbers.
  for digit in (if field.kind == :number { "037" } else { "0137" }).chars { tab.press("{digit}") }
  tab.click(field.part)
  tab.click("Undo")
  expect tab.value(field.target) == before and tab.is_disabled("Undo")
}

test "two times that are entered one after the other are two steps" {
  tab = open_tab("/")
  tab.type("Opens (island time), Old Wall Vineyard", "09:00")
  tab.type("Closes (island time), Old Wall Vineyard", "17:00")
  tab.click("Undo")
  expect tab.value("Opens (island time), Old Wall Vineyard") == "09:00"
  expect tab.value("Closes (island time), Old Wall Vineyard") == "16:00"
}

test "a number that's refused leaves no step to undo, and keeps the one to redo" {
  tab = open_tab("/")
  enter(tab, "Stay, Ember Crater", "40")
  tab.click("Undo")
  enter(tab, "Stay, Ember Crater", "500")
  expect tab.value("Stay, Ember Crater") == "30" and tab.is_disabled("Undo")
  tab.click("Redo")
  expect tab.value("Stay, Ember Crater") == "40"
}

test "two tabs keep each other's changes, and neither can undo the other's" {
  first = open_tab("/")
  second = open_tab("/")
  enter(first, "Stay, Ember Crater", "40")
  enter(second, "Stay, Black Sand Cove", "60")
  expect first.texts(css(".total strong")) == ["4 h 20 min"]
  expect first.is_disabled("Undo")
}

test "a typed drive is undone and redone whole, whether or not its field has been left" {
  tab = open_tab("/")
  tab.type(cove_drive, "30")
  if each(true, false) { tab.press("tab") }
  modifier = each("ctrl", "meta")
  tab.press("{modifier}+z")
  expect (tab.value(cove_drive), offers(tab)) == ("25", 46)
  tab.press("{modifier}+shift+z")
  expect (tab.value(cove_drive), offers(tab)) == ("30", 39)
}

test "a typed name is undone whole" {
  tab = open_tab("/")
  tab.type("Name, Ember Crater", "Ash Hill")
  for key in ["tab", "tab", "ctrl+z"] { tab.press(key) }
  expect tab.value(css("#stop-0")) == "Ember Crater"
}

test "a new stop is undone before the drive that was typed ahead of it" {
  tab = open_tab("/")
  tab.type(drive_back, "50")
  tab.click("Add a stop")
  tab.press("ctrl+z")
  expect tab.count(css(".stops .entry")) == 3 and tab.count(css(".check")) == 0
  expect (tab.value(drive_back), offers(tab)) == ("50", 33)
  tab.press("ctrl+z")
  expect tab.value(drive_back) == "20"
}

test "a new vehicle is undone before the seats that were typed ahead of it" {
  tab = open_tab("/")
  tab.click("Vehicles")
  tab.type("Passenger seats, Blue coach", "50")
  tab.click("Add a vehicle")
  tab.press("ctrl+z")
  expect tab.count(css(".entry")) == 2 and tab.value("Passenger seats, Blue coach") == "50"
}

test "a time is undone from its own field, and the drive that was typed before it stays" {
  tab = open_tab("/")
  opens = "Opens (island time), Old Wall Vineyard"
  tab.type(cove_drive, "30")
  tab.type(opens, "11:00")
  tab.press_in(opens, "ctrl+z")
  expect (tab.value(opens), tab.value(cove_drive)) == ("10:00", "30")
}

test "in every field, the keys do just what the buttons do" {
  set_time_limit(120s)
  (field, text) = each(form_fields.entries)
  tabs = ["tab", "laptop"].map(name => if field.part == "Departures" {
    open_tab("/", browser: name)
  } else {
    open_without_departures(browser: name)
  })

  (by_key, by_button) = (tabs[0], tabs[1])
  for tab in tabs {
    // This marks the drive back, and gives Undo something earlier to reach.
    tab.click("Remove Black Sand Cove")
    tab.click(field.part)
    tab.type(field.target, text)
  }

  for (keys, button) in [("ctrl+z", "Undo"), ("ctrl+shift+z", "Redo")] {
    by_key.press(keys)
    by_button.click(button)
    expect saved(by_key) == saved(by_button)
    expect by_key.screen() == by_button.screen()
  }
}

test "a time that's half typed or cleared is undone by key as it is by the button" {
  set_time_limit(120s)
  opens = "Opens (island time), Old Wall Vineyard"
  keys: List<Text> = each(["0"], ["1"], ["0", "9", "3"], ["9", "backspace"], ["backspace"])
  (by_key, by_button) = (open_without_departures(), open_without_departures(browser: "laptop"))
  for tab in [by_key, by_button] {
    tab.type(cove_drive, "30")
    tab.focus(opens)
    for key in keys { tab.press(key) }
  }

  by_key.press("ctrl+z")
  by_key.focus("Save a copy")
  by_button.click("Undo")
  expect saved(by_key) == saved(by_button)
    and saved(by_key).route.stops[1] == example.route.stops[1]

  // A time that's only been cleared may stay blank, as README.md says.
  if keys != ["backspace"] { expect by_key.value(opens) == "10:00" }
}

type Step = entry | add_stop | undo_key | undo_button | redo_key | redo_button

// The first stop's name and stay, and the drive back.
const fields: List<Text> = [
  css("#stop-0"),
  css(".stops li:first-child [aria-label^=Stay]"),
  drive_back,
]

// An entry is left unfinished, with the focus in its field, unless a click or an entry follows it.
test "whatever was entered, Undo and Redo go through the whole entries in order" {
  set_time_limit(120s)
  var rng = random.new(each(0..20))
  tab = open_without_departures()
  var versions: List<Application> = [saved(tab)], at = 0, is_typing = false
  for _ in 0..25 {
    step = if rng.below(3) == 0 { Step.entry } else { Step.all[rng.below(Step.all.size)] }
    can_redo = at + 1 < versions.size
    match step {
      :entry => {
        if is_typing { tab.focus("Save a copy") }

        // Some of these are too large, and are refused.
        tab.type(fields[rng.below(fields.size)], "{rng.below(600)}")
      }
      :add_stop => tab.click("Add a stop")
      :undo_key => tab.press("ctrl+z")
      :undo_button => if at > 0 { tab.click("Undo") } else { continue }
      :redo_key => tab.press("ctrl+shift+z")
      :redo_button => if can_redo { tab.click("Redo") } else { continue }
    }

    match step {
      :undo_key | :undo_button => (at, is_typing) = (max(0, at - 1), false)
      :redo_key | :redo_button => if can_redo { (at, is_typing) = (at + 1, false) }
      :entry | :add_stop => {
        is_typing = step == :entry
        if saved(tab) != versions[at] {
          (versions, at) = (versions[..at + 1] + [saved(tab)], at + 1)
        }
      }
    }

    expect saved(tab) == versions[at]
    if is_typing { continue }
    route = versions[at].route
    expect fields.map(field => tab.value(field))
      == [route.stops[0].name, "{route.stops[0].stay}", "{route.drive_back}"]
  }
}

test "an entry that follows an Undo in its field doesn't go back to what was undone" {
  tab = open_tab("/")
  enter(tab, drive_back, "45")
  tab.click("Remove Black Sand Cove")
  tab.type(drive_back, "50")
  for _ in 0..3 { tab.press("ctrl+z") }
  tab.type(drive_back, "500")
  tab.press("enter")
  expect saved(tab) == example and tab.value(drive_back) == "20"
}

test "Redo with nothing to redo doesn't cut an entry in two" {
  tab = open_tab("/")
  tab.type(cove_drive, "3")
  for key in ["ctrl+shift+z", "0", "ctrl+z"] { tab.press(key) }
  expect tab.value(cove_drive) == "25" and tab.is_disabled("Undo")
}

test "only the last 200 changes can be undone" {
  set_time_limit(120s)
  tab = open_without_departures()
  for _ in 0..201 { tab.click("Shut on Sunday, Old Wall Vineyard") }
  for _ in 0..200 { tab.click("Undo") }
  expect tab.is_disabled("Undo")
  expect saved(tab).route.stops[1].hours?.closed_on == some([:monday, :sunday])
}
