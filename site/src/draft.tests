import json
import test_tabs { BrowserTab, css, open_blank_tab, open_tab, role, wait }
import ./form_fields
import ./steps { awkward, call_off, enter }

with test_tabs

// Each way in which the page saves.
type Save = number | name | line | vehicle | shift | exception | rescue | undo | redo | replace

// The form has the example, with a step to undo and one to redo.
fn open_with_history() -> BrowserTab {
  tab = open_tab("/")
  for stay in ["31", "30", "32"] { enter(tab, "Stay, Ember Crater", stay) }
  tab.click("Undo")
  tab
}

fn save_by(tab: BrowserTab, how: Save) {
  match how {
    :number => enter(tab, "Stay, Ember Crater", "41")
    :name => tab.type("Name, Ember Crater", "Crater")
    :line => tab.click("Add a stop")
    :vehicle => {
      tab.click("Vehicles")
      enter(tab, "Passenger seats, Blue coach", "45")
    }
    :shift => tab.click("Move 10 min later")
    :exception => call_off(tab, "Lady Perpetua, Tue 4 May")
    :rescue => tab.click("Rescue dates")
    :undo => tab.click("Undo")
    :redo => tab.click("Redo")
    :replace => {
      tab.click("New")
      tab.click("Blank application")
    }
  }
}

// Only :unsent outlasts a killed browser, as slow/kill_browser.py shows.
test "whatever is on the form is saved where a crash can't take it" {
  set_time_limit(120s)
  tab = open_with_history()
  save_by(tab, each(Save.all))
  tab.click("Save a copy")
  expect tab.stored(:unsent, "application") == tab.downloads()[0].text()
}

fn open_after_older_page(saved: Str) -> BrowserTab {
  tab = open_blank_tab()
  tab.store(:local, "application", saved)
  tab.visit("/")
  tab
}

test "an application that an older page saved is opened, and can be changed" {
  tab = open_after_older_page(json.encode(awkward))
  enter(tab, "Stay, Caves", "50")
  tab.reload()
  expect (tab.value("Stay, Caves"), tab.value("Stay, Lookout")) == ("50", "25")
}

test "damage to what an older page saved is reported, until there's a change" {
  tab = open_after_older_page("[1, 2")
  expect tab.has_text(css(".alert"), "couldn't be read")
  save_by(tab, :number)
  expect tab.count(css(".alert")) == 0
}

test "a number that's still being typed is there after a reload" {
  tab = open_tab("/")
  tab.type("Drive back, to the pier", "55")
  tab.reload()
  expect tab.value("Drive back, to the pier") == "55"
}

test "whichever field the page is left from, its entry is kept" {
  set_time_limit(120s)
  (field, text) = each(form_fields.typed.flat_map(it => it.accepted.map(entry => (it, entry))))
  tab = open_tab("/")
  tab.click(field.part)
  tab.type(field.target, text)
  tab.close()
  next = open_tab("/")
  next.click(field.part)
  expect next.value(field.target) == text
}

test "a number that's too large leaves none of its digits behind at a reload" {
  tab = open_tab("/")
  tab.type("Stay, Ember Crater", "500")
  tab.reload()
  expect tab.value("Stay, Ember Crater") == "30"
}

test "a tab that missed another's save doesn't erase it" {
  tab = open_tab("/")
  tab.store(:unsent, "application", json.encode(awkward), is_heard: false)
  enter(tab, "Drive back, to the pier", "25")
  tab.reload()
  expect tab.texts(css(".departures .letter")) == ["B", "C", "F", "H", "L"]
  expect tab.value("Drive back, to the pier") == "25"
}

test "removing a vehicle doesn't take a departure that another tab has since given it" {
  (first, second) = (open_tab("/"), open_tab("/"))
  first.click("Vehicles")
  first.click("Remove Minibus")
  second.click("Departures")
  second.type("Vehicle, departure A", "Minibus")
  expect first.is_visible("2 departures will go with it: B, C.")
  first.click("Remove")
  expect second.texts(css(".departures .letter")) == ["A", "B", "C"]
  expect first.is_visible("3 departures will go with it: A, B, C.")
}

// The other tab changes the tour's name, a stop, a vehicle and a departure, in fields that no step
// here touches.
fn other_tabs_work() -> Application {
  var form = copy example
  form.tour = "Theirs"
  form.update_stop(Stop { ..example.route.stops[0], drive: 36 })
  form.update_vehicle(Vehicle { ..example.vehicles[0], turnaround: 21 })
  form.update_departure(Departure { ..example.departures[0], vehicle: 1 })
  form
}

fn has_other_tabs_work(tab: BrowserTab) -> Bool {
  form = saving.read(tab.stored(:unsent, "application") else "") else return false
  form.tour == "Theirs"
    and form.route.stops[0].drive == 36
    and form.vehicles[0].turnaround == 21
    and form.departures.first()?.vehicle == 1
}

test "however a tab saves, it keeps the work of another that it hasn't heard from" {
  set_time_limit(120s)
  tab = open_with_history()
  tab.store(:unsent, "application", json.encode(other_tabs_work()), is_heard: false)
  save_by(tab, each(Save.all))
  expect has_other_tabs_work(tab)
}

test "no answer erases work that another tab saved while the question was open" {
  tab = open_tab("/")
  enter(tab, "Stay, Ember Crater", "31")
  tab.click("Vehicles")
  (asking, answer) = each(("Remove Minibus", "Remove"), ("Blank application", "Replace"))
  if answer == "Replace" { tab.click("New") }
  tab.click(asking)
  tab.store(:unsent, "application", json.encode(other_tabs_work()), is_heard: each(true, false))
  tab.click(answer)
  expect has_other_tabs_work(tab)

  // The question is put again, and this time the answer counts.
  wait(1s)
  tab.click(answer)
  expect not tab.is_visible("Remove Minibus")
}

test "while nothing can be saved, the form still takes one change after another" {
  tab = open_tab("/")
  enter(tab, "Stay, Ember Crater", each("30", "31"))
  tab.set_storage_full(true)
  enter(tab, "Stay, Ember Crater", "40")
  enter(tab, "Drive back, to the pier", "30")
  expect tab.has_text(role(:alert), "couldn't be saved")
  expect tab.texts(css(".total strong")) == ["4 h 10 min"]
  tab.click("Undo")
  expect tab.texts(css(".total strong")) == ["4 h"]
}

// Whether the browser asks when the tab is closed. Another tab is left to say so.
fn asks_at_closing(tab: BrowserTab) -> Bool {
  witness = open_blank_tab()
  tab.close()
  witness.browser_messages() == ["Leave site?"]
}

test "the browser asks before closing only while a change couldn't be saved" {
  tab = open_tab("/")
  enter(tab, "Stay, Ember Crater", "31")
  stage = each(0..3)
  if stage >= 1 {
    tab.set_storage_full(true)
    enter(tab, "Stay, Ember Crater", "32")
  }

  if stage == 2 {
    tab.set_storage_full(false)
    enter(tab, "Stay, Ember Crater", "33")
  }

  expect asks_at_closing(tab) == (stage == 1)
}

fn copy_of(tab: BrowserTab) -> Text {
  tab.click("Save a copy")
  tab.downloads().last()?.text() else panic("there's no copy")
}

// The browser has to have asked just if the reload has lost something, which this returns.
fn loses_work_at_reload(tab: BrowserTab) -> Bool {
  shown = copy_of(tab)
  tab.reload()
  is_lost = copy_of(tab) != shown
  expect tab.browser_messages() == if is_lost { ["Leave site?"] } else { [] }
  is_lost
}

test "however a change is made, the browser asks just if it couldn't be saved" {
  set_time_limit(120s)
  tab = open_with_history()
  is_full = each(true, false)
  tab.set_storage_full(is_full)
  save_by(tab, each(Save.all))
  expect loses_work_at_reload(tab) == is_full
}

// What may follow a change that couldn't be saved.
table Sequel     | is_lost: Bool {
  undone         | false
  redone         | true
  refused_number | false
  second_undone  | true
  room_made      | true
  other_tab      | true
}

test "after a save has failed, the browser asks just if a reload would still lose something" {
  set_time_limit(120s)
  tab = open_tab("/")
  if each(true, false) { enter(tab, "Stay, Ember Crater", "31") }
  tab.set_storage_full(true)
  save_by(tab, :line)
  sequel = each(Sequel.all)
  match sequel {
    :undone => tab.click("Undo")
    :redone => for button in ["Undo", "Redo"] { tab.click(button) }
    :refused_number => {
      tab.click("Undo")
      enter(tab, "Stay, Ember Crater", "500")
    }
    :second_undone => {
      save_by(tab, :number)
      tab.click("Undo")
    }
    :room_made => tab.set_storage_full(false)
    :other_tab => {
      tab.set_storage_full(false)
      tab.store(:unsent, "application", json.encode(other_tabs_work()))
    }
  }

  expect loses_work_at_reload(tab) == sequel.is_lost
}

test "a tab that couldn't save doesn't later erase what another has saved meanwhile" {
  tab = open_tab("/")
  tab.set_storage_full(true)
  save_by(tab, :number)
  tab.set_storage_full(false)
  tab.store(:unsent, "application", json.encode(other_tabs_work()), is_heard: each(true, false))
  how = each(Save.name, Save.undo)
  save_by(tab, how)
  expect has_other_tabs_work(tab)
  if how == :name { expect loses_work_at_reload(tab) }
}

test "changes are saved again once the site's storage has been cleared to make room" {
  tab = open_tab("/")
  enter(tab, "Stay, Ember Crater", "31")
  tab.set_storage_full(true)
  save_by(tab, :number)
  tab.set_storage_full(false)
  tab.store(:unsent, "application", none, is_heard: each(true, false))
  save_by(tab, :line)
  expect not loses_work_at_reload(tab)
}
