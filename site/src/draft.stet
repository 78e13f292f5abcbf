// The application that's being filled in, which is saved in the browser.
import router
import storage
import extra/undo { History }
import ./rules/application { Application, Departure, Vehicle }
import ./rules/clock { StatedTime }
import ./rules/example { example }
import ./rules/port
import ./rules/route { Stop }
import ./rules/saving
import ./rules/season

const storage_key = "application"

// Older versions of the page saved here. It's only read, and counts until the first change.
live older_store = storage.slot(storage_key, example, from_text: saving.read)

// This is the area that outlasts a killed browser.
live store = storage.slot(
  storage_key,
  example,
  from_text: saving.read,
  area: :unsent,
  on.outside_change: forget_history(),
)

var history = History<Application>.new(max_steps: 200)

// The application as it was before some typing or dragging that hasn't ended.
var step_start: Application? = none
pub live is_midway = @step_start is some(start) and start != @current

// What a reload would bring back, if the latest save failed. An Undo may have returned to it.
var last_saved: Application? = none

task ask_before_losing_work {
  run while @last_saved is some(saved) and saved != @current

  await router.ask_before_leaving("Your latest changes couldn't be saved. Leave without them?")
}

// The departure that the season is shown for. If it's removed, the first one is shown.
var chosen_id = 0

live has_saved = @store.found is not none or @store.is_unreadable

pub live current = if @has_saved { @store.value } else { @older_store.value }
pub live is_unreadable = if @has_saved { @store.is_unreadable } else { @older_store.is_unreadable }
pub live can_undo = @is_midway or @history.can_undo()
pub live can_redo = not @is_midway and @history.can_redo()
pub live runs = @current.runs()
pub live offers = season.offers(@current, port.season)
pub live chosen = @runs.get(@runs.find_where(run => run.departure == @chosen_id) else 0)

pub fn choose(departure: Int) { @chosen_id = departure }

// The application with whatever another tab has saved, even if this one hasn't heard of that. Each
// edit starts from this, since saving replaces the whole application.
pub fn latest() -> Application {
  @store.read_again()
  @current
}

// Every edit goes through here. Partial changes make one step to undo, until `end_step` is called.
pub fn change(make_change: fn(edit Application), is_partial: Bool = false) {
  var next = latest()
  make_change(edit next)
  if next == @current { return }
  if not is_partial { end_step() }
  if @step_start is none { @step_start = @current }
  save(next)
  if not is_partial { end_step() }
}

fn save(next: Application) {
  saved = copy (@last_saved else @current)

  // After a failed save, `change` goes on failing if what's stored has since been replaced, so as
  // not to erase another tab's work. If it was only cleared to make room, there's none to erase.
  if Storage.get(:unsent, storage_key) is none {
    @store.set(next)
  } else {
    @store.change(it => it = copy next)
  }

  @last_saved = if @store.has_failed { saved } else { none }
}

// Changes that end where they began make no step.
pub fn end_step() {
  if @step_start.take() is some(start) and start != @current { @history.record(start) }
}

pub fn change_stop(id: Int, make_change: fn(edit Stop), is_partial: Bool = false) {
  var stop = latest().route.stops.first_where(it => it.id == id) else return
  make_change(edit stop)
  change(it => it.update_stop(stop), is_partial: is_partial)
}

pub fn change_vehicle(id: Int, make_change: fn(edit Vehicle), is_partial: Bool = false) {
  var vehicle = latest().vehicles.first_where(it => it.id == id) else return
  make_change(edit vehicle)
  change(it => it.update_vehicle(vehicle), is_partial: is_partial)
}

// The season is then shown for that departure, so that the change can be seen.
pub fn change_departure(id: Int, make_change: fn(edit Departure), is_partial: Bool = false) {
  var departure = copy latest().departures.first_where(it => it.id == id) else return
  make_change(edit departure)
  change(it => it.update_departure(departure), is_partial: is_partial)
  choose(id)
}

pub fn move_departure(id: Int, start: StatedTime, is_partial: Bool = false) {
  change_departure(id, it => it.start = start, is_partial: is_partial)
}

pub fn undo() {
  var restored = latest()
  end_step()
  if @history.undo(edit restored) { save(restored) }
}

pub fn redo() {
  var restored = latest()
  end_step()
  if @history.redo(edit restored) { save(restored) }
}

// Once another tab has saved, undoing a change from this one would erase that tab's work.
fn forget_history() {
  @history.clear()
  @step_start = none
}
