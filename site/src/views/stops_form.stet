// The stops, the drives between them, and their opening hours.
import extra/sortable { Sortable }
import widgets/toasts
import ../draft
import ../rules/application { Application }
import ../rules/clock { island_time, span }
import ../rules/route { Hours, Stop, Weekday, max_minutes }
import ../wording
import ./inputs { AddButton, NumberField, RemoveButton, TimeField }

const usual_hours = Hours { opens: island_time(9, 0), closes: island_time(17, 0) }

fn name_of(stop: Stop) -> Text {
  route = draft.current.route
  position = route.stops.find_where(other => other.id == stop.id) else return stop.name
  wording.stop_name(route, position)
}

// Adding, moving or removing a stop leaves each drive with the minutes that it had.
fn rearrange(make_change: fn(edit Application)) {
  before = draft.latest().route
  draft.change(make_change)
  if draft.current.route.has_moved_a_drive(before) {
    toasts.show("Each drive kept its time, so check that they still hold.")
  }
}

fn add_stop() {
  rearrange(it => _ = it.add_stop())
  if draft.current.route.stops.last() is some(stop) { Window.focus("stop-{stop.id}") }
}

fn change_hours(stop: Int, make_change: fn(edit Hours), is_partial: Bool = false) {
  draft.change_stop(
    stop,
    it => if edit it.hours is some(hours) { make_change(edit hours) },
    is_partial: is_partial,
  )
}

pub view StopsForm() {
  route = draft.current.route

  <div class="part" tabindex="-1">
    <p class="hint">"The tour starts and ends at the pier. List its stops in order."</p>
    <Sortable
      class="stops"
      items={route.stops}
      id={stop => stop.id}
      name={stop => name_of(stop)}
      label="Stops"
      by_handle_only
      on.move={rearrange(it => it.move_stop(value))}
    >
      view row(stop) { <StopFields stop={stop} name={name_of(stop)}/> }
    </Sortable>
    <AddButton noun="stop" count={route.stops.size} on.add={add_stop()}/>
    <div class="entry">
      <NumberField
        label="Drive back"
        owner="to the pier"
        number={route.drive_back}
        most={max_minutes}
        on.set={draft.change(it => it.set_drive(none, value), is_partial: true)}
      />
      <p class="total two-lines">
        <small>"Pier to pier"</small><strong>{span(route.duration())}</strong>
      </p>
    </div>
  </div>
}

view StopFields(stop: Stop, name: Str) {
  <div class="entry">
    <div class="title">
      <input
        id="stop-{stop.id}"
        aria-label="Name, {name}"
        placeholder="Name of the stop"
        maxlength="60"
        value={stop.name}
        on.input={draft.change_stop(stop.id, it => it.name = copy value, is_partial: true)}
      />
      <RemoveButton owner={name} on.remove={rearrange(it => it.remove_stop(stop.id))}/>
    </div>
    <NumberField
      label="Drive here"
      owner={name}
      number={stop.drive}
      most={max_minutes}
      on.set={draft.change(it => it.set_drive(stop.id, value), is_partial: true)}
    />
    <NumberField
      label="Stay"
      owner={name}
      number={stop.stay}
      most={max_minutes}
      on.set={draft.change_stop(stop.id, it => it.stay = value, is_partial: true)}
    />
    <label class="whole">
      <input
        type="checkbox"
        aria-label="Has opening hours, {name}"
        checked={stop.hours is not none}
        on.change={draft.change_stop(
          stop.id,
          it => it.hours = if checked { usual_hours } else { none },
        )}
      />
      "Has opening hours"
    </label>
    if stop.hours is some(hours) { <HoursFields stop={stop} name={name} hours={hours}/> }
  </div>
}

view HoursFields(stop: Stop, name: Str, hours: Hours) {
  <TimeField
    label="Opens"
    owner={name}
    at={hours.opens}
    on.set={change_hours(stop.id, it => it.opens = value, is_partial: true)}
  />
  <TimeField
    label="Closes"
    owner={name}
    at={hours.closes}
    on.set={change_hours(stop.id, it => it.closes = value, is_partial: true)}
  />
  if hours.closes < hours.opens.plus(stop.stay) {
    <p class="whole hint danger" role="alert">
      "These hours leave no room for the stay, so no visit can be served."
    </p>
  }
  <div class="whole days" role="group" aria-label="Days that {name} is shut">
    <span>"Shut on"</span>
    for day in Weekday.all {
      <button
        type="button"
        aria-label="Shut on {day.label}, {name}"
        aria-pressed={hours.closed_on.has(day)}
        on.click={change_hours(stop.id, it => it.toggle(day))}
      >
        {day.label[..2]}
      </button>
    }
  </div>
}
