// The stops, the drives between them, and their opening hours.
import extra/sortable { Sortable }
import widgets/toasts
import ../draft
import ../rules/application { Application }
import ../rules/clock { span }
import ../rules/route { Drive, Hours, Stop, Weekday, max_minutes }
import ../wording
import ./inputs { AddButton, NumberField, RemoveButton, TextField, TimeField }

fn name_of(stop: Stop) -> Text {
  route = draft.current.route
  position = route.stops.find_where(other => other.id == stop.id) else return stop.name
  wording.stop_name(route, position)
}

// A drive that gets marked may be out of sight, so there's a notice too.
fn rearrange(make_change: fn(edit Application)) {
  before = draft.latest().route
  draft.change(make_change)
  if draft.current.route.has_moved_a_drive(before) {
    toasts.show("Each drive kept its time, so check that they still hold.")
  }
}

fn add_stop() {
  rearrange(it => _ = it.add_stop())
  if draft.current.route.stops.last() is some(stop) { Window.focus("stop-{stop.id}") }
}

fn change_hours(stop: Int, make_change: fn(edit Hours), is_partial: Bool = false) {
  draft.change_stop(
    stop,
    it => if edit it.hours is some(hours) { make_change(edit hours) },
    is_partial: is_partial,
  )
}

pub view StopsForm() {
  route = draft.current.route

  <div class="part" tabindex="-1">
    <p class="hint">"The tour starts and ends at the pier. List its stops in order."</p>
    <Sortable
      class="stops"
      items={route.stops}
      id={stop => stop.id}
      name={stop => name_of(stop)}
      label="Stops"
      by_handle_only
      on.move={rearrange(it => it.move_stop(value))}
    >
      view row(stop) { <StopFields stop={stop} name={name_of(stop)}/> }
    </Sortable>
    <AddButton noun="stop" count={route.stops.size} on.add={add_stop()}/>
    <div class="entry">
      <DriveField label="Drive back" owner="to the pier" to={none}/>
      <p class="total two-lines">
        <small>"Pier to pier"</small><strong>{span(route.duration())}</strong>
      </p>
    </div>
  </div>
}

view StopFields(stop: Stop, name: Str) {
  <div class="entry">
    <div class="title">
      <TextField
        id="stop-{stop.id}"
        aria-label="Name, {name}"
        placeholder="Name of the stop"
        maxlength="60"
        text={stop.name}
        on.set={draft.change_stop(stop.id, it => it.name = copy value, is_partial: true)}
      />
      <RemoveButton owner={name} on.remove={rearrange(it => it.remove_stop(stop.id))}/>
    </div>
    <DriveField label="Drive here" owner={name} to={stop.id}/>
    <NumberField
      label="Stay"
      owner={name}
      number={stop.stay}
      most={max_minutes}
      on.set={draft.change_stop(stop.id, it => it.stay = value, is_partial: true)}
    />
    <label class="whole">
      <input
        type="checkbox"
        aria-label="Has opening hours, {name}"
        checked={stop.hours is not none}
        on.change={draft.change_stop(stop.id, it => it.set_has_hours(checked))}
      />
      "Has opening hours"
    </label>
    if stop.hours is some(hours) { <HoursFields stop={stop} name={name} hours={hours}/> }
  </div>
}

// `to` is a stop's id, or none for the pier.
view DriveField(label: Str, owner: Str, to: Int?) {
  // The drive as it was before the entry that's being typed.
  var typed_over: Drive? = none

  // A number is taken digit by digit, so the mark has to come back if the entry turns out to be the
  // old number, or is refused. Another tab may have made the mark without this one's hearing.
  fn take_minutes(drive: Drive, minutes: Int) {
    var before = @typed_over else drive
    if draft.latest().route.drive_to(to)?.needs_check == true { before.needs_check = true }
    needs_check = before.needs_check and minutes == before.minutes
    @typed_over = before
    draft.change(it => it.set_drive(to, minutes, needs_check: needs_check), is_partial: true)
  }

  // The answer is for the drive that was shown, which another tab may since have changed.
  fn confirm(drive: Drive) {
    draft.change(it => if it.route.drive_to(to) == drive { it.set_drive(to, drive.minutes) })
  }

  drive = draft.current.route.drive_to(to) else return

  <NumberField
    label={label}
    owner={owner}
    number={drive.minutes}
    most={max_minutes}
    on.set={take_minutes(drive, value)}
    on.finish={@typed_over = none}
  />
  if drive.needs_check {
    <p class="whole check">
      <span>"Check this drive. Where it starts has changed."</span>
      <button
        type="button"
        class="small"
        aria-label="Still right, {owner}"
        on.click={confirm(drive)}
      >
        "Still right"
      </button>
    </p>
  }
}

view HoursFields(stop: Stop, name: Str, hours: Hours) {
  <TimeField
    label="Opens"
    owner={name}
    at={hours.opens}
    on.set={change_hours(stop.id, it => it.opens = value, is_partial: true)}
  />
  <TimeField
    label="Closes"
    owner={name}
    at={hours.closes}
    note={if hours.closes_next_day() { "next day" } else { none }}
    on.set={change_hours(stop.id, it => it.closes = value, is_partial: true)}
  />
  if hours.end() < hours.opens.plus(stop.stay) {
    <p class="whole hint danger" role="alert">
      "These hours leave no room for the stay, so no visit can be served."
    </p>
  }
  <div class="whole days" role="group" aria-label="Days that {name} is shut">
    <span>"Shut on"</span>
    for day in Weekday.all {
      <button
        type="button"
        aria-label="Shut on {day.label}, {name}"
        aria-pressed={hours.closed_on.has(day)}
        on.click={change_hours(stop.id, it => it.toggle(day))}
      >
        {day.label[..2]}
      </button>
    }
  </div>
}
