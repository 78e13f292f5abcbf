// Sets, changes or removes a departure's exception on one date.
import time
import ../draft
import ../rules/application { letter }
import ../rules/clock { IslandTime, Offset, minutes_a_day }
import ../rules/exceptions { Exception, Instead }
import ./inputs { TimeField }
import ./times { AsStated }

// An own start is within its date, though a usual one on the ship's clock may not be.
fn nearest_on_date(start: IslandTime) -> IslandTime {
  IslandTime { minutes: start.minutes.clamp(0, minutes_a_day - 1) }
}

fn day_note(start: IslandTime) -> Str? {
  if start.is_within_day() { return none }

  if start.minutes < 0 { "the day before" } else { "next day" }
}

// `offset` is that of the ship whose timetable this is.
pub view ExceptionFields(departure: Int, date: time.Date, offset: Offset) {
  fn set(instead: Instead, is_partial: Bool = false) {
    draft.change(
      it => it.set_exception(Exception { departure, date, instead }),
      is_partial: is_partial,
    )
  }

  usual = draft.runs.first_where(run => run.departure == departure) else return
  exception = draft.current.exception_on(date, departure)
  start = exception?.start() else usual.start.on_island(offset)

  <div class="exception">
    <fieldset>
      <legend>"Departure {letter(departure)} on this date, for every ship"</legend>
      <Choice
        is_chosen={exception is none}
        on.choose={draft.change(it => it.remove_exception(departure, date))}
      >
        "Usual start, " <AsStated time={usual.start}/>
      </Choice>
      <Choice
        is_chosen={exception is some(:own_start(_))}
        on.choose={set(:own_start(nearest_on_date(start)))}
      >
        "Own start"
      </Choice>
      <Choice is_chosen={exception is some(:not_running)} on.choose={set(:not_running)}>
        "Not running"
      </Choice>
    </fieldset>
    if exception is not some(:not_running) {
      <TimeField
        label="Leaves on this date"
        owner="departure {letter(departure)}"
        at={IslandTime { minutes: start.minutes.floor_mod(minutes_a_day) }}
        note={day_note(start)}
        on.set={set(:own_start(value), is_partial: true)}
      />
    }
  </div>
}

view Choice(is_chosen: Bool, children: view(), on.choose) {
  <label>
    <input type="radio" name="exception" checked={is_chosen} on.change={on.choose()}/>
    <span>children()</span>
  </label>
}
