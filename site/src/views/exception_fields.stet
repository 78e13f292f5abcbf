// Sets, changes or removes a departure's exception on one date.
import time
import ../draft
import ../rules/application { letter }
import ../rules/exceptions { Exception, Instead }
import ./inputs { TimeField }
import ./times { AsStated }

pub view ExceptionFields(departure: Int, date: time.Date) {
  fn set(instead: Instead, is_partial: Bool = false) {
    draft.change(
      it => it.set_exception(Exception { departure, date, instead }),
      is_partial: is_partial,
    )
  }

  usual = draft.runs.first_where(run => run.departure == departure) else return
  exception = draft.current.exception_on(date, departure)

  <div class="exception">
    <fieldset>
      <legend>"Departure {letter(departure)} on this date, for every ship"</legend>
      <Choice
        is_chosen={exception is none}
        on.choose={draft.change(it => it.remove_exception(departure, date))}
      >
        "Usual start, " <AsStated time={usual.start}/>
      </Choice>
      <Choice
        is_chosen={exception is some(:own_start(_))}
        on.choose={set(:own_start(usual.start.on_island(0)))}
      >
        "Own start"
      </Choice>
      <Choice is_chosen={exception is some(:not_running)} on.choose={set(:not_running)}>
        "Not running"
      </Choice>
    </fieldset>
    if exception is not some(:not_running) {
      <TimeField
        label="Leaves on this date"
        owner="departure {letter(departure)}"
        at={exception?.start() else usual.start.on_island(0)}
        on.set={set(:own_start(value), is_partial: true)}
      />
    }
  </div>
}

view Choice(is_chosen: Bool, children: view(), on.choose) {
  <label>
    <input type="radio" name="exception" checked={is_chosen} on.change={on.choose()}/>
    <span>children()</span>
  </label>
}
