// Rescues every date that a small shift can, for all departures at once.
import widgets/toasts
import ../draft
import ../rules/clock { span }
import ../rules/port
import ../rules/rescue_dates { Limit, max_limit, rescue_dates }
import ../undoing

// It's none while the field holds anything else, and the form then can't be sent.
var limit: Limit? = 30

fn rescue() {
  minutes = @limit else return
  draft.change(it => {
    rescued = rescue_dates(edit it, minutes, port.season)
    starts = rescued.own_starts.with_noun("own start", "own starts")
    offers = rescued.offers_gained.with_noun("offer", "offers")
    toasts.show(
      if rescued.own_starts == 0 {
        "There's nothing to rescue within {span(minutes)}."
      } else {
        "Set {starts} and gained {offers}."
      }
    )
  })
}

pub view RescueForm() {
  // The field stores an edit before its handler hears of it, so this is what to go back to.
  var typed = @limit

  <form class="rescue" on.submit={rescue()}>
    <label>
      "Shift by up to"
      <span class="input">
        <input
          type="number"
          required
          min={1}
          max={max_limit}
          value={edit @limit}
          on.input={
            if undoing.is_browsers_own(event.input_type) {
              @limit = @typed
            } else {
              @typed = @limit
            }
          }
        />
        <span class="unit">"min"</span>
      </span>
    </label>
    <button data-tip="Gives any departure its own start on each date where that gains an offer and loses none.">
      "Rescue dates"
    </button>
  </form>
}
