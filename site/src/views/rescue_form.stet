// Rescues every date that a small shift can, for all departures at once.
import widgets/toasts
import ../draft
import ../rules/clock { span }
import ../rules/port
import ../rules/rescue_dates { Limit, max_limit, rescue_dates }
import ./inputs { NumberInput }

// It's none while the field holds anything else, and the form then can't be sent.
var limit: Limit? = 30

fn rescue() {
  minutes = @limit else return
  draft.change(it => {
    rescued = rescue_dates(edit it, minutes, port.season)
    starts = rescued.own_starts.with_noun("own start", "own starts")
    offers = rescued.offers_gained.with_noun("offer", "offers")
    toasts.show(
      if rescued.own_starts == 0 {
        "There's nothing to rescue within {span(minutes)}."
      } else {
        "Set {starts} and gained {offers}."
      }
    )
  })
}

pub view RescueForm() {
  <form class="rescue" on.submit={rescue()}>
    <NumberInput
      label="Shift by up to"
      unit="min"
      text={@limit.map(minutes => "{minutes}") else ""}
      required
      min={1}
      max={max_limit}
      value={edit @limit}
    />
    <button data-tip="Gives any departure its own start on each date where that gains an offer and loses none.">
      "Rescue dates"
    </button>
  </form>
}
