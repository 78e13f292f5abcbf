// The controls that the form's parts share. A number is taken only when it's finished, so that
// typing 500 doesn't leave 50 behind.
import icons { Icon }
import time { TimeOfDay }
import widgets/toasts
import ../rules/application { max_lines }
import ../rules/clock { IslandTime, island_time }

// `owner` tells apart the fields of different entries, for a screen reader.
pub view NumberField(
  label: Str,
  owner: Str,
  number: Int,
  most: Int,
  on.set: Int,
  least: Int = 0,
  unit: Str = "min",
) {
  // What has been typed and not yet finished.
  var typed: Text? = none

  // The browser doesn't finish an entry when the page is closed or reloaded.
  task finish_on_leaving {
    run while @typed is not none

    await Window.wait_for(["pagehide"])
    if copy @typed is some(text) { finish(text) }
  }

  fn finish(text: Str) {
    @typed = none
    if text.to_int() is some(entered) and least <= entered <= most { return on.set(entered) }

    toasts.show(
      "“{label}” takes a whole number from {least} to {most}, so it's still {number}.",
      kind: :warning,
    )
  }

  <label>
    {label}
    <span class="input">
      <input
        type="number"
        min={least}
        max={most}
        aria-label="{label}, {owner}"
        value={@typed else "{number}"}
        on.input={@typed = copy value}
        on.change={finish(value)}
        on.blur={@typed = none}
      />
      <span class="unit">{unit}</span>
    </span>
  </label>
}

// The browser reports a change at each digit, so `on.set` hears partial ones. They're kept from the
// page's own handler, which would end the step, and it ends when the focus leaves.
pub view TimeField(label: Str, owner: Str, at: IslandTime, on.set: IslandTime) {
  <label>
    {label} " (island time)"
    <input
      type="time"
      aria-label="{label} (island time), {owner}"
      value={TimeOfDay.from_ms_since_midnight(at.minutes * 60_000)}
      on.change={
        event.stop_propagation()
        on.set(island_time(value.hour, value.minute))
      }
    />
  </label>
}

pub view RemoveButton(owner: Str, on.remove) {
  <button type="button" class="ghost icon" aria-label="Remove {owner}" on.click={on.remove()}>
    <Icon name={icons.trash_2}/>
  </button>
}

// `count` is how many there are already.
pub view AddButton(noun: Str, count: Int, on.add) {
  if count < max_lines {
    <button type="button" on.click={on.add()}><Icon name={icons.plus}/>"Add a {noun}"</button>
  } else {
    <p class="hint">"The port's form has room for {max_lines} {noun}s."</p>
  }
}
