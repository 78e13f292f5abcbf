// The controls that the form's parts share. Each takes its entry as it's typed, so nothing is lost
// if the page is closed, and nothing moves under a click that takes the focus away. So what
// `on.set` hears is a partial change.
import icons { Icon }
import time { TimeOfDay }
import widgets/toasts
import ../rules/application { max_lines }
import ../rules/clock { IslandTime, StatedTime }

// Every text and number is typed in one of these. `text` is what it goes back to if the browser's
// own Undo changes it, which undoing.stet sees to.
view Input(text: Str, ...input) {<input ... data-text={text}/>}

pub view TextField(text: Str, on.set: Text, ...input) {
  <Input ... text={text} value={text} on.input={on.set(value)}/>
}

pub view NumberInput(label: Str, unit: Str, text: Str, ...input) {
  <label>
    {label}
    <span class="input">
      <Input ... type="number" text={text}/>
      <span class="unit">{unit}</span>
    </span>
  </label>
}

// What's being typed in a number's field, and the number that it had before.
data Entry { text: Text, before: Int }

// `owner` tells apart the fields of different entries, for a screen reader. `on.finish` hears that
// an entry has ended.
pub view NumberField(
  label: Str,
  owner: Str,
  number: Int,
  most: Int,
  on.set: Int,
  on.finish,
  least: Int = 0,
  unit: Str = "min",
) {
  var entry: Entry? = none

  fn accepted(text: Str) -> Int? {
    entered = try text.to_int()
    if least <= entered <= most { entered } else { none }
  }

  // Text that's refused puts the old number back, so that typing 500 doesn't leave 50 behind.
  fn take_text(text: Str) {
    before = @entry?.before else number
    @entry = Entry { text, before }
    on.set(accepted(text) else before)
  }

  fn finish() {
    Entry { text, before } = @entry.take() else return
    on.finish()
    if accepted(text) is not none { return }

    toasts.show(
      "“{label}” takes a whole number from {least} to {most}, so it's still {before}.",
      kind: :warning,
    )
  }

  shown = @entry?.text else "{number}"

  <NumberInput
    label={label}
    unit={unit}
    text={shown}
    min={least}
    max={most}
    aria-label="{label}, {owner}"
    value={shown}
    on.input={take_text(value)}
    on.change={finish()}
    on.blur={finish()}
  />
}

pub view TimeField(label: Str, owner: Str, at: IslandTime, on.set: IslandTime, note: Str? = none) {
  <StatedTimeField
    label={label}
    owner={owner}
    at={at.stated()}
    note={note}
    on.set={on.set(IslandTime { minutes: value.minutes })}
  />
}

// The browser reports a change at each digit. That's kept from the page's own handler, which would
// end the step to undo, so the step lasts until the focus leaves.
pub view StatedTimeField(
  label: Str,
  owner: Str,
  at: StatedTime,
  on.set: StatedTime,
  note: Str? = none,
) {
  <label>
    {label} " ({at.clock.name} time)"
    <input
      type="time"
      aria-label="{label} ({at.clock.name} time), {owner}"
      aria-description={note}
      value={TimeOfDay.from_ms_since_midnight(at.minutes * 60_000)}
      on.change={
        event.stop_propagation()
        on.set(StatedTime { ..at, minutes: value.hour * 60 + value.minute })
      }
    />
    if note is some(text) { <small class="note">{text}</small> }
  </label>
}

pub view RemoveButton(owner: Str, on.remove) {
  <button type="button" class="ghost icon" aria-label="Remove {owner}" on.click={on.remove()}>
    <Icon name={icons.trash_2}/>
  </button>
}

// `count` is how many there are already.
pub view AddButton(noun: Str, count: Int, on.add) {
  if count < max_lines {
    <button type="button" on.click={on.add()}><Icon name={icons.plus}/>"Add a {noun}"</button>
  } else {
    <p class="hint">"The port's form has room for {max_lines} {noun}s."</p>
  }
}
