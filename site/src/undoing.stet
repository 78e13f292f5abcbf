// Undo and Redo, by button or by key. The browser's own are refused, since they go back a key at a
// time, and know nothing of the page's other changes.
import browser
import widgets/shortcuts { Command }
import ./draft

pub type Direction = undo | redo

const commands = [
  Command { id: Direction.undo, label: "Undo", keys: "mod+z" },
  Command { id: Direction.redo, label: "Redo", keys: "mod+shift+z" },
]

var listener = shortcuts.Listener()

pub fn hear(key: KeyEvent) {
  // The listener would leave these keys to a text field.
  if @listener.press(KeyEvent { ..key, in_text_field: false }, commands) is some(direction) {
    go(direction)
  }
}

// An entry that's being typed is ended first, so that it's undone whole.
pub action go(direction: Direction) {
  queue if running

  // With nothing to redo, the entry goes on as one step.
  if direction == :redo and not draft.can_redo { return }

  if document.active_element?.as<HTMLInputElement>() is some(field) {
    if end_entry(field) == :taken_back { return }
    await next_draw()
  }

  match direction {
    :undo => draft.undo()
    :redo => draft.redo()
  }
}

type Ending = kept | taken_back

// Leaves the field, as a click on a button would, and returns to it. A 12-hour field is blank after
// the 0 of 09:30, and drops that digit as it's left. If that was the whole entry, leaving has
// already taken it back.
fn end_entry(field: HTMLInputElement) -> Ending {
  was_blank_time = field.type == "time" and field.value.is_empty()
  field.blur()
  is_taken_back = was_blank_time and not field.value.is_empty() and not draft.is_midway
  field.focus(prevent_scroll: true)
  if is_taken_back { :taken_back } else { :kept }
}

task refuse_browsers_own {
  document.on_beforeinput(event => if is_browsers_own(event) { event.prevent_default() })

  // A script, such as an extension's, can run them without the page's being asked first.
  document.on_input(event => if is_browsers_own(event) { turn_down(event) }, capture: true)
}

// No field hears of the edit. One from views/inputs.stet gets its text back, and loses any
// complaint about the text that has gone.
fn turn_down(event: Event) {
  event.stop_propagation()
  field = event.target?.as<HTMLInputElement>() else return
  field.value = field.get_attribute("data-text") else return
  field.set_custom_validity("")
}

fn is_browsers_own(event: Event) -> Bool {
  event.as<InputEvent>()?.input_type is some("historyUndo" | "historyRedo")
}
