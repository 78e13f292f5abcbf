// Undo and Redo, by button or by key. The browser's own are refused, since they go back a key at a
// time, and know nothing of the page's other changes.
import browser
import widgets/shortcuts { Command }
import ./draft

pub type Direction = undo | redo

const commands = [
  Command { id: Direction.undo, label: "Undo", keys: "mod+z" },
  Command { id: Direction.redo, label: "Redo", keys: "mod+shift+z" },
]

var listener = shortcuts.Listener()

pub fn hear(key: KeyEvent) {
  // The listener would leave these keys to a text field.
  if @listener.press(KeyEvent { ..key, in_text_field: false }, commands) is some(direction) {
    go(direction)
  }
}

// An entry that's being typed is ended first, by leaving its field, as a click on a button does.
pub action go(direction: Direction) {
  queue if running

  // With nothing to redo, the entry goes on as one step.
  if direction == :redo and not draft.can_redo { return }

  if document.active_element?.as<HTMLInputElement>() is some(field) {
    was_blank_time = field.type == "time" and field.value.is_empty()
    field.blur()

    // A 12-hour field is blank after the 0 of 09:30, and drops that digit as it's left. If that was
    // the whole entry, there's no more to take back.
    is_taken_back = was_blank_time and not field.value.is_empty() and not draft.is_midway
    field.focus(prevent_scroll: true)
    if is_taken_back { return }
    await next_draw()
  }

  match direction {
    :undo => draft.undo()
    :redo => draft.redo()
  }
}

task refuse_browsers_own {
  document.on_beforeinput(event => if is_browsers_own(event.input_type) { event.prevent_default() })
}

// A script, such as an extension's, can run the browser's own without the page's being asked first.
// So each field that's typed in has to turn down such an edit too.
pub fn is_browsers_own(input_type: Str) -> Bool { input_type is "historyUndo" | "historyRedo" }
