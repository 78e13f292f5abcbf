// Undo, redo, and the ways to keep or replace the whole application.
import browser
import icons { Icon }
import json
import uploads
import widgets/dialog
import widgets/menus { Menu, MenuItem }
import widgets/toasts
import ../draft
import ../rules/application { Application }
import ../rules/example { example }
import ../rules/saving
import ../screens
import ../undoing

// Undo is forgotten at a reload, so work of the person's own is replaced only after asking. If
// another tab changes it meanwhile, they're asked again.
fn replace_with(next: Application) {
  var may_go: List<Application> = [example, application.blank(), next]
  while not may_go.has(draft.latest()) {
    may_go.push(draft.current)
    is_sure = await dialog.confirm(
      "Replace this application?",
      detail: "To keep it, save a copy first.",
      accept: "Replace",
      is_destructive: true,
    )
    if not is_sure { return }
  }

  draft.change(it => it = copy next)
  screens.show_part(if next.tour.is_blank() { :tour } else { :stops })
}

action start_from(next: Application) {
  skip if running

  await replace_with(next)
}

action open_copy(file: File) {
  queue if running

  if await Files.read_text(file) is some(text) and saving.read(text) is some(opened) {
    await replace_with(opened)
  } else {
    toasts.show("That file isn't a saved application, so nothing has changed.", kind: :error)
  }
}

fn save_copy() {
  Files.download(File([json.encode(draft.current)], "shore-excursion.json"))
}

pub view Toolbar() {
  <div class="row">
    <button
      class="ghost icon"
      aria-label="Undo"
      data-tip="Undo"
      disabled={not draft.can_undo}
      on.click={undoing.go(:undo)}
    >
      <Icon name={icons.undo_2}/>
    </button>
    <button
      class="ghost icon"
      aria-label="Redo"
      data-tip="Redo"
      disabled={not draft.can_redo}
      on.click={undoing.go(:redo)}
    >
      <Icon name={icons.redo_2}/>
    </button>
    <button class="ghost" on.click={save_copy()}>"Save a copy"</button>
    <uploads.FileButton
      class="ghost"
      accept=".json"
      multiple={false}
      on.files={for file in value { open_copy(file) }}
    >
      "Open"
    </uploads.FileButton>
    <Menu class="ghost">
      view label() { "New" <Icon name={icons.chevron_down}/> }
      <MenuItem on.click={start_from(application.blank())}>"Blank application"</MenuItem>
      <MenuItem on.click={start_from(example)}>"The example tour"</MenuItem>
    </Menu>
  </div>
}
