// The page's frame. The rules are in rules/, what's been entered is in draft.stet, and the rest of
// what's drawn is in views/.
import widgets/dialog
import widgets/tabs
import widgets/toasts
import widgets/tooltips
import ./draft
import ./rules/example { example }
import ./screens { Screen }
import ./undoing
import ./views/masthead { Masthead }
import ./views/port_list { PortList }
import ./views/season_check { SeasonCheck }
import ./views/sheet { Sheet }
import ./views/toolbar { Toolbar }
import ./views/tour_form { TourForm }

view Page() {
  <div on.keydown={undoing.hear(event)} on.change={draft.end_step()} on.focusout={draft.end_step()}>
    <Masthead/>
    <main class="page-width"><Screens/></main>
    <dialog.ConfirmDialog/>
    <toasts.ToastList/>
    <tooltips.Tooltips/>
  </div>
}

view Screens() {
  <div class="top-bar">
    <tabs.Tabs
      id="screens"
      aria-label="Screens"
      items={Screen.all}
      selected={screens.screen}
      on.select={screens.show(value)}
    >
      view label(item) { {item.label} }
    </tabs.Tabs>
    if draft.current == example {
      <p class="hint example">
        "This is an example. Change anything, or choose New for a blank form."
      </p>
    }
    <Toolbar/>
  </div>
  if draft.is_unreadable {
    <p class="alert warning" role="alert">
      "The application that was saved in this browser couldn't be read, so this is the example."
    </p>
  }
  <tabs.Panel id="screens" class="screen">
    match screens.screen {
      :plan => <div class="desk"><TourForm/><SeasonCheck/></div>
      :ships => <PortList/>
      :sheet => <Sheet/>
    }
  </tabs.Panel>
}
