import widgets/dialog
import widgets/tabs
import widgets/toasts
import ./views/masthead { Masthead }
import ./views/port_list { PortList }
import ./views/season_check { SeasonCheck }
import ./views/tour_form { TourForm }

table Screen | label: Str {
  plan       | "Plan the tour"
  ships      | "Ships' visits"
}

var screen = Screen.plan

view Page() {
  <Masthead/>
  <main class="page-width">
    <div class="top-bar">
      <tabs.Tabs
        id="screens"
        aria-label="Screens"
        items={Screen.all}
        selected={@screen}
        on.select={@screen = value}
      >
        view label(item) { {item.label} }
      </tabs.Tabs>
    </div>
    <tabs.Panel id="screens" class="screen">
      match @screen {
        :plan => <div class="desk"><TourForm/><SeasonCheck/></div>
        :ships => <PortList/>
      }
    </tabs.Panel>
  </main>
  <dialog.ConfirmDialog/>
  <toasts.ToastList/>
}
