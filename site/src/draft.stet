// The application that's being filled in, which is saved in the browser.
import storage
import ./rules/application { Application }
import ./rules/example { example }
import ./rules/port
import ./rules/route { Stop }
import ./rules/season

live store = storage.slot("application", example, from_text: application.read)

// The departure that the season is shown for. If it's removed, the first one is shown.
var chosen_id = 0

pub live current = @store.value
pub live runs = @current.runs()
pub live offers = season.offers(@current, port.season)
pub live chosen = @runs.get(@runs.find_where(run => run.departure == @chosen_id) else 0)

pub fn choose(departure: Int) { @chosen_id = departure }

// Every edit goes through here.
pub fn change(make_change: fn(edit Application)) {
  var next = copy @current
  make_change(edit next)
  if next != @current { @store.set(next) }
}

pub fn change_stop(id: Int, make_change: fn(edit Stop)) {
  change(it => if edit it.route.stops.first_where(stop => stop.id == id) is some(stop) {
    make_change(edit stop)
  })
}
