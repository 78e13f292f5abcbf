// The application that's being filled in, which is saved in the browser.
import storage
import ./rules/application { Application, Departure, Vehicle }
import ./rules/clock { IslandTime }
import ./rules/example { example }
import ./rules/port
import ./rules/route { Stop }
import ./rules/season

live store = storage.slot("application", example, from_text: application.read)

// The departure that the season is shown for. If it's removed, the first one is shown.
var chosen_id = 0

pub live current = @store.value
pub live runs = @current.runs()
pub live offers = season.offers(@current, port.season)
pub live chosen = @runs.get(@runs.find_where(run => run.departure == @chosen_id) else 0)

pub fn choose(departure: Int) { @chosen_id = departure }

// Every edit goes through here.
pub fn change(make_change: fn(edit Application)) {
  var next = copy @current
  make_change(edit next)
  if next != @current { @store.set(next) }
}

pub fn change_stop(id: Int, make_change: fn(edit Stop)) {
  change(it => if edit it.route.stops.first_where(stop => stop.id == id) is some(stop) {
    make_change(edit stop)
  })
}

pub fn change_vehicle(id: Int, make_change: fn(edit Vehicle)) {
  change(it => if edit it.vehicles.first_where(vehicle => vehicle.id == id) is some(vehicle) {
    make_change(edit vehicle)
  })
}

// The season is then shown for that departure, so that the change can be seen.
pub fn change_departure(id: Int, make_change: fn(edit Departure)) {
  change(
    it => if edit it.departures.first_where(departure => departure.id == id) is some(departure) {
      make_change(edit departure)
    }
  )
  choose(id)
}

pub fn move_departure(id: Int, start: IslandTime) { change_departure(id, it => it.start = start) }
