// The application that's being filled in, which is saved in the browser.
import storage
import ./rules/application
import ./rules/example { example }
import ./rules/port
import ./rules/season

live store = storage.slot("application", example, from_text: application.read)

// The departure that the season is shown for. If it's removed, the first one is shown.
var chosen_id = 0

pub live current = @store.value
pub live runs = @current.runs()
pub live offers = season.offers(@current, port.season)
pub live chosen = @runs.get(@runs.find_where(run => run.departure == @chosen_id) else 0)

pub fn choose(departure: Int) { @chosen_id = departure }
