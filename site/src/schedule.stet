// The offers as a spreadsheet, to hand in with the application.
import csv
import ./rules/application { Application, letter }
import ./rules/findings { Finding, findings_for }
import ./rules/port
import ./rules/trip { Trip }
import ./wording

const headings: List<Text> = [
  "Date", "Ship", "Departure", "Vehicle", "Seats", "Shared with another ship", "Leaves the pier",
  "Leaves, by the ship's clock", "Back aboard", "Back aboard, by the ship's clock", "All aboard",
  "Own start",
]

pub fn as_csv(application: Application) -> Text {
  findings = application.departures.flat_map(it => findings_for(application, it.id, port.season))
  offered = findings.filter_map(finding => finding.offer().map(trip => (finding, trip)))
  var out = csv.Writer.for_people(',')
  out.write_row(headings)
  for (finding, trip) in offered.sorted_by(
    ((_, trip)) => (trip.visit.id, trip.run.rank(trip.visit.offset))
  ) {
    out.write_row(cells(application, finding, trip))
  }

  out.take_text()
}

fn cells(application: Application, finding: Finding, trip: Trip) -> List<Text> {
  (run, visit) = (trip.run, trip.visit)
  [
    "{finding.date}",
    visit.ship,
    letter(run.departure),
    wording.vehicle_name(application.vehicle(run.vehicle)),
    "{run.seats}",
    if finding.is_shared { "yes" } else { "no" },
    trip.start.text(),
    trip.start.on_ship(visit.offset).text(),
    trip.back.done.text(),
    trip.back.done.on_ship(visit.offset).text(),
    visit.all_aboard.text(),
    if finding.exception is some(:own_start(_)) { "yes" } else { "no" },
  ]
}
