// A departure's section of the finished application: the visits that it serves, and the rest.
import fields
import extra/data_table
import ../draft
import ../rules/application { letter }
import ../rules/clock { span }
import ../rules/findings { Finding, findings_for }
import ../rules/moves { Effect }
import ../rules/port
import ../rules/trip { Run, Trip }
import ../shifts { Reach, Ways }
import ../wording
import ./times { AsStated, OnShip, OwnStart }

data Line { position: Int }
Line is fields.Fields

pub view SheetDeparture(run: Run) {
  live findings = findings_for(draft.current, run.departure, port.season)
  live offered = @findings.filter(finding => finding.is_offered())
  live missed = @findings.filter(finding => not finding.is_offered())

  name = "Departure {letter(run.departure)}"
  vehicle = wording.vehicle_name(draft.current.vehicle(run.vehicle))

  <section class="departure">
    <h3>
      <span class="letter">{letter(run.departure)}</span>
      <span>
        if draft.current.has_own_start(run.departure) { "Usually leaves at " } else { "Leaves at " }
        <AsStated time={run.start}/>
        " · {vehicle}, {run.seats.with_noun("seat", "seats")}, {span(run.turnaround)} turnaround"
      </span>
    </h3>
    <h4>"Offered at {@offered.size.with_noun("visit", "visits")}"</h4>
    if not @offered.is_empty() {
      <Visits
        class="offered"
        label="{name}, offered"
        findings={@offered}
        headings={["Leaves", "Back aboard", "All aboard"]}
      />
    }
    if not @missed.is_empty() {
      <h4>"Not offered at {@missed.size.with_noun("visit", "visits")}"</h4>
      <Visits
        class="missed"
        label="{name}, not offered"
        findings={@missed}
        headings={["Why not", "Smallest shift"]}
      />
    }
  </section>
}

// `headings` are the columns that follow the date and the ship.
view Visits(label: Str, findings: List<Finding>, headings: List<Text>, ...div) {
  live columns = (["Date", "Ship"] + headings).map(
    heading => data_table.column(heading, heading, cell_class: "wrap", has_data: false)
  )
  live lines = List.filled_by(findings.size, position => Line { position })
  live table = data_table.table(@lines, line => "{line.position}", @columns)

  <div ...>
    <data_table.Table table={@table} label={label}>
      view cell(line, heading) {
        if findings.get(line.position) is some(finding) {
          <Cell finding={finding} heading={heading}/>
        }
      }
    </data_table.Table>
  </div>
}

view Cell(finding: Finding, heading: Str) {
  visit = finding.visit

  match heading {
    "Date" => <span class="date">{wording.short_date(finding.date)}</span>
    "Ship" => <div class="two-lines">
      {visit.ship} if finding.is_shared { <small>"Seats shared with another ship"</small> }
      <OwnStart exception={finding.exception}/>
    </div>
    "Why not" => "{wording.why_not(draft.current.route, finding)}"
    else => if finding.verdict?.trip is some(trip) {
      <TripCell finding={finding} trip={trip} heading={heading}/>
    } else {
      "None"
    }
  }
}

view TripCell(finding: Finding, trip: Trip, heading: Str) {
  visit = trip.visit

  match heading {
    "Leaves" => <OnShip time={trip.start.on_ship(visit.offset)}/>
    "Back aboard" => <OnShip time={trip.back.done.on_ship(visit.offset)}/>
    "All aboard" => <OnShip time={visit.all_aboard}/>
    else => <div class="two-lines">
      {wording.result(finding)}
      if finding.remedy is :shift(_) { <Effects finding={finding}/> }
    </div>
  }
}

view Effects(finding: Finding) {
  live ways = shifts.ways_to_take(finding, draft.current)

  Ways { for_date, for_season } = @ways else return

  <EffectLine reach={:date} effect={for_date.effect}/>
  if for_season is some(move) { <EffectLine reach={:season} effect={move.effect}/> }
}

view EffectLine(reach: Reach, effect: Effect) {
  <small class="effect">"{reach.label}: {wording.effect(effect)}"</small>
}
