// A departure's section of the finished application: the visits that it serves, and the rest.
import fields
import extra/data_table
import ../draft
import ../rules/application { letter }
import ../rules/clock { span }
import ../rules/findings { Finding, findings_for }
import ../rules/moves { Effect }
import ../rules/port
import ../rules/trip { Run }
import ../shifts { Reach, Ways }
import ../wording
import ./times { AsStated, OnShip, OwnStart }

table Column     | heading: Str {
  date           | "Date"
  ship           | "Ship"
  leaves         | "Leaves"
  back_aboard    | "Back aboard"
  all_aboard     | "All aboard"
  why_not        | "Why not"
  smallest_shift | "Smallest shift"
}

data Line { position: Int }
Line is fields.Fields

pub view SheetDeparture(run: Run) {
  live findings = findings_for(draft.current, run.departure, port.season)
  live offered = @findings.filter(finding => finding.is_offered())
  live missed = @findings.filter(finding => not finding.is_offered())

  name = "Departure {letter(run.departure)}"
  vehicle = wording.vehicle_name(draft.current.vehicle(run.vehicle))

  <section class="departure">
    <h3>
      <span class="letter">{letter(run.departure)}</span>
      <span>
        if draft.current.has_own_start(run.departure) { "Usually leaves at " } else { "Leaves at " }
        <AsStated time={run.start}/>
        " · {vehicle}, {run.seats.with_noun("seat", "seats")}, {span(run.turnaround)} turnaround"
      </span>
    </h3>
    <h4>"Offered at {@offered.size.with_noun("visit", "visits")}"</h4>
    if not @offered.is_empty() {
      <Visits
        class="offered"
        label="{name}, offered"
        findings={@offered}
        columns={[:date, :ship, :leaves, :back_aboard, :all_aboard]}
      />
    }
    if not @missed.is_empty() {
      <h4>"Not offered at {@missed.size.with_noun("visit", "visits")}"</h4>
      <Visits
        class="missed"
        label="{name}, not offered"
        findings={@missed}
        columns={[:date, :ship, :why_not, :smallest_shift]}
      />
    }
  </section>
}

view Visits(label: Str, findings: List<Finding>, columns: List<Column>, ...div) {
  live described =
    columns.map(it => data_table.column(it.name, it.heading, cell_class: "wrap", has_data: false))
  live lines = List.filled_by(findings.size, position => Line { position })
  live table = data_table.table(@lines, line => "{line.position}", @described)

  <div ...>
    <data_table.Table table={@table} label={label}>
      view cell(line, field) {
        if findings.get(line.position) is some(finding)
            and Column.from_name(field) is some(column) {
          <Cell finding={finding} column={column}/>
        }
      }
    </data_table.Table>
  </div>
}

view Cell(finding: Finding, column: Column) {
  visit = finding.visit

  match column {
    :date => <span class="date">{wording.short_date(finding.date)}</span>
    :ship => <div class="two-lines">
      {visit.ship} if finding.is_shared { <small>"Seats shared with another ship"</small> }
      <OwnStart exception={finding.exception}/>
    </div>
    :leaves => if finding.offer() is some(trip) {
      <OnShip time={trip.start.on_ship(visit.offset)}/>
    }
    :back_aboard => if finding.offer() is some(trip) {
      <OnShip time={trip.back.done.on_ship(visit.offset)}/>
    }
    :all_aboard => <OnShip time={visit.all_aboard}/>
    :why_not => "{wording.why_not(draft.current.route, finding)}"
    :smallest_shift if finding.remedy == :not_running => "None"
    :smallest_shift => <div class="two-lines">
      {wording.result(finding)}
      if finding.remedy is :shift(_) { <Effects finding={finding}/> }
    </div>
  }
}

view Effects(finding: Finding) {
  live ways = shifts.ways_to_take(finding, draft.current)

  Ways { for_date, for_season } = @ways else return

  <EffectLine reach={:date} effect={for_date.effect}/>
  if for_season is some(move) { <EffectLine reach={:season} effect={move.effect}/> }
}

view EffectLine(reach: Reach, effect: Effect) {
  <small class="effect">"{reach.label}: {wording.effect(effect)}"</small>
}
