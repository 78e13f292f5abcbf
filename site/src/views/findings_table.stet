// How one departure fares at each visit of the season.
import fields
import icons { Icon }
import time
import extra/data_table
import ../rules/findings { Finding }
import ../rules/route { Route }
import ../wording
import ./day_bar { DayBar, Legend }
import ./scale { Ruler, whole_day }
import ./times { OnIsland, OwnStart }
import ./visit_dialog { VisitDialog }

type Outcome = offered | rescuable | out_of_reach | not_running

data Line { position: Int, date: time.Date, ship: Text, outcome: Outcome }
Line is fields.Fields

fn outcome_of(finding: Finding) -> Outcome {
  match finding.remedy {
    :not_needed => :offered
    :shift(_) => :rescuable
    :crowded_out | :hopeless => :out_of_reach
    :not_running => :not_running
  }
}

fn lines_of(findings: [Finding]) -> List<Line> {
  List.filled_by(findings.size, position => {
    finding = findings[position]
    Line { position, date: finding.date, ship: finding.visit.ship, outcome: outcome_of(finding) }
  })
}

pub view FindingsTable(route: Route, findings: List<Finding>) {
  // The position of the finding whose details are open.
  var opened: Int? = none
  live columns = [
    data_table.column("date", "Date"),
    data_table.column("ship", "Ship", filter: true),
    data_table.column("day", "The day", cell_class: "day-cell", has_data: false),
    data_table.column(
      "outcome",
      "Result",
      options: [
        data_table.FilterOption { value: "offered", label: "Offered" },
        data_table.FilterOption { value: "rescuable", label: "A shift would rescue it" },
        data_table.FilterOption { value: "out_of_reach", label: "Out of reach" },
        data_table.FilterOption { value: "not_running", label: "Not running" },
      ],
      cell_class: "wrap",
    ),
  ]
  live table =
    data_table.table(lines_of(findings), line => "{line.position}", @columns, default_sort: "date")

  <div class="tools">
    <h3>
      "Visit by visit "
      <small class="hint">"Choose one for its timetable, or to make an exception."</small>
    </h3>
    <div class="row">
      <data_table.Filter table={@table} field="outcome"/>
      <data_table.Filter table={@table} field="ship"/>
    </div>
  </div>
  <Legend/>
  <data_table.Table table={@table} label="Visits" class="findings">
    view header(index, column) {
      if column.field == "day" {
        <th scope="col" class="day-cell" aria-label={column.label}><Ruler scale={whole_day}/></th>
      } else {
        <data_table.Header table={@table} index={index} column={column}/>
      }
    }
    view cell(line, field) {
      <Cell
        route={route}
        finding={findings[line.position]}
        field={field}
        on.open={@opened = line.position}
      />
    }
  </data_table.Table>
  if @opened is some(position) {
    <VisitDialog route={route} finding={findings[position]} on.close={@opened = none}/>
  }
}

view Cell(route: Route, finding: Finding, field: Str, on.open) {
  visit = finding.visit

  match field {
    "date" => "{wording.short_date(finding.date)}"
    "ship" => <div class="two-lines">
      <button
        class="plain row-link ship-name"
        aria-label="{visit.ship}, {wording.short_date(finding.date)}"
        on.click={on.open()}
      >
        {visit.ship}
      </button>
      <small>{wording.quirks(visit)}</small>
      <OwnStart exception={finding.exception}/>
    </div>
    "day" => <DayBar finding={finding}/>
    else => <Result route={route} finding={finding}/>
  }
}

view Result(route: Route, finding: Finding) {
  <div class="result two-lines" data-outcome={outcome_of(finding).name}>
    <strong>
      match outcome_of(finding) {
        :offered => <Icon name={icons.check}/>
        :rescuable => <Icon name={icons.move_horizontal}/>
        :out_of_reach => <Icon name={icons.x}/>
        :not_running => <Icon name={icons.minus}/>
      }
      {wording.result(finding)}
    </strong>
    if finding.verdict is some(verdict) {
      <small>
        if verdict.is_offered() {
          "Aboard by " <OnIsland time={verdict.trip.back.done}/>
        } else {
          {wording.why_not(route, finding)}
        }
      </small>
    }
  </div>
}
