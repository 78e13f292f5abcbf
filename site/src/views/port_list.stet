// The port's list of visits, as it's published and on the island's clock.
import fields
import time
import extra/data_table { DataTable }
import ../rules/clock { glue }
import ../rules/port
import ../rules/visit { Visit, pier_walk, safety_margin }
import ../wording
import ./times { OnIsland, OnShip }

// The times are minutes on the island's clock, which is what the columns sort by.
data Line {
  id: Int,
  date: time.Date,
  ship: Text,
  offset: Int,
  opens: Int,
  closes: Int,
  deadline: Int,
}

Line is fields.Fields

const visits: List<Visit> = port.season.flat_map(day => day.visits)

const lines: List<Line> =
  port.season.flat_map(day => day.visits.map(visit => line_for(day.date, visit)))

fn line_for(date: time.Date, visit: Visit) -> Line {
  Line {
    id: visit.id,
    date,
    ship: visit.ship,
    offset: visit.offset,
    opens: visit.opens().minutes,
    closes: visit.closes().minutes,
    deadline: visit.deadline().minutes,
  }
}

pub view PortList() {
  live columns = [
    data_table.column("date", "Date"),
    data_table.column("ship", "Ship", filter: true),
    data_table.column("offset", "Ship's clock"),
    data_table.column("opens", "First off"),
    data_table.column("closes", "All aboard"),
    data_table.column("deadline", "Back aboard by"),
    data_table.column("landing", "Getting ashore", has_data: false),
  ]
  live table = data_table.table(lines, line => "{line.id}", @columns, default_sort: "date")

  <section class="panel">
    <h2>"Ships' visits in {port.year}"</h2>
    <p class="muted">
      "Ships publish their times on their own clocks, so each is turned into island time before "
      "anything is compared. The port's safety margin is {safety_margin}{glue}minutes, and it allows "
      "{pier_walk}{glue}minutes each way to walk along the pier. All of your departures share the seats "
      "that a ship holds for you in each shuttle boat."
    </p>
    <div><data_table.Filter table={@table} field="ship"/></div>
    <data_table.Table table={@table} label="Ships' visits">
      view cell(line, field) {
        <Cell date={line.date} visit={visits[line.id]} field={field}/>
      }
    </data_table.Table>
  </section>
}

view Cell(date: time.Date, visit: Visit, field: Str) {
  match field {
    "date" => "{wording.short_date(date)}"
    "ship" => <strong>{visit.ship}</strong>
    "offset" => "{clock.describe_offset(visit.offset)}"
    "opens" => <div class="two-lines">
      <OnShip time={visit.first_off}/><OnIsland time={visit.opens()}/>
    </div>
    "closes" => <div class="two-lines">
      <OnShip time={visit.all_aboard}/><OnIsland time={visit.closes()}/>
    </div>
    "deadline" => <strong><OnIsland time={visit.deadline()}/></strong>
    else => "{wording.landing(visit.landing)}"
  }
}
