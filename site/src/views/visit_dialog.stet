// One departure at one visit, step by step and on both clocks.
import fields
import icons { Icon }
import extra/data_table { Query }
import widgets/dialog { Dialog }
import ../draft
import ../rules/application { letter }
import ../rules/clock { Offset, span }
import ../rules/findings { Finding }
import ../rules/moves { Effect }
import ../rules/route { Route, weekday_of }
import ../rules/visit { safety_margin }
import ../shifts { Reach, Ways }
import ../timetable { Event }
import ../wording
import ./day_bar { DayBar }
import ./exception_fields { ExceptionFields }
import ./scale { Ruler, whole_day }
import ./times { OnIsland, OnShip }

pub view VisitDialog(route: Route, finding: Finding, on.close) {
  visit = finding.visit

  <Dialog
    class="visit"
    aria-label="{visit.ship}, {wording.short_date(finding.date)}"
    on.close={on.close()}
  >
    <div class="heading">
      <div>
        <h2>"{visit.ship}, {wording.short_date(finding.date)}"</h2>
        <p class="hint">
          "Ship's clock: {clock.describe_offset(visit.offset)}. {wording.landing(visit.landing)}."
        </p>
      </div>
      <button class="ghost icon" aria-label="Close" on.click={on.close()}>
        <Icon name={icons.x}/>
      </button>
    </div>
    <ExceptionFields departure={finding.departure} date={finding.date} offset={visit.offset}/>
    <Ruling route={route} finding={finding} on.move={on.close()}/>
    <div>
      <Ruler scale={whole_day}/>
      <DayBar finding={finding}/>
      <Ruler scale={whole_day} ship_offset={visit.offset}/>
    </div>
    if finding.verdict is some(verdict) {
      <Timetable
        events={timetable.events(route, weekday_of(finding.date), verdict.trip)}
        offset={visit.offset}
      />
    }
  </Dialog>
}

view Ruling(route: Route, finding: Finding, on.move) {
  departure = "Departure {letter(finding.departure)}"

  <div class="ruling" class.is-offered={finding.is_offered()}>
    if finding.offer() is some(trip) {
      <p>
        <strong>"{departure} is offered. "</strong>
        if finding.is_shared {
          "Its {trip.run.seats} seats are shared with the day's other ship. "
        } else {
          "All {trip.run.seats} seats can be sold. "
        }
        "Everyone is back "
        "{span(trip.back.done.minutes_until(trip.visit.closes()))} before all aboard, and the port asks for {span(safety_margin)}."
      </p>
    } else {
      <p>
        <strong>"{departure} isn't offered. "</strong>
        "{wording.why_not(route, finding)}."
      </p>
    }
    match finding.remedy {
      :not_needed | :not_running => {}
      :shift(_) => <SmallestShift finding={finding} on.move={on.move()}/>
      :crowded_out => <p>
        "By itself it could serve this visit, but at every start that suits, another departure needs its vehicle or its seats in the boats."
      </p>
      :hopeless => <p>
        "No start time fits this visit. Only a change to the tour or its vehicle could help."
      </p>
    }
  </div>
}

view SmallestShift(finding: Finding, on.move) {
  live ways = shifts.ways_to_take(finding, draft.current)

  Ways { for_date, for_season } = @ways else return

  <p>
    "{wording.result(finding)}, at "
    <OnIsland time={for_date.start}/>
    if finding.remedy == :shift(0) {
      ". The day's ships then have one start between them."
    } else {
      ". That's the smallest shift that rescues it."
    }
  </p>
  <Way
    reach={:date}
    effect={for_date.effect}
    on.choose={
      shifts.take_for_date(for_date)
      on.move()
    }
  />
  if for_season is some(move) {
    <Way
      reach={:season}
      effect={move.effect}
      on.choose={
        shifts.take_for_season(move)
        on.move()
      }
    />
  }
}

view Way(reach: Reach, effect: Effect, on.choose) {
  <div class="way">
    <button class="small" on.click={on.choose()}>{reach.label}</button>
    <span class.loses={effect.lost > 0}>{wording.effect(effect)}</span>
  </div>
}

data Line { position: Int }
Line is fields.Fields

// A table shows one page of its rows, and this one has no buttons to turn to the next. So its page
// has room for any timetable, even one with a boat each way for each of 120 passengers.
const one_page = Query { page_size: 1000 }

view Timetable(events: List<Event>, offset: Offset) {
  live columns = [
    data_table.column("what", "What happens", cell_class: "wrap", has_data: false),
    data_table.column("when", "When", has_data: false),
  ]
  live lines = List.filled_by(events.size, position => Line { position })
  live table = data_table.table(@lines, line => "{line.position}", @columns, one_page)

  <data_table.Table table={@table} label="Timetable" cards={false} class="timetable">
    view cell(line, field) {
      step = events.get(line.position) else return
      match field {
        "what" => <span class="event" class.problem={step.is_problem} data-leg={step.leg.name}>
          {step.what}
        </span>
        else => <span class="when">
          <OnIsland time={step.at}/><OnShip time={step.at.on_ship(offset)}/>
        </span>
      }
    }
  </data_table.Table>
}
