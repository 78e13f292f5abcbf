// One departure at one visit, step by step and on both clocks.
import fields
import icons { Icon }
import extra/data_table { Query }
import widgets/dialog { Dialog }
import widgets/toasts
import ../draft
import ../rules/application { letter }
import ../rules/clock { Offset, span }
import ../rules/exceptions { Exception }
import ../rules/route { Route, weekday_of }
import ../rules/season { Finding }
import ../rules/visit { safety_margin }
import ../shifts { Way }
import ../timetable { Event }
import ../wording
import ./day_bar { DayBar }
import ./exception_fields { ExceptionFields }
import ./scale { Ruler, whole_day }
import ./shift_list { move_for_season }
import ./times { AsStated, OnIsland, OnShip }

pub view VisitDialog(route: Route, finding: Finding, on.close) {
  visit = finding.visit

  <Dialog
    class="visit"
    aria-label="{visit.ship}, {wording.short_date(finding.date)}"
    on.close={on.close()}
  >
    <div class="heading">
      <div>
        <h2>"{visit.ship}, {wording.short_date(finding.date)}"</h2>
        <p class="hint">
          "Ship's clock: {clock.describe_offset(visit.offset)}. {wording.landing(visit.landing)}."
        </p>
      </div>
      <button class="ghost icon" aria-label="Close" on.click={on.close()}>
        <Icon name={icons.x}/>
      </button>
    </div>
    <ExceptionFields departure={finding.departure} date={finding.date} offset={visit.offset}/>
    <Ruling route={route} finding={finding} on.move={on.close()}/>
    <div>
      <Ruler scale={whole_day}/>
      <DayBar finding={finding}/>
      <Ruler scale={whole_day} ship_offset={visit.offset}/>
    </div>
    if finding.verdict is some(verdict) {
      <Timetable
        events={timetable.events(route, weekday_of(finding.date), verdict.trip)}
        offset={visit.offset}
      />
    }
  </Dialog>
}

view Ruling(route: Route, finding: Finding, on.move) {
  departure = "Departure {letter(finding.departure)}"

  <div class="ruling" class.is-offered={finding.is_offered()}>
    if finding.offer() is some(trip) {
      <p>
        <strong>"{departure} is offered. "</strong>
        if finding.is_shared {
          "Its {trip.run.seats} seats are shared with the day's other ship. "
        } else {
          "All {trip.run.seats} seats can be sold. "
        }
        "Everyone is back "
        "{span(trip.back.done.minutes_until(trip.visit.closes()))} before all aboard, and the port asks for {span(safety_margin)}."
      </p>
    } else {
      <p>
        <strong>"{departure} isn't offered. "</strong>
        "{wording.why_not(route, finding)}."
      </p>
    }
    match finding.remedy {
      :not_needed | :not_running => {}
      :shift(_) => <Ways finding={finding} on.move={on.move()}/>
      :crowded_out => <p>
        "By itself it could serve this visit, but at every start that suits, another departure needs its vehicle or its seats in the boats."
      </p>
      :hopeless => <p>
        "No start time fits this visit. Only a change to the tour or its vehicle could help."
      </p>
    }
  </div>
}

view Ways(finding: Finding, on.move) {
  live ways = shifts.ways_to_take(finding, draft.current)

  fn take_shift(way: Way) {
    (departure, date, start) = (finding.departure, finding.date, way.move.start)
    match way.reach {
      :date => {
        day = wording.short_date(date)
        toasts.show("On {day}, departure {letter(departure)} now leaves at {start.text()}.")
        draft.change(it => it.set_exception(Exception {
          departure,
          date,
          instead: :own_start(start.on_island(finding.visit.offset)),
        }))
      }
      :season => move_for_season(departure, start)
    }

    on.move()
  }

  move = @ways.first()?.move else return

  <p>
    "{wording.result(finding)}, at "
    <AsStated time={move.start}/>
    if move.minutes == 0 {
      ". The day's ships then have one start between them."
    } else {
      ". That's the smallest shift that rescues it."
    }
  </p>
  for way in @ways {
    <div class="way">
      <button class="small" on.click={take_shift(way)}>{way.reach.label}</button>
      <span class.loses={way.move.lost > 0}>{wording.effect(way.move)}</span>
    </div>
  }
}

data Line { position: Int }
Line is fields.Fields

view Timetable(events: List<Event>, offset: Offset) {
  live columns = [
    data_table.column("what", "What happens", cell_class: "wrap", has_data: false),
    data_table.column("when", "When", has_data: false),
  ]
  live lines = List.filled_by(events.size, position => Line { position })
  live table =
    data_table.table(@lines, line => "{line.position}", @columns, Query { page_size: 1000 })

  <data_table.Table table={@table} label="Timetable" cards={false} class="timetable">
    view cell(line, field) {
      step = events.get(line.position) else return
      match field {
        "what" => <span class="event" class.problem={step.is_problem} data-leg={step.leg.name}>
          {step.what}
        </span>
        else => <span class="when">
          <OnIsland time={step.at}/><OnShip time={step.at.on_ship(offset)}/>
        </span>
      }
    }
  </data_table.Table>
}
