// The departures side by side, and the whole season for the one that's chosen.
import widgets/tabs
import ../draft
import ../rules/application { letter }
import ../rules/findings { findings_for }
import ../rules/port
import ../rules/totals { count_for }
import ../rules/trip { Run }
import ../wording
import ./findings_table { FindingsTable }
import ./rescue_form { RescueForm }
import ./shift_list { ShiftList }
import ./start_chart { StartChart }
import ./times { AsStated }

pub view SeasonCheck() {
  live is_empty = draft.current.route.stops.is_empty() or draft.chosen is none

  <section class="panel">
    <div class="heading">
      <h2>"The season, departure by departure"</h2>
      if not @is_empty { <RescueForm/> }
    </div>
    if @is_empty {
      <p class="empty">
        "Add a stop, a vehicle and a departure, and you'll see here which visits they can serve."
      </p>
    } else if draft.chosen is some(run) {
      <tabs.Tabs
        id="departures"
        class="departures"
        aria-label="Departure to check"
        items={draft.runs.map(it => it.departure)}
        selected={run.departure}
        on.select={draft.choose(value)}
      >
        view label(departure) {
          if draft.runs.first_where(it => it.departure == departure) is some(found) {
            <Summary run={found}/>
          }
        }
      </tabs.Tabs>
      <tabs.Panel id="departures" class="chosen"><Season run={run}/></tabs.Panel>
    }
  </section>
}

view Summary(run: Run) {
  <span class="letter">{letter(run.departure)}</span>
  <span class="two-lines">
    <strong><AsStated time={run.start}/></strong>
    <small>{wording.vehicle_name(draft.current.vehicle(run.vehicle))}</small>
  </span>
  <span class="two-lines score">
    <strong>"{count_for(draft.offers, run.departure)}"</strong>
    <small>"of {port.visit_count}"</small>
  </span>
  <Strip departure={run.departure}/>
}

// The season at a glance, with a mark for each visit.
view Strip(departure: Int) {
  <span class="strip" aria-hidden="true">
    for visit in 0..port.visit_count {
      <i
        class.is-offered={draft.offers.any(
          it => it.run.departure == departure and it.visit.id == visit
        )}
      ></i>
    }
  </span>
}

view Season(run: Run) {
  live findings = findings_for(draft.current, run.departure, port.season)

  <div class="what-if">
    <StartChart run={run}/>
    <ShiftList run={run} findings={@findings}/>
  </div>
  <FindingsTable route={draft.current.route} findings={@findings}/>
}
