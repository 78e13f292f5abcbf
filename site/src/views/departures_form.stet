import ../draft
import ../rules/application { Departure, letter }
import ../rules/clock { WhoseClock }
import ../rules/exceptions { Exception }
import ../rules/overlap { rival_of }
import ../rules/port
import ../rules/trip { Run }
import ../wording
import ./inputs { AddButton, RemoveButton, StatedTimeField }
import ./times { AsStated, OnIsland }

fn serves_a_ship(exception: Exception) -> Bool {
  day = port.day_on(exception.date) else panic("an exception's date has no ship")
  draft.offers.any(it => it.run.departure == exception.departure and day.visits.has(it.visit))
}

fn add_departure() {
  draft.change(it => if it.add_departure() is some(id) { draft.choose(id) })
}

pub view DeparturesForm() {
  <div class="part" tabindex="-1">
    <p class="hint">
      "A departure leaves the pier at this usual start, except on a date where you give it its own "
      "start or it doesn't run. Choose a visit to make such an exception."
    </p>
    for run in draft.runs key run.departure { <DepartureFields run={run}/> }
    if draft.current.vehicles.is_empty() {
      <p class="empty">"Add a vehicle first."</p>
    } else {
      <AddButton noun="departure" count={draft.runs.size} on.add={add_departure()}/>
    }
  </div>
}

view DepartureFields(run: Run) {
  id = run.departure
  name = "departure {letter(id)}"
  exceptions = draft.current.exceptions_of(id)

  <div class="entry boxed">
    <div class="title">
      <span class="letter">{letter(id)}</span>
      <span class="hint">
        if draft.current.has_own_start(id) {
          "Usually back at the pier "
        } else {
          "Back at the pier "
        }
        <AsStated time={run.start.plus(draft.current.route.duration())}/>
      </span>
      <RemoveButton owner={name} on.remove={draft.change(it => it.remove_departure(id))}/>
    </div>
    <StatedTimeField
      label="Leaves"
      owner={name}
      at={run.start}
      on.set={draft.move_departure(id, value, is_partial: true)}
    />
    <label>
      "Clock"
      <select
        aria-label="Clock, {name}"
        value={run.start.clock}
        on.change={draft.change_departure(id, it => it.start.clock = value)}
      >
        for whose in WhoseClock.all { <option value={whose.name}>{whose.label}</option> }
      </select>
    </label>
    if run.start.clock == :ship {
      <p class="whole hint">
        "Passengers leave when their ship's clock shows this time, so two ships whose clocks differ "
        "can't share a tour."
      </p>
    }
    <label class="whole">
      "Vehicle"
      <select
        aria-label="Vehicle, {name}"
        value={draft.current.vehicle(run.vehicle).id}
        on.change={draft.change_departure(id, it => it.vehicle = value)}
      >
        for vehicle in draft.current.vehicles {
          <option value={vehicle.id}>{wording.vehicle_name(vehicle)}</option>
        }
      </select>
    </label>
    <Overlap run={run}/>
    if not exceptions.is_empty() {
      <ul class="whole exceptions" aria-label="Exceptions, {name}">
        for exception in exceptions key exception.date { <ExceptionLine exception={exception}/> }
      </ul>
    }
  </div>
}

view Overlap(run: Run) {
  (rival, visits) = rival_of(run, draft.current, port.season) else return
  other = letter(rival.departure)

  <p class="whole hint warning overlap">
    if run.start.clock == :island and rival.start.clock == :island {
      "This overlaps departure {other} in the same vehicle. On dates when both keep their usual "
      "starts, it's offered only if {other} isn't."
    } else {
      "At {visits} of the {port.visit_count} visits, this overlaps departure {other} in the same "
      "vehicle. If both keep their usual starts there, it's offered only if {other} isn't."
    }
  </p>
}

view ExceptionLine(exception: Exception) {
  date = wording.short_date(exception.date)

  <li>
    <strong>{date}</strong>
    <span class="two-lines">
      match exception.instead {
        :own_start(start) => {
          <OnIsland time={start}/>
          if not serves_a_ship(exception) {
            <span class="warning">"This start serves no ship."</span>
          }
        }
        :not_running => "Not running"
      }
    </span>
    <RemoveButton
      owner="the exception on {date}, departure {letter(exception.departure)}"
      on.remove={draft.change(it => it.remove_exception(exception.departure, exception.date))}
    />
  </li>
}
