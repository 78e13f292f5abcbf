import ../draft
import ../rules/application { Departure, letter }
import ../rules/trip { Run }
import ../wording
import ./inputs { AddButton, RemoveButton, TimeField }
import ./times { OnIsland }

fn add_departure() {
  draft.change(it => if it.add_departure() is some(id) { draft.choose(id) })
}

pub view DeparturesForm() {
  <div class="part" tabindex="-1">
    <p class="hint">"A departure leaves the pier at the same island time all season."</p>
    for run in draft.runs key run.departure { <DepartureFields run={run}/> }
    if draft.current.vehicles.is_empty() {
      <p class="empty">"Add a vehicle first."</p>
    } else {
      <AddButton noun="departure" count={draft.runs.size} on.add={add_departure()}/>
    }
  </div>
}

view DepartureFields(run: Run) {
  id = run.departure
  name = "departure {letter(id)}"

  <div class="entry boxed">
    <div class="title">
      <span class="letter">{letter(id)}</span>
      <span class="hint">
        "Back at the pier " <OnIsland time={run.start.plus(draft.current.route.duration())}/>
      </span>
      <RemoveButton owner={name} on.remove={draft.change(it => it.remove_departure(id))}/>
    </div>
    <TimeField
      label="Leaves"
      owner={name}
      at={run.start}
      on.set={draft.move_departure(id, value, is_partial: true)}
    />
    <label>
      "Vehicle"
      <select
        aria-label="Vehicle, {name}"
        value={draft.current.vehicle(run.vehicle).id}
        on.change={draft.change_departure(id, it => it.vehicle = value)}
      >
        for vehicle in draft.current.vehicles {
          <option value={vehicle.id}>{wording.vehicle_name(vehicle)}</option>
        }
      </select>
    </label>
    if draft.current.rival_of(run) is some(rival) {
      <p class="whole hint warning overlap">
        "This overlaps departure {letter(rival.departure)} in the same vehicle, so it's offered only on "
        "days when {letter(rival.departure)} isn't."
      </p>
    }
  </div>
}
