import widgets/dialog
import ../draft
import ../rules/application { Vehicle, letter }
import ../rules/trip { max_turnaround }
import ../rules/visit { max_seats }
import ../wording
import ./inputs { AddButton, NumberField, RemoveButton, TextField }

fn add_vehicle() {
  draft.change(it => _ = it.add_vehicle())
  if draft.current.vehicles.last() is some(vehicle) { Window.focus("vehicle-{vehicle.id}") }
}

// If another tab gives the vehicle more departures while the question is open, it's asked again.
action remove(vehicle: Vehicle) {
  skip if running

  var agreed = List<Text>()
  loop {
    form = draft.latest()

    // Another tab may have removed it, and given its id to a new one.
    if not form.vehicles.any(it => it.id == vehicle.id and it.name == vehicle.name) { return }
    letters = form.departures_with(vehicle.id).map(departure => letter(departure.id))
    if letters.all(it => agreed.has(it)) { break }
    is_sure = await dialog.confirm(
      "Remove {wording.vehicle_name(vehicle)}?",
      detail: "{letters.size.with_noun("departure", "departures")} will go with it: {letters.join(", ")}.",
      accept: "Remove",
      is_destructive: true,
    )
    if not is_sure { return }
    agreed = letters
  }

  draft.change(it => it.remove_vehicle(vehicle.id))
}

pub view VehiclesForm() {
  <div class="part" tabindex="-1">
    <p class="hint">
      "Every tour is planned as if it were full, so more seats can mean more shuttle boats. The "
      "turnaround is the break that a vehicle needs between two tours."
    </p>
    for vehicle in draft.current.vehicles { <VehicleFields vehicle={vehicle}/> }
    <AddButton noun="vehicle" count={draft.current.vehicles.size} on.add={add_vehicle()}/>
  </div>
}

view VehicleFields(vehicle: Vehicle) {
  name = wording.vehicle_name(vehicle)

  <div class="entry boxed">
    <div class="title">
      <TextField
        id="vehicle-{vehicle.id}"
        aria-label="Name, {name}"
        placeholder="Name of the vehicle"
        maxlength="60"
        text={vehicle.name}
        on.set={draft.change_vehicle(vehicle.id, it => it.name = copy value, is_partial: true)}
      />
      <RemoveButton owner={name} on.remove={remove(vehicle)}/>
    </div>
    <NumberField
      label="Passenger seats"
      owner={name}
      number={vehicle.seats}
      least={1}
      most={max_seats}
      unit="seats"
      on.set={draft.change_vehicle(vehicle.id, it => it.seats = value, is_partial: true)}
    />
    <NumberField
      label="Turnaround"
      owner={name}
      number={vehicle.turnaround}
      most={max_turnaround}
      on.set={draft.change_vehicle(vehicle.id, it => it.turnaround = value, is_partial: true)}
    />
  </div>
}
