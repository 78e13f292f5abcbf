// The form that an operator fills in, one part at a time.
import widgets/tabs
import ../draft
import ../screens { Part }
import ./departures_form { DeparturesForm }
import ./inputs { TextField }
import ./stops_form { StopsForm }
import ./vehicles_form { VehiclesForm }

pub view TourForm() {
  <section class="panel">
    <h2>
      if draft.current.tour.is_blank() { "Your tour" } else { {draft.current.tour} }
    </h2>
    <tabs.Tabs
      id="parts"
      aria-label="Parts of the form"
      items={Part.all}
      selected={screens.part}
      on.select={screens.show_part(value)}
    >
      view label(item) { {item.label} }
    </tabs.Tabs>
    <tabs.Panel id="parts" class="fields">
      match screens.part {
        :tour => <DetailsForm/>
        :stops => <StopsForm/>
        :vehicles => <VehiclesForm/>
        :departures => <DeparturesForm/>
      }
    </tabs.Panel>
  </section>
}

view DetailsForm() {
  <div class="part">
    <label>
      "Name of the tour"
      <TextField
        maxlength="80"
        text={draft.current.tour}
        on.set={draft.change(it => it.tour = copy value, is_partial: true)}
      />
    </label>
    <label>
      "Operator"
      <TextField
        maxlength="80"
        autocomplete="organization"
        text={draft.current.operator}
        on.set={draft.change(it => it.operator = copy value, is_partial: true)}
      />
    </label>
    <label>
      "Phone or e-mail"
      <TextField
        maxlength="80"
        text={draft.current.contact}
        on.set={draft.change(it => it.contact = copy value, is_partial: true)}
      />
    </label>
    <p class="hint">"What you enter is saved in this browser as you go, and is sent nowhere."</p>
  </div>
}
