// The finished application, as it's printed and handed in.
import browser
import icons { Icon }
import ../checklist { Gap }
import ../draft
import ../rules/clock { glue, span }
import ../rules/port
import ../rules/route { Hours, Route }
import ../rules/totals { count_seats, count_visits }
import ../rules/visit { safety_margin }
import ../schedule
import ../screens
import ../wording
import ./sheet_departure { SheetDeparture }

fn download_offers() {
  Files.download(File([schedule.as_csv(draft.current)], "offers.csv"))
}

pub view Sheet() {
  live gaps = checklist.gaps(draft.current, draft.offers)

  <div class="folder">
    <HandIn gaps={@gaps}/>
    <article class="panel">
      <Heading is_complete={@gaps.is_empty()}/>
      <Totals/>
      <Itinerary route={draft.current.route}/>
      for run in draft.runs key run.departure { <SheetDeparture run={run}/> }
      <footer>
        <p>
          "I'll sell only the offers that are listed here. Each has a full vehicle back aboard at "
          "least {safety_margin}{glue}minutes before all aboard, if the driving times that I've given hold."
        </p>
        <p class="signature"><span>"Signed"</span><span>"Date"</span></p>
      </footer>
    </article>
  </div>
}

view HandIn(gaps: List<Gap>) {
  <section class="panel hand-in">
    if gaps.is_empty() {
      <h2>"Ready to hand in"</h2>
      <p class="hint">
        "This page sends nothing. Print the application and sign it for the port's office."
      </p>
    } else {
      <h2>"Still to do"</h2>
      <ul class="gaps">
        for gap in gaps {
          <li>
            <button class="link" on.click={screens.show_part(gap.part)}>{gap.request}</button>
          </li>
        }
      </ul>
    }
    <button class="primary" disabled={not gaps.is_empty()} on.click={Window.print()}>
      <Icon name={icons.printer}/>"Print or save as PDF"
    </button>
    <button disabled={not gaps.is_empty()} on.click={download_offers()}>
      <Icon name={icons.download}/>"Download the offers as CSV"
    </button>
  </section>
}

view Heading(is_complete: Bool) {
  application = draft.current

  <header>
    <p class="form-name">
      "{port.name} · Application for the {port.year} season"
      if not is_complete { <span class="badge warning">"Incomplete"</span> }
    </p>
    <h2>
      if application.tour.is_blank() { "Unnamed tour" } else { {application.tour} }
    </h2>
    <p class="operator">
      {[application.operator, application.contact].filter(it => not it.is_blank()).join(" · ")}
    </p>
  </header>
}

view Totals() {
  <dl class="stats">
    <div>
      <dt>"Visits served"</dt><dd>"{count_visits(draft.offers)} of {port.visit_count}"</dd>
    </div>
    <div><dt>"Offers to ships"</dt><dd>"{draft.offers.size}"</dd></div>
    <div>
      <dt>"Seats to sell"</dt>
      <dd>{count_seats(draft.current, port.season).with_commas()}</dd>
    </div>
    <div><dt>"Pier to pier"</dt><dd>{span(draft.current.route.duration())}</dd></div>
  </dl>
}

view Itinerary(route: Route) {
  if route.stops.is_empty() { return }

  <ol class="itinerary">
    for position, stop in route.stops {
      <li class="two-lines">
        <strong>{wording.stop_name(route, position)}</strong>
        <small>"Drive {span(stop.drive)}, and stay {span(stop.stay)}."</small>
        if stop.hours is some(hours) { <small>{describe(hours)}</small> }
      </li>
    }
    <li class="two-lines">
      <strong>"Back to the pier"</strong><small>"Drive {span(route.drive_back)}."</small>
    </li>
  </ol>
}

fn describe(hours: Hours) -> Text {
  day_note = if hours.closes_next_day() { " the next day" } else { "" }
  open = "Open from {hours.opens.text()} to {hours.closes.text()}{day_note}."
  if hours.closed_on.is_empty() { return open }

  "{open} Shut on {hours.closed_on.map(day => "{day.label}s").join(", ")}."
}
