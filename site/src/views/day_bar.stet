// Draws a trip against its ship's day, in island time.
import ../rules/clock { IslandTime }
import ../rules/findings { Finding }
import ./scale { whole_day }

// A departure that isn't running has no trip, which leaves just the ship's day.
pub view DayBar(finding: Finding) {
  visit = finding.visit

  <div class="day" class.is-offered={finding.is_offered()} aria-hidden="true">
    <Stretch kind="in-port" from={visit.opens()} to={visit.deadline()}/>
    <Stretch kind="margin" from={visit.deadline()} to={visit.closes()}/>
    if finding.verdict?.trip is some(trip) {
      <Stretch kind="tour" from={trip.start} to={trip.end}/>
      <Stretch kind="ferry" from={visit.opens()} to={trip.gathered()}/>
      <Stretch kind="ferry" from={trip.end} to={trip.back.done}/>
    }
  </div>
}

view Stretch(kind: Literal, from: IslandTime, to: IslandTime) {
  <span
    class="stretch {kind}"
    style.left="{whole_day.place(from)}%"
    style.right="{100.0 - whole_day.place(to)}%"
  ></span>
}

pub view Legend() {
  <ul class="legend">
    <li><span class="swatch in-port"></span>"Ship in port"</li>
    <li><span class="swatch ferry"></span>"Getting ashore or aboard"</li>
    <li class="is-offered"><span class="swatch tour"></span>"Tour offered"</li>
    <li><span class="swatch tour"></span>"Not offered"</li>
    <li><span class="swatch margin"></span>"Safety margin"</li>
  </ul>
}
