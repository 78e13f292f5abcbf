// Draws a trip against its ship's day. Every bar and chart has the same scale, in island time.
import ../rules/clock { IslandTime, island_time }
import ../rules/day_plan { Verdict }
import ./times { Tick }

pub const dawn = island_time(6, 0)
pub const dusk = island_time(22, 0)

// How far along the scale a time is, as a percentage. One that's off the scale is at its end.
pub fn place(time: IslandTime) -> F64 {
  (100.0 * F64(dawn.minutes_until(time)) / F64(dawn.minutes_until(dusk))).clamp(0.0, 100.0)
}

pub view DayBar(verdict: Verdict) {
  trip = verdict.trip
  visit = trip.visit

  <div class="day" class.is-offered={verdict.is_offered()} aria-hidden="true">
    <Stretch kind="in-port" from={visit.opens()} to={visit.deadline()}/>
    <Stretch kind="margin" from={visit.deadline()} to={visit.closes()}/>
    <Stretch kind="tour" from={trip.run.start} to={trip.end}/>
    <Stretch kind="ferry" from={visit.opens()} to={trip.gathered()}/>
    <Stretch kind="ferry" from={trip.end} to={trip.back.done}/>
  </div>
}

view Stretch(kind: Literal, from: IslandTime, to: IslandTime) {
  <span
    class="stretch {kind}"
    style.left="{place(from)}%"
    style.right="{100.0 - place(to)}%"
  ></span>
}

pub view Scale() {
  <div class="scale">
    for hour in [8, 12, 16, 20] {
      <span style.left="{place(island_time(hour, 0))}%"><Tick time={island_time(hour, 0)}/></span>
    }
  </div>
}

pub view Legend() {
  <ul class="legend">
    <li><span class="swatch in-port"></span>"Ship in port"</li>
    <li><span class="swatch ferry"></span>"Getting ashore or aboard"</li>
    <li class="is-offered"><span class="swatch tour"></span>"Tour offered"</li>
    <li><span class="swatch tour"></span>"Not offered"</li>
    <li><span class="swatch margin"></span>"Safety margin"</li>
  </ul>
}
