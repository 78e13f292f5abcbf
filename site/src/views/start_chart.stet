// How many visits a departure would serve with each usual start, with a slider to move it.
import ../draft
import ../rules/application { letter }
import ../rules/clock { IslandTime, StatedTime, WhoseClock, island_time }
import ../rules/moves { Prospect }
import ../rules/port
import ../rules/trip { Run }
import ./scale { Ruler, Scale, whole_day }
import ./times { AsStated }

const step = 5

fn starts_on(clock: WhoseClock) -> List<StatedTime> {
  first = StatedTime { minutes: whole_day.from.minutes, clock }
  List.filled_by(whole_day.length() / step, index => first.plus(index * step))
}

// A chart on the ship's clock is laid out as for a ship that keeps the island's, so that on either
// clock a start stands at its digits.
fn on_scale(start: StatedTime) -> IslandTime { start.on_island(0) }

// The whole hours around the starts that serve a visit. What own starts serve is in every bar, so
// it doesn't make a start useful.
fn scale_for(prospects: [Prospect]) -> Scale {
  least = prospects.map(prospect => prospect.served).min()
  useful = prospects.filter(prospect => prospect.served != least)
  first = useful.first() else return whole_day
  last = useful[useful.size - 1]
  Scale {
    from: island_time((first.start.minutes - 3 * step) / 60, 0),
    to: island_time((last.start.minutes + 3 * step).ceil_div(60), 0),
  }
}

pub view StartChart(run: Run) {
  // None of these depends on where the departure is now, so dragging doesn't redo the chart.
  live departure = run.departure
  live clock = run.start.clock
  live starts = starts_on(@clock)
  live basis = moves.basis_of_prospects(draft.current, @departure)
  live prospects = moves.prospects(@starts, @departure, @basis, port.season)
  live scale = scale_for(@prospects)
  live bars =
    @prospects.filter(it => it.served > 0 and @scale.from <= on_scale(it.start) <= @scale.to)

  <div class="explorer">
    <h3>"Drag to try another usual start"</h3>
    <div class="chart">
      <span class="ceiling">"All {port.visit_count} visits"</span>
      <Bars prospects={@bars} scale={@scale}/>
      <Slider run={run} scale={@scale} key={(@departure, @scale.from.minutes, @scale.to.minutes)}/>
    </div>
    <Ruler scale={@scale} ship_offset={if @clock == :ship { 0 } else { none }}/>
    <p class="key">
      <span><i class="served"></i>"Visits it would serve"</span>
      <span><i class="displaced"></i>"At another departure's cost"</span>
      if @basis.exceptions.any(it => it.departure == @departure) {
        <span>"Its exceptions stay as they are."</span>
      }
    </p>
  </div>
}

// The browser moves a slider to where a finger lands before it knows whether that's the start of a
// scroll. So that first move is held until the finger lifts, or goes on sideways.
type Finger = settled | landing | resting(minutes: Int)

view Slider(run: Run, scale: Scale) {
  var finger = Finger.settled

  fn move_to(minutes: Int) {
    if @finger == :landing {
      @finger = :resting(minutes)
      return
    }

    @finger = :settled
    draft.move_departure(run.departure, StatedTime { ..run.start, minutes }, is_partial: true)
  }

  fn lift() {
    if @finger is :resting(minutes) { move_to(minutes) }
    @finger = :settled
  }

  place = scale.place(on_scale(run.start))

  <span class="marker" style.left="{place}%"></span>
  <span class="handle" style.left="{place}%" style.translate="{-place}% -80%">
    "{letter(run.departure)} · " <AsStated time={run.start}/>
  </span>
  <input
    type="range"
    aria-label="Start of departure {letter(run.departure)}"
    aria-valuetext={run.start.text()}
    min={scale.from.minutes}
    max={scale.to.minutes}
    step={step}
    value={run.start.minutes}
    on.input={move_to(value)}
    on.pointerdown={if event.touch or event.pen { @finger = :landing }}
    on.pointerup={lift()}
    on.pointercancel={@finger = :settled}
  />
}

// The units are minutes across and visits up.
view Bars(prospects: List<Prospect>, scale: Scale) {
  top = port.visit_count

  <svg
    viewBox="{scale.from.minutes} 0 {scale.length()} {top}"
    preserveAspectRatio="none"
    aria-hidden="true"
  >
    for prospect in prospects key prospect.start.minutes {
      (x, y) = (prospect.start.minutes - step / 2, top - prospect.served)
      displaced = min(prospect.displaced, prospect.served)
      <rect class="served" x={x} y={y} width={step} height={prospect.served}/>
      if displaced > 0 {
        <rect class="displaced" x={x} y={y} width={step} height={displaced}/>
      }
    }
  </svg>
}
