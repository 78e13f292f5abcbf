// The shifts that would rescue a departure's missed visits, and what each would cost.
import ../draft
import ../rules/clock { glue }
import ../rules/findings { Finding }
import ../rules/moves
import ../rules/port
import ../rules/trip { Run }
import ../shifts
import ../wording
import ./times { AsStated }

const shown_at_first = 3

fn needs_own_start(finding: Finding) -> Bool {
  finding.exception is none and finding.remedy is :shift(_)
}

pub view ShiftList(run: Run, findings: List<Finding>) {
  var shows_all = false
  live needed = moves.shifts_needed(findings)

  <div class="shifts" tabindex="-1">
    <h3>"Smallest shifts that rescue a visit"</h3>
    if findings.all(finding => finding.is_offered()) {
      <p class="hint">"This departure already serves every visit."</p>
    } else if @needed.is_empty() and findings.any(needs_own_start) {
      <p class="hint">"Its shifts work only as own starts. Choose a visit to take one."</p>
    } else if @needed.is_empty() {
      <p class="hint">"Moving its usual start can't rescue any of the visits that it misses."</p>
    }
    for position, minutes in @needed key minutes {
      if @shows_all or position < shown_at_first { <Shift run={run} minutes={minutes}/> }
    }
    if @needed.size > shown_at_first {
      <button class="link" on.click={@shows_all = not @shows_all}>
        if @shows_all { "Show fewer" } else { "Show all {@needed.size} shifts" }
      </button>
    }
  </div>
}

view Shift(run: Run, minutes: Int) {
  live move = moves.move_for_season(minutes, run, draft.current, port.season)

  // A label is spoken and not laid out, so it has plain spaces.
  label = "Move {wording.shift(minutes)}".replace(glue, " ")

  <div class="shift">
    <div class="two-lines">
      <strong>{wording.shift(minutes)}</strong>
      <small><AsStated time={@move.start}/></small>
    </div>
    <div class="two-lines effect">
      <span class="gain">"Gains {@move.effect.gained.with_noun("offer", "offers")}"</span>
      if @move.effect.lost == 0 {
        <small>"Loses none"</small>
      } else {
        <small class="loss">"Loses {@move.effect.lost}"</small>
      }
    </div>
    <button class="small" aria-label={label} on.click={shifts.take_for_season(@move)}>
      "Move"
    </button>
  </div>
}
