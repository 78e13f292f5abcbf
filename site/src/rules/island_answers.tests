// Digests of the answers for applications that are wholly on the island's clock. A mistake that's
// made in both the rules and the slow model still shows here, so take a new digest only when a rule
// is meant to change.
import codec
import sha256
import ../wording
import ./example { example }
import ./findings { findings_for }
import ./moves
import ./port
import ./rescue_dates { rescue_dates }
import ./season
import ./totals { count_seats }
import ./worlds { World, island_world_from }

fn answers(world: World) -> Text {
  (form, days, runs) = (world.form, world.season, world.form.runs())
  var said = "{season.offers(form, days).size} offers, {count_seats(form, days)} seats\n"
  for run in runs {
    findings = findings_for(form, run.departure, days)
    for finding in findings {
      said.add("{wording.result(finding)}. {wording.why_not(form.route, finding)}\n")
      trip = finding.verdict?.trip else continue
      said.add("{[trip.gathered(), trip.end, trip.back.done].map(it => it.text()).join(", ")}\n")
    }

    for minutes in moves.shifts_needed(findings) {
      move = moves.move_for_season(minutes, run, form, days)
      said.add("{move.start.text()} {wording.effect(move.effect)}\n")
    }
  }

  var rescued = copy form
  _ = rescue_dates(edit rescued, 120, days)
  for it in rescued.exceptions {
    said.add("{it.departure} on {it.date}: {it.instead.start()?.text() else "not running"}\n")
  }

  said
}

fn digest(text: Str) -> Text { codec.hex(sha256.sha256(text)[..8]) }

test "the example's answers are as they were" {
  expect digest(answers(World { form: example, season: port.season })) == "b3a6084cb3d06d16"
}

test "the answers in 500 worlds are as they were" {
  set_time_limit(120s)
  expect digest(List.filled_by(500, seed => answers(island_world_from(seed))).join(""))
    == "b517aeaf999304c7"
}
