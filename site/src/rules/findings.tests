// The answers here come from a separate simulation of the example, and not from this code.
import ../wording
import ./application
import ./clock { island_time, ship_time }
import ./example { example }
import ./port
import ./route { Hours, Route, Stop }
import ./samples {
  august, day_of, july, june, may, not_running, offers_and_seats, on_ships_clock, own_start,
  visit_of, with_exceptions,
}
import ./totals { count_seats }
import ./worlds { world_from }

fn findings_of(departure: Int) -> List<Finding> { findings_for(example, departure, port.season) }

// A character for each visit, which is a dot if it's missed.
fn pattern(departure: Int) -> Text {
  findings_of(departure).map(it => if it.is_offered() { "Y" } else { "." }).join("")
}

fn remedies(departure: Int) -> List<Remedy> {
  findings_of(departure).map(it => it.remedy).filter(remedy => remedy != :not_needed)
}

test "each of the example's departures serves its own visits" {
  expect pattern(0) == "YYYY.YYYYY.Y.Y.YY.Y.Y.YY"
  expect pattern(1) == "YY...YYYYY.YYYYYY.Y.Y.YY"
  expect pattern(2) == "Y..Y..Y..YY.....YYYYY.YY"
}

test "each missed visit has its smallest shift, or the reason that there's none" {
  expect remedies(0)
    == [:hopeless, :shift(175), :shift(-30), :shift(-15), :shift(215), :shift(10), :hopeless]
  expect remedies(1)
    == [:shift(10), :shift(25), :hopeless, :crowded_out, :crowded_out, :crowded_out, :hopeless]
}

// When a departure is back aboard for each ship on a date, or else why it isn't offered.
fn fate(form: Application, letter: u8, date: time.Date) -> List<Text> {
  on_date = findings_for(form, letter - 'A', port.season).filter(it => it.date == date)
  on_date.map(it => it.offer()?.back.done.text() else wording.why_not(form.route, it))
}

test "an own start takes its place in the queue for a vehicle" {
  busy = with_exceptions(example, [own_start('C', may(4), 12, 49)])
  expect fate(busy, 'C', may(4)) == ["Vehicle is busy with departure B"]
  free = with_exceptions(example, [own_start('C', may(4), 12, 50)])
  expect fate(free, 'C', may(4)) == ["16:50 island time"]

  first = with_exceptions(example, [own_start('C', may(4), 8, 35)])
  expect fate(first, 'C', may(4)) == ["12:35 island time"]
  expect fate(first, 'B', may(4)) == ["Vehicle is busy with departure C"]
  expect offers_and_seats(first) == (45, 1120)
}

test "an own start takes its place in the queue for the boats" {
  form = with_exceptions(example, [own_start('A', august(14), 8, 40)])
  expect fate(example, 'A', august(14)) + fate(example, 'B', august(14))
    == ["14:00 island time", "13:20 island time"]
  expect fate(form, 'A', august(14)) + fate(form, 'B', august(14))
    == ["13:20 island time", "13:40 island time"]
}

test "an own start applies to both of the day's ships" {
  form = with_exceptions(example, [own_start('A', june(11), 10, 0)])
  expect fate(form, 'A', june(11))
    == ["Misses the safety margin by 45\u{a0}min", "14:30 island time"]
  expect not findings_for(form, 0, port.season).any(finding => finding.is_shared)
  expect offers_and_seats(form) == (45, 1136)
}

test "a departure that isn't running leaves its vehicle to the others" {
  form = with_exceptions(example, [not_running('B', may(8))])
  expect fate(form, 'B', may(8)) == ["Not running this date"]
    and offers_and_seats(form) == (45, 1120)
  expect findings_of(2)[1].remedy == :crowded_out
  expect findings_for(form, 2, port.season)[1].remedy == :shift(-30)
}

test "removing a date's exceptions changes nothing on the other date" (seed: u32) {
  world = world_from(seed)
  var form = copy world.form
  for departure in world.form.departures {
    form.remove_exception(departure.id, world.season[0].date)
  }

  for departure in world.form.departures {
    expect findings_for(form, departure.id, world.season[1..])
      == findings_for(world.form, departure.id, world.season[1..])
  }
}

test "on the ship's clock, a departure leaves at the same digits for every ship" {
  form = on_ships_clock(example, 'A', 9, 15)
  trips = findings_for(form, 0, port.season).filter_map(it => it.verdict?.trip)
  expect trips.map(it => it.start.on_ship(it.visit.offset).text())
    == List.filled(24, "09:15 ship time")
  expect [may(4), may(19), june(2)].flat_map(date => fate(form, 'A', date))
    == ["13:15 island time", "14:15 island time", "14:30 island time"]
}

test "an own start is in island time, whatever the usual start's clock" {
  form = on_ships_clock(with_exceptions(example, [own_start('A', july(9), 9, 0)]), 'A', 9, 15)
  expect fate(form, 'A', july(9)) == ["13:40 island time"]
}

// On 11 June, Halcyon Star is an hour ahead, and Marigold Queen keeps the island's clock.
test "a vehicle doesn't leave twice at once for two ships whose clocks differ" {
  expect fate(on_ships_clock(example, 'A', 9, 45), 'A', june(11))
    == ["12:45 island time", "Vehicle is busy with departure A for Halcyon Star"]

  // The earlier tour holds nothing if it isn't offered.
  expect fate(on_ships_clock(example, 'A', 9, 15), 'A', june(11))
    == ["Old Wall Vineyard isn't open yet", "13:45 island time"]
}

test "a vehicle that's back in time takes both ships' tours, each with seats of its own" {
  // With the coach's turnaround, this takes an hour, or a minute more.
  (stay, seats) = each((20, 88), (21, 44))
  route = Route { stops: [Stop { id: 0, name: "Fort", drive: 10, stay }], drive_back: 10 }
  short = application.filled_in(route, example.vehicles, example.departures[..1])
    else panic("the ids don't fit together")
  form = on_ships_clock(short, 'A', 10, 0)
  that_day = port.season.filter(day => day.date == june(11))
  expect count_seats(form, that_day) == seats
  expect not findings_for(form, 0, that_day).any(finding => finding.is_shared)
}

test "a visit that's missed for the other ship's tour fits as an own start, and not for the season" {
  finding = findings_for(on_ships_clock(example, 'A', 9, 45), 0, port.season)[9]
  expect (finding.remedy, finding.season_shift) == (Remedy.shift(0), none)
}

test "no shift for the season puts the usual start on another day" {
  // This ship is three hours ahead. The stop opens at 21:30 island time, which is its 00:30.
  visit = Visit { ..visit_of(:berth, offset: 180), all_aboard: ship_time(26, 0) }
  hours = Hours { opens: island_time(21, 30), closes: island_time(23, 0) }
  route = Route { stops: [Stop { id: 0, name: "Stars", drive: 0, stay: 10, hours }] }
  late = application.filled_in(route, example.vehicles, example.departures[..1])
    else panic("the ids don't fit together")
  finding = findings_for(on_ships_clock(late, 'A', 23, 30), 0, [day_of([visit])])[0]
  expect (finding.remedy, finding.season_shift) == (Remedy.shift(60), none)
}
