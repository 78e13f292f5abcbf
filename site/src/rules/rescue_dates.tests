// The answers for the example were given by the project's owner, and don't come from this code.
import ./example { example }
import ./port
import ./route { Stop }
import ./samples {
  august, july, june, may, not_running, offers_and_seats, own_start, with_exceptions,
}
import ./season_model
import ./worlds { world_from }

const at_30: List<Exception> = [
  own_start('A', june(29), 8, 45),
  own_start('A', july(9), 9, 0),
  own_start('A', august(5), 9, 25),
  own_start('B', may(13), 8, 55),
  own_start('B', may(19), 9, 10),
  own_start('C', may(13), 13, 0),
  own_start('C', june(6), 13, 10),
  own_start('C', june(23), 12, 55),
]

fn in_order(exceptions: [Exception]) -> List<Exception> {
  exceptions.sorted_by(it => (it.departure, it.date.day_number()))
}

test "the example gains eight offers, and then has nothing to rescue" {
  var form = copy example
  expect rescue_dates(edit form, 30, port.season) == Rescued { own_starts: 8, offers_gained: 8 }
  expect in_order(form.exceptions) == at_30 and offers_and_seats(form) == (54, 1348)
  expect rescue_dates(edit form, 30, port.season) == Rescued { own_starts: 0, offers_gained: 0 }
  expect in_order(form.exceptions) == at_30
}

test "a shift may be as large as the limit, and no larger" {
  (limit, count) = each((29, 53), (5, 47), (4, 46))
  var form = copy example
  _ = rescue_dates(edit form, limit, port.season)
  expect offers_and_seats(form).0 == count
}

test "an exception is left as it is, even one that equals the usual start" {
  kept: List<Exception> = [own_start('A', june(29), 9, 15), not_running('B', may(8))]
  var form = with_exceptions(example, kept)
  expect rescue_dates(edit form, 30, port.season).own_starts == 8
  expect in_order(form.exceptions) == in_order(kept + at_30[1..] + [own_start('C', may(8), 12, 45)])
  expect offers_and_seats(form) == (53, 1304)
}

test "a shift that would lose the day's other ship isn't taken" {
  var form = copy example
  for departure in [1, 2] { form.remove_departure(departure) }
  form.update_stop(Stop { ..example.route.stops[2], stay: 70 })
  expect offers_and_seats(form).0 == 15
  _ = rescue_dates(edit form, 480, port.season)
  expect form.exceptions == [
    own_start('A', may(28), 8, 55),
    own_start('A', june(11), 8, 45),
    own_start('A', june(17), 12, 10),
    own_start('A', august(5), 9, 25),
  ]
  expect offers_and_seats(form) == (19, 792)
}

// Returns what was rescued.
fn compare_with_model(seed: Int, limit: Limit) -> Rescued {
  world = world_from(seed)
  var form = copy world.form
  rescued = rescue_dates(edit form, limit, world.season)
  for day in world.season {
    was = season_model.on_date(world.form, world.form.departures, day.date)
    now = season_model.on_date(form, form.departures, day.date)
    expect season_model.furthest_move(form, was, now, day) <= limit
  }

  expect form == season_model.rescued(world.form, limit, world.season)

  before = season_model.served(world.form, world.form.departures, world.season)
  after = season_model.served(form, form.departures, world.season)
  expect before.all(pair => after.has(pair))
  expect world.form.exceptions.all(exception => form.exceptions.has(exception))
  expect rescued.own_starts == form.exceptions.count(it => not world.form.exceptions.has(it))
  expect rescued.offers_gained == after.count(pair => not before.has(pair))
  rescued
}

test "any world is rescued as the model says, and loses nothing" (seed: u32, limit: Limit) {
  set_time_limit(120s)
  _ = compare_with_model(seed, limit)
}

// If the worlds had little to rescue, the comparison would pass without trying the order.
test "in 100 worlds, many rescues follow another on their date, or gain more than one offer" {
  set_time_limit(120s)
  results = List.filled_by(100, seed => compare_with_model(seed, 240))
  expect results.count(it => it.own_starts > 2) >= 10
  expect results.count(it => it.offers_gained > it.own_starts) >= 10
}
