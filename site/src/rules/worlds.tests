// Draws an application and a short season from a seed. The ranges are narrow, and most times are
// multiples of five, so that departures often compete, tie, or only just fit.
import random { Rng }
import time
import ./application { Application, Departure, Vehicle }
import ./clock { IslandTime, ShipTime, StatedTime }
import ./exceptions { Exception, Instead }
import ./route { Hours, Route, Stop, Weekday }
import ./visit { Landing, PortDay, Shuttle, Visit }

pub data World { form: Application, season: List<PortDay> }

// None, some or all of the departures are on the ship's clock.
pub fn world_from(seed: Int) -> World {
  var rng = random.new(seed)
  var world = draw_world(edit rng)
  share = rng.below(3)
  for departure in copy world.form.departures {
    if rng.below(2) >= share { continue }
    start = StatedTime { ..departure.start, clock: :ship }
    world.form.update_departure(Departure { ..departure, start })
  }

  world
}

// The same, with every departure on the island's clock.
pub fn island_world_from(seed: Int) -> World {
  var rng = random.new(seed)
  draw_world(edit rng)
}

fn draw_world(edit rng: Rng) -> World {
  var form = draw_form(edit rng)
  var season = List<PortDay>(), next_id = 0
  for week in 0..2 {
    var visits = List<Visit>()
    for _ in 0..1 + rng.below(3) {
      visits.push(draw_visit(edit rng, next_id))
      next_id += 1
    }

    date = time.Date { year: 2027, month: 5, day: 1 + week * 7 + rng.below(7) }
    season.push(PortDay { date, visits })
  }

  // About half of the worlds have exceptions.
  if rng.below(2) == 0 {
    for day in season {
      for departure in copy form.departures {
        if rng.below(2) == 0 { continue }
        instead = draw_instead(edit rng, form.departures)
        form.set_exception(Exception { departure: departure.id, date: day.date, instead })
      }
    }
  }

  World { form, season }
}

// An own start often ties with a usual one, which may be the same departure's.
fn draw_instead(edit rng: Rng, departures: [Departure]) -> Instead {
  match rng.below(8) {
    0 | 1 => :not_running
    2 | 3 =>
      :own_start(IslandTime { minutes: departures[rng.below(departures.size)].start.minutes })
    4 => :own_start(draw_time(edit rng, 0, 23))
    else => :own_start(draw_time(edit rng, 7, 14))
  }
}

// From `low` up to about `high`.
fn draw_minutes(edit rng: Rng, low: Int, high: Int) -> Int {
  low + rng.below((high - low) / 5 + 1) * 5 + if rng.below(6) == 0 { rng.below(5) } else { 0 }
}

fn draw_time(edit rng: Rng, first_hour: Int, last_hour: Int) -> IslandTime {
  IslandTime { minutes: draw_minutes(edit rng, first_hour * 60, last_hour * 60) }
}

// The ids have gaps, and aren't in order.
fn draw_ids(edit rng: Rng, count: Int) -> List<Int> {
  rng.sample(List.filled_by(12, id => id), count)
}

fn draw_form(edit rng: Rng) -> Application {
  var route = Route { drive_back: draw_minutes(edit rng, 0, 30) }
  stop_count = if rng.below(20) == 0 { 0 } else { 1 + rng.below(3) }
  for id in draw_ids(edit rng, stop_count) { route.stops.push(draw_stop(edit rng, id)) }

  var vehicles = List<Vehicle>()
  vehicle_count = 1 + rng.below(3)
  for id in draw_ids(edit rng, vehicle_count) {
    (seats, turnaround) = (1 + rng.below(20), draw_minutes(edit rng, 0, 30))
    vehicles.push(Vehicle { id, name: "Van {id}", seats, turnaround })
  }

  var departures = List<Departure>(), start = draw_time(edit rng, 7, 14)
  departure_count = 1 + rng.below(5)
  for id in draw_ids(edit rng, departure_count) {
    departures.push(Departure {
      id,
      start: start.stated(),
      vehicle: vehicles[rng.below(vehicles.size)].id,
    })

    start = match rng.below(8) {
      0 | 1 => start
      2 => draw_time(edit rng, 0, 23)
      else => draw_time(edit rng, 7, 14)
    }
  }

  application.filled_in(route, vehicles, departures) else panic("the ids don't fit together")
}

fn draw_stop(edit rng: Rng, id: Int) -> Stop {
  (drive, stay) = (draw_minutes(edit rng, 0, 30), draw_minutes(edit rng, 0, 60))
  if rng.below(2) == 0 { return Stop { id, name: "Place {id}", drive, stay } }

  opens = draw_time(edit rng, 7, 11)
  closes = match rng.below(12) {
    0 => opens
    1 => IslandTime { minutes: 0 }
    2 | 3 => draw_time(edit rng, 0, 11)
    else => draw_time(edit rng, 11, 18)
  }

  closed_on = rng.sample(Weekday.all, rng.below(2))
  Stop { id, name: "Place {id}", drive, stay, hours: Hours { opens, closes, closed_on } }
}

fn draw_visit(edit rng: Rng, id: Int) -> Visit {
  offset = (rng.below(13) - 6) * 30
  first_off = ShipTime { reading: draw_time(edit rng, 5, 10).minutes + offset }
  all_aboard = ShipTime { reading: first_off.reading + draw_minutes(edit rng, 3 * 60, 12 * 60) }
  boats = Shuttle {
    seats: 4 + rng.below(12),
    interval: draw_minutes(edit rng, 5, 25),
    crossing: draw_minutes(edit rng, 5, 20),
  }

  landing = if rng.below(3) == 0 { Landing.berth } else { :anchor(boats) }
  Visit { id, ship: "Ship {id}", offset, first_off, all_aboard, landing }
}
