// A slow model of the whole season, written from README.md. It boards passengers one at a time,
// tries every minute of the day for a shift, and puts its answers in the page's words. It reads the
// form and the port's list, and mustn't call the code that it checks.
import time
import ./application { Application, Departure, Vehicle }
import ./clock { IslandTime, StatedTime }
import ./exceptions { Exception, Instead }
import ./route { Hours, Route, Weekday }
import ./visit { PortDay, Shuttle, Visit }

// One departure at one visit. The times are minutes on the ship's clock. `out` and `back` have when
// each passenger's boat leaves, and are empty at the quay.
pub data Outcome {
  date: time.Date,
  visit: Visit,
  departure: Departure,
  vehicle: Vehicle,
  leaves: Int,
  returns: Int,
  out: List<Int>,
  back: List<Int>,
  gathered: Int,
  aboard: Int,
  reasons: List<Text>,
}

pub fn Outcome.is_offered(self) -> Bool { @reasons.is_empty() }

// When it leaves, by the island's clock.
pub fn Outcome.start(self) -> Int { @leaves - @visit.offset }

// What the ship's clock shows when its passengers leave the pier.
fn leaves_at(departure: Departure, visit: Visit) -> Int {
  departure.start.minutes + if departure.start.clock == :ship { 0 } else { visit.offset }
}

pub fn letter_of(departure: Departure) -> Text { "{Char(u8('A' + departure.id))}" }

pub fn in_words(minutes: Int) -> Text {
  if minutes < 60 { return "{minutes} min" }
  if minutes % 60 == 0 { "{minutes / 60} h" } else { "{minutes / 60} h {minutes % 60} min" }
}

// 1 January 1970, from which days are numbered, was a Thursday.
pub fn weekday(date: time.Date) -> Weekday { Weekday.all[(date.day_number() + 3).floor_mod(7)] }

// When each passenger's boat leaves. `booked` has the same for the groups ahead.
fn board(passengers: Int, ready: Int, first_boat: Int, boats: Shuttle, booked: [Int]) -> List<Int> {
  var leaves = first_boat, seated = List<Int>()
  while seated.size < passengers {
    if leaves >= ready {
      var room = boats.seats - booked.count(other => other == leaves)
      while room > 0 and seated.size < passengers {
        seated.push(leaves)
        room -= 1
      }
    }

    leaves += boats.interval
  }

  seated
}

// A closing time that's earlier than the opening time is on the next day.
fn closing_of(hours: Hours) -> Int {
  if hours.closes.minutes >= hours.opens.minutes { return hours.closes.minutes }

  until_midnight = 24 * 60 - hours.opens.minutes
  hours.opens.minutes + until_midnight + hours.closes.minutes
}

// Drives round the route. Returns when it's back, by the island's clock, and the first shut gate.
fn drive(route: Route, date: time.Date, start: Int) -> (Int, Text?) {
  var now = start, shut: Text? = none
  for stop in route.stops {
    now += stop.drive
    if shut is none and stop.hours is some(hours) {
      if hours.closed_on.has(weekday(date)) {
        shut = "{stop.name} is shut that day"
      } else if now < hours.opens.minutes {
        shut = "{stop.name} isn't open yet"
      } else if now + stop.stay > closing_of(hours) {
        shut = "{stop.name} closes too soon"
      }
    }

    now += stop.stay
  }

  (now + route.drive_back, shut)
}

fn try_trip(
  form: Application,
  departure: Departure,
  date: time.Date,
  visit: Visit,
  ahead: [Outcome],
) -> Outcome {
  vehicle = form.vehicles.first_where(it => it.id == departure.vehicle) else panic("no vehicle")
  leaves = leaves_at(departure, visit)
  (end, shut) = drive(form.route, date, leaves - visit.offset)
  returns = end + visit.offset
  var out = List<Int>(), back = List<Int>(), landed = visit.first_off.reading, aboard = returns + 10
  if visit.landing is :anchor(boats) {
    var booked_out = List<Int>(), booked_back = List<Int>()
    for other in ahead {
      if not other.is_offered() or other.visit.id != visit.id { continue }
      booked_out.extend(other.out)
      booked_back.extend(other.back)
    }

    first = visit.first_off.reading
    out = board(vehicle.seats, first, first, boats, booked_out)
    back = board(vehicle.seats, returns + 10, first + boats.crossing, boats, booked_back)
    landed = out[out.size - 1] + boats.crossing
    aboard = back[back.size - 1] + boats.crossing
  }

  (gathered, late) = (landed + 10, aboard + 45 - visit.all_aboard.reading)
  var reasons = List<Text>()
  if form.route.stops.is_empty() { reasons.push("The tour has no stops") }
  if gathered > leaves {
    reasons.push("Leaves {in_words(gathered - leaves)} too soon")
  }

  if shut is some(reason) { reasons.push(reason) }
  if late > 0 { reasons.push("Misses the safety margin by {in_words(late)}") }
  if ahead.first_where(other => other.keeps_vehicle_from(departure, leaves - visit.offset))
      is some(other) {
    whose = if other.departure.id == departure.id { " for {other.visit.ship}" } else { "" }
    reasons.push("Vehicle is busy with departure {letter_of(other.departure)}{whose}")
  }

  Outcome { date, visit, departure, vehicle, leaves, returns, out, back, gathered, aboard, reasons }
}

// `start` is the later one's, by the island's clock.
fn Outcome.keeps_vehicle_from(self, later: Departure, start: Int) -> Bool {
  @is_offered()
    and (@departure.id, @start()) != (later.id, start)
    and @vehicle.id == later.vehicle
    and start + @visit.offset < @returns + @vehicle.turnaround
}

// What the form says of a departure on this date, if anything.
pub fn exception_for(form: Application, departure: Int, date: time.Date) -> Instead? {
  form.exceptions.last_where(it => it.departure == departure and it.date == date)?.instead
}

// Those of these departures that run on the date, each with that date's start.
pub fn on_date(form: Application, departures: [Departure], date: time.Date) -> List<Departure> {
  var running: List<Departure> = departures
  for exception in form.exceptions {
    if exception.date != date { continue }
    match exception.instead {
      :own_start(start) => running = on_own_start(running, exception.departure, start.minutes)
      :not_running => running.retain(it => it.id != exception.departure)
    }
  }

  running
}

// Every one of these departures at every visit of the day, in the order that they get their turns.
// They leave at just the starts that they're given.
pub fn plan(form: Application, departures: [Departure], day: PortDay) -> List<Outcome> {
  var outcomes = List<Outcome>()
  waiting = day.visits.flat_map(visit => departures.map(departure => (departure, visit)))
  for (departure, visit) in waiting.sorted_by(
    ((it, visit)) => (leaves_at(it, visit) - visit.offset) * 100 + it.id
  ) {
    outcome = try_trip(form, departure, day.date, visit, outcomes)
    outcomes.push(outcome)
  }

  outcomes
}

// The pairs of a departure and a visit that are offered, with these starts on one day.
pub fn served_on(form: Application, departures: [Departure], day: PortDay) -> List<(Int, Int)> {
  offered = plan(form, departures, day).filter(it => it.is_offered())
  offered.map(it => (it.departure.id, it.visit.id))
}

// The same for a season, with these usual starts and the form's exceptions.
pub fn served(form: Application, departures: [Departure], season: [PortDay]) -> List<(Int, Int)> {
  season.flat_map(day => served_on(form, on_date(form, departures, day.date), day))
}

// The departure keeps its clock.
pub fn moved(departures: [Departure], id: Int, minutes: Int) -> List<Departure> {
  departures.map(it => if it.id == id {
    Departure { ..it, start: StatedTime { minutes, clock: it.start.clock } }
  } else {
    it
  })
}

fn on_own_start(departures: [Departure], id: Int, minutes: Int) -> List<Departure> {
  departures.map(it => if it.id == id {
    Departure { ..it, start: StatedTime { minutes, clock: :island } }
  } else {
    it
  })
}

// The own starts at which the departure would serve the visit if it ran alone, from the nearest.
fn starts_that_fit(outcome: Outcome, form: Application) -> List<Int> {
  fitting = List.filled_by(24 * 60, minute => minute).filter(minutes => {
    lone = Departure { ..outcome.departure, start: StatedTime { minutes, clock: :island } }
    try_trip(form, lone, outcome.date, outcome.visit, []).is_offered()
  })

  fitting.sorted_by(minute => (minute - outcome.start()).abs())
}

// What the page should say of an outcome, such as "Offered" or "Fits 15 min earlier". `shift` is
// the smallest that rescues a miss, and `is_for_season` if moving the usual start by it does so
// too.
pub data Ruling { outcome: Outcome, result: Text, shift: Int? = none, is_for_season: Bool = false }

fn is_rescue(before: [(Int, Int)], after: [(Int, Int)], id: Int, visit: Int) -> Bool {
  after.has((id, visit)) and before.all(pair => pair.1 != visit or after.has(pair))
}

fn rule_on(outcome: Outcome, form: Application, day: PortDay) -> Ruling {
  (id, visit) = (outcome.departure.id, outcome.visit.id)
  running = on_date(form, form.departures, day.date)
  before = served_on(form, running, day)
  if outcome.is_offered() {
    together =
      plan(form, running, day).filter(it => it.is_offered() and it.start() == outcome.start())
    is_shared = together.any(it => it.departure.id == id and it.visit.id != visit)
    return Ruling { outcome, result: if is_shared { "Offered, seats shared" } else { "Offered" } }
  }

  starts = starts_that_fit(outcome, form)
  for start in starts {
    after = served_on(form, on_own_start(running, id, start), day)
    if is_rescue(before, after, id, visit) {
      shift = start - outcome.start()
      way = if shift < 0 { "earlier" } else { "later" }
      result = if shift == 0 {
        "Fits as an own start"
      } else {
        "Fits {in_words(shift.abs())} {way}"
      }

      usual = outcome.departure.start.minutes + shift
      is_for_season = exception_for(form, id, day.date) is none
        and 0 <= usual < 24 * 60
        and is_rescue(before, served_on(form, moved(running, id, usual), day), id, visit)
      return Ruling { outcome, result, shift, is_for_season }
    }
  }

  Ruling {
    outcome,
    result: if starts.is_empty() { "No start time fits" } else { "Other departures in the way" },
  }
}

// The offers that would be gained and lost, over the season, if a ruling's shift were taken. The
// first pair is for its date, and any second is for the season.
pub fn effects(ruling: Ruling, form: Application, season: [PortDay]) -> List<(Int, Int)> {
  shift = ruling.shift else return []
  (id, date) = (ruling.outcome.departure.id, ruling.outcome.date)
  start = ruling.outcome.start() + shift
  var afters: List<List<(Int, Int)>> = [
    season.flat_map(day => {
      running = on_date(form, form.departures, day.date)
      served_on(
        form,
        if day.date == date { on_own_start(running, id, start) } else { running },
        day,
      )
    }),
  ]

  if ruling.is_for_season {
    usual = ruling.outcome.departure.start.minutes + shift
    afters.push(served(form, moved(form.departures, id, usual), season))
  }

  before = served(form, form.departures, season)
  afters.map(
    after => (after.count(it => not before.has(it)), before.count(it => not after.has(it)))
  )
}

// The outcome's times mean nothing, since there's no trip.
fn not_running(form: Application, id: Int, date: time.Date, visit: Visit) -> Ruling {
  departure = form.departures.first_where(it => it.id == id) else panic("no departure")
  result = "Not running this date"
  Ruling {
    outcome: Outcome { ..try_trip(form, departure, date, visit, []), reasons: [result] },
    result,
  }
}

// One departure's ruling at each visit of the season.
pub fn rulings(form: Application, departure: Int, season: [PortDay]) -> List<Ruling> {
  season.flat_map(day => {
    if exception_for(form, departure, day.date) == Instead.not_running {
      return day.visits.map(visit => not_running(form, departure, day.date, visit))
    }

    running = on_date(form, form.departures, day.date)
    own = plan(form, running, day).filter(it => it.departure.id == departure)
    own.sorted_by(it => it.visit.id).map(outcome => rule_on(outcome, form, day))
  })
}

// The most minutes by which an offer leaves earlier or later with the second starts than it does
// with the first.
pub fn furthest_move(
  form: Application,
  before: [Departure],
  after: [Departure],
  day: PortDay,
) -> Int {
  var furthest = 0
  for was in plan(form, before, day) {
    for now in plan(form, after, day) {
      is_same = (now.departure.id, now.visit.id) == (was.departure.id, was.visit.id)
      if is_same and was.is_offered() { furthest = max(furthest, (now.leaves - was.leaves).abs()) }
    }
  }

  furthest
}

// The form after "Rescue dates".
pub fn rescued(take form: Application, limit: Int, season: [PortDay]) -> Application {
  for day in season {
    loop {
      letters = List.filled_by(12, id => id).filter(id => form.departures.any(it => it.id == id))
      free = letters.filter(id => exception_for(form, id, day.date) is none)
      running = on_date(form, form.departures, day.date)
      qualifying = free.flat_map(id => rulings(form, id, [day])).filter(ruling => {
        shift = ruling.shift else return false
        taken = on_own_start(running, ruling.outcome.departure.id, ruling.outcome.start() + shift)
        -limit <= shift <= limit
          and effects(ruling, form, season)[0].1 == 0
          and furthest_move(form, running, taken, day) <= limit
      })

      Ruling { outcome, shift: some(shift), .. } = qualifying.first() else break
      start = IslandTime { minutes: outcome.start() + shift }
      form.set_exception(Exception {
        departure: outcome.departure.id,
        date: day.date,
        instead: :own_start(start),
      })
    }
  }

  form
}
