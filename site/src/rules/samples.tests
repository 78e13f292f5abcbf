// Small visits, tours and exceptions that the tests share.
import time
import ./application { Application, Departure }
import ./clock { IslandTime, Offset, StatedTime, island_time, ship_time }
import ./exceptions { Exception }
import ./port
import ./route { Route, Stop }
import ./season { offers }
import ./totals { count_seats }
import ./trip { Run }
import ./visit { Landing, PortDay, Seats, Shuttle, Visit }

// Its boats leave the ship every 15 minutes, with 20 seats, and take 10 minutes to cross.
pub const at_anchor = Landing.anchor(Shuttle { seats: 20, interval: 15, crossing: 10 })

// Passengers may be ashore from 08:00 to 16:00 on the ship's clock.
pub fn visit_of(landing: Landing, offset: Offset = 0, id: Int = 1) -> Visit {
  Visit {
    id,
    ship: "Test",
    offset,
    first_off: ship_time(8, 0),
    all_aboard: ship_time(16, 0),
    landing,
  }
}

// It takes three hours, and is always open.
pub const beach_route = Route {
  stops: [Stop { id: 0, name: "Beach", drive: 30, stay: 120 }],
  drive_back: 30,
}

// Its vehicle needs 15 minutes between tours.
pub fn run_of(departure: Int, start: IslandTime, vehicle: Int = 0, seats: Seats = 20) -> Run {
  Run { departure, start: start.stated(), vehicle, seats, turnaround: 15 }
}

// The day is a Friday.
pub fn day_of(visits: List<Visit>) -> PortDay {
  PortDay { date: time.Date { year: 2027, month: 5, day: 7 }, visits }
}

pub fn may(day: Int) -> time.Date { time.Date { year: 2027, month: 5, day } }

pub fn june(day: Int) -> time.Date { time.Date { year: 2027, month: 6, day } }

pub fn july(day: Int) -> time.Date { time.Date { year: 2027, month: 7, day } }

pub fn august(day: Int) -> time.Date { time.Date { year: 2027, month: 8, day } }

pub fn own_start(letter: u8, date: time.Date, hour: Int, minute: Int) -> Exception {
  Exception { departure: letter - 'A', date, instead: :own_start(island_time(hour, minute)) }
}

pub fn not_running(letter: u8, date: time.Date) -> Exception {
  Exception { departure: letter - 'A', date, instead: :not_running }
}

pub fn with_exceptions(take form: Application, exceptions: [Exception]) -> Application {
  for exception in exceptions { form.set_exception(exception) }
  form
}

// The departure keeps its vehicle and its exceptions.
pub fn on_ships_clock(take form: Application, letter: u8, hour: Int, minute: Int) -> Application {
  departure =
    copy form.departures.first_where(it => it.id == letter - 'A') else panic("no departure")
  start = StatedTime { minutes: hour * 60 + minute, clock: :ship }
  form.update_departure(Departure { ..departure, start })
  form
}

// An exception for each of the example's departures.
pub const one_each: List<Exception> = [
  own_start('A', june(29), 8, 45),
  not_running('B', may(8)),
  own_start('C', may(8), 12, 45),
]

// The totals for the port's season.
pub fn offers_and_seats(form: Application) -> (Int, Int) {
  (offers(form, port.season).size, count_seats(form, port.season))
}
