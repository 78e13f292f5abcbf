// The port's list of visits. The island and its ships are made up.
import time
import ./clock { Offset, ship_time }
import ./visit { Landing, PortDay, Shuttle, Visit }

pub const name = "Port Corvina"
pub const year = 2027

// The ships that are too large for the quay lie at anchor.
table Ship  | title: Str         | landing: Landing {
  halcyon   | "Halcyon Star"     | :berth
  lantern   | "Northern Lantern" | :berth
  perpetua  | "Lady Perpetua"    | :berth
  marigold  | "Marigold Queen"   | :anchor(Shuttle { seats: 30, interval: 15, crossing: 15 })
  tern      | "Sapphire Tern"    | :anchor(Shuttle { seats: 20, interval: 15, crossing: 10 })
  kittiwake | "Kittiwake"        | :anchor(Shuttle { seats: 12, interval: 10, crossing: 10 })
  meridian  | "Grand Meridian"   | :anchor(Shuttle { seats: 24, interval: 20, crossing: 20 })
}

// Each line has the month and day, the ship, how far ahead its clock is, and then the times of
// first off and all aboard on that clock. A ship may keep a different clock on another cruise.
const listing: List<((Int, Int), Ship, Offset, (Int, Int), (Int, Int))> = [
  ((5, 4), :perpetua, 0, (8, 0), (18, 0)),
  ((5, 8), :halcyon, 60, (9, 0), (18, 30)),
  ((5, 13), :marigold, 0, (8, 30), (18, 0)),
  ((5, 19), :lantern, -60, (8, 0), (17, 0)),
  ((5, 24), :perpetua, 0, (8, 0), (18, 0)),
  ((5, 28), :tern, 120, (9, 30), (17, 0)),
  ((6, 2), :kittiwake, -30, (7, 30), (18, 0)),
  ((6, 6), :meridian, 60, (8, 30), (19, 30)),
  ((6, 11), :halcyon, 60, (8, 0), (15, 0)),
  ((6, 11), :marigold, 0, (8, 0), (19, 0)),
  ((6, 17), :lantern, -60, (11, 0), (20, 0)),
  ((6, 23), :tern, 120, (10, 0), (20, 0)),
  ((6, 29), :perpetua, 0, (7, 0), (13, 30)),
  ((7, 3), :meridian, 60, (9, 0), (18, 30)),
  ((7, 9), :kittiwake, -30, (7, 0), (14, 0)),
  ((7, 15), :marigold, 0, (7, 30), (17, 30)),
  ((7, 21), :halcyon, 0, (8, 30), (18, 0)),
  ((7, 21), :tern, 120, (14, 0), (22, 0)),
  ((7, 27), :lantern, -60, (7, 30), (17, 0)),
  ((8, 5), :perpetua, 0, (9, 15), (19, 0)),
  ((8, 14), :meridian, 60, (8, 0), (20, 0)),
  ((8, 22), :kittiwake, -30, (8, 0), (13, 0)),
  ((9, 1), :halcyon, 60, (9, 0), (19, 0)),
  ((9, 12), :marigold, 0, (8, 0), (18, 30)),
]

pub const season: List<PortDay> = group_by_day()
pub const visit_count = listing.size

// This is none on a date with no ship.
pub fn day_on(date: time.Date) -> read PortDay? { season.first_where(day => day.date == date) }

fn group_by_day() -> List<PortDay> {
  var days = List<PortDay>()
  for id, ((month, day), ship, offset, off, aboard) in listing {
    date = time.Date.of(year, month, day) else panic("the listing has a day that doesn't exist")
    if days.last()?.date != date { days.push(PortDay { date, visits: [] }) }
    days[days.size - 1].visits.push(Visit {
      id,
      ship: ship.title,
      offset,
      first_off: ship_time(off.0, off.1),
      all_aboard: ship_time(aboard.0, aboard.1),
      landing: ship.landing,
    })
  }

  days
}

// The views find a visit by its id, which is its place in the season.
expect season.flat_map(day => day.visits.map(visit => visit.id))
  == List.filled_by(visit_count, id => id)

// Vehicles are shared out a day at a time, so no day may be listed twice.
expect every day in 1..season.size { season[day - 1].date < season[day].date }
