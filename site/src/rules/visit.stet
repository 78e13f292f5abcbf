// A ship's visit, as the port publishes it, and the port's own rules.
import time
import ./clock { IslandTime, Offset, ShipTime, island_time }

// Passengers have to be back aboard at least this many minutes before all aboard.
pub const safety_margin = 45

// The minutes between where passengers land and where the vehicles wait, in either direction.
pub const pier_walk = 10

pub const max_seats = 120

pub type Seats = Int where 1 <= it <= max_seats
pub type Interval = Int where 1 <= it <= 120

// The boats of a ship at anchor. One leaves the ship every `interval` minutes, lands `crossing`
// minutes later, and starts straight back. Each holds `seats` seats for this operator's passengers.
pub data Shuttle { seats: Seats, interval: Interval, crossing: Interval }

pub type Landing = berth | anchor(Shuttle)

// The port's list gives both times on the ship's clock. `first_off` is when the gangway opens or
// the first boat leaves the ship. The port closes at night, which keeps each visit within its day.
pub data Visit {
  key id: Int,
  ship: Text,
  offset: Offset,
  first_off: ShipTime,
  all_aboard: ShipTime,
  landing: Landing,
}
  where 5 * 60 <= first_off.reading - offset,
    first_off.reading <= all_aboard.reading,
    all_aboard.reading - offset <= 23 * 60

// A day on which the port has one ship or more.
pub data PortDay { date: time.Date, visits: List<Visit> }

pub fn Visit.opens(self) -> IslandTime { @first_off.on_island(@offset) }

pub fn Visit.closes(self) -> IslandTime { @all_aboard.on_island(@offset) }

// The last moment at which a passenger may step back aboard.
pub fn Visit.deadline(self) -> IslandTime {
  claim result.on_ship(@offset).reading == @all_aboard.reading - 45

  @closes().plus(-safety_margin)
}
