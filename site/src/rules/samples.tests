// Small visits and tours that the tests of the rules share.
import ./clock { Offset, ship_time }
import ./visit { Landing, Shuttle, Visit }

// Its boats leave the ship every 15 minutes, with 20 seats, and take 10 minutes to cross.
pub const at_anchor = Landing.anchor(Shuttle { seats: 20, interval: 15, crossing: 10 })

// Passengers may be ashore from 08:00 to 16:00 on the ship's clock.
pub fn visit_of(landing: Landing, offset: Offset = 0, id: Int = 1) -> Visit {
  Visit {
    id,
    ship: "Test",
    offset,
    first_off: ship_time(8, 0),
    all_aboard: ship_time(16, 0),
    landing,
  }
}
