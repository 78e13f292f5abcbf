// The two kinds of clock. They're separate types, so comparing one with the other doesn't compile,
// and each prints with its owner's name.
import json { Json }

pub const minutes_a_day = 24 * 60

// How many minutes a ship's clock is ahead of the island's. It's negative if the ship's is behind.
pub type Offset = Int where -180 <= it <= 180

// A reading of the island's clock, in minutes since the midnight that began the day of a visit.
// Every comparison is made between two of these.
pub data IslandTime { minutes: Int }
pub IslandTime is Ordered
pub IslandTime is Json

// A reading of a ship's clock. It has no order, so it has to be converted before it's compared.
pub data ShipTime { reading: Int }

pub table WhoseClock | label: Str {
  island             | "Island's clock"
  ship               | "Ship's clock"
}

// A time as an operator states it. On the ship's clock, it's another moment for each ship. So it
// has no order either, and has to be converted for some ship before it's compared.
pub data StatedTime { minutes: Int, clock: WhoseClock = :island }
pub StatedTime is Json

pub fn island_time(hour: Int, minute: Int) -> IslandTime {
  IslandTime { minutes: hour * 60 + minute }
}

pub fn ship_time(hour: Int, minute: Int) -> ShipTime { ShipTime { reading: hour * 60 + minute } }

pub fn IslandTime.plus(self, minutes: Int) -> IslandTime {
  IslandTime { minutes: @minutes + minutes }
}

// This is negative if `other` is the earlier of the two.
pub fn IslandTime.minutes_until(self, other: IslandTime) -> Int { other.minutes - @minutes }

pub fn IslandTime.is_within_day(self) -> Bool { 0 <= @minutes < minutes_a_day }

pub fn IslandTime.on_ship(self, offset: Offset) -> ShipTime {
  claim result.reading - @minutes == offset

  ShipTime { reading: @minutes + offset }
}

pub fn ShipTime.on_island(self, offset: Offset) -> IslandTime {
  claim @reading - result.minutes == offset

  IslandTime { minutes: @reading - offset }
}

pub fn IslandTime.stated(self) -> StatedTime { StatedTime { minutes: @minutes, clock: :island } }

pub fn StatedTime.plus(self, minutes: Int) -> StatedTime {
  StatedTime { ..self, minutes: @minutes + minutes }
}

pub fn StatedTime.is_within_day(self) -> Bool { 0 <= @minutes < minutes_a_day }

pub fn StatedTime.on_island(self, offset: Offset) -> IslandTime {
  match @clock {
    :island => IslandTime { minutes: @minutes }
    :ship => ShipTime { reading: @minutes }.on_island(offset)
  }
}

pub fn StatedTime.text(self) -> Text { "{face(@minutes)} {@clock.name} time" }

pub fn IslandTime.text(self) -> Text { "{face(@minutes)} island time" }

pub fn ShipTime.text(self) -> Text { "{face(@reading)} ship time" }

// What a 24-hour clock shows, with a note if that's on another day.
fn face(minutes: Int) -> Text {
  of_day = minutes.floor_mod(minutes_a_day)
  digits = "{(of_day / 60).zero_pad(2)}:{(of_day % 60).zero_pad(2)}"
  days = minutes.floor_div(minutes_a_day)
  if days == 0 { return digits }

  sign = if days > 0 { "+" } else { "−" }
  "({sign}{days.abs().with_noun("day", "days")}) {digits}"
}

// A line never ends at this space, so it's the one to write within a length.
pub const glue = "\u{a0}"

// A length of time, such as "45 min", "2 h" or "3 h 5 min".
pub fn span(minutes: Int) -> Text {
  require minutes >= 0

  match (minutes / 60, minutes % 60) {
    (0, rest) => "{rest}{glue}min"
    (hours, 0) => "{hours}{glue}h"
    (hours, rest) => "{hours}{glue}h{glue}{rest}{glue}min"
  }
}

pub fn describe_offset(offset: Offset) -> Text {
  if offset == 0 { return "same as island" }

  "{span(offset.abs())} {if offset > 0 { "ahead" } else { "behind" }}"
}
