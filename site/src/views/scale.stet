// A stretch of the island's day, laid out from left to right.
import ../rules/clock { IslandTime, Offset, island_time }
import ./times { Tick }

pub data Scale { from: IslandTime, to: IslandTime } where from.minutes < to.minutes

// Every visit of the season falls within this.
pub const whole_day = Scale { from: island_time(6, 0), to: island_time(22, 0) }

pub fn Scale.length(self) -> Int { @from.minutes_until(@to) }

// How far along a time is, as a percentage. One that's off the scale is at its end.
pub fn Scale.place(self, time: IslandTime) -> F64 {
  (100.0 * F64(@from.minutes_until(time)) / F64(@length())).clamp(0.0, 100.0)
}

// Up to five whole hours, none of which is at an end, where its label wouldn't fit. A single
// hour has its half.
fn Scale.ticks(self) -> List<IslandTime> {
  gap = if @length() <= 60 { 30 } else { @length().ceil_div(5 * 60) * 60 }
  times = List.filled_by(24 * 60 / gap + 1, index => IslandTime { minutes: index * gap })
  times.filter(time => @from < time and time < @to)
}

// Given a ship's offset, the same moments are labeled by that ship's clock.
pub view Ruler(scale: Scale, ship_offset: Offset? = none) {
  <div class="ruler">
    for tick in scale.ticks() key tick.minutes {
      <span style.left="{scale.place(tick)}%"><Tick time={tick} ship_offset={ship_offset}/></span>
    }
  </div>
}
