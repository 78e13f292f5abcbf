// Every time of day is drawn by one of these, which says whose clock it's on.
import ../rules/clock { IslandTime, Offset, ShipTime, StatedTime }
import ../rules/exceptions { Instead }

pub view OnIsland(time: IslandTime) { <span class="clock">{time.text()}</span> }

pub view OnShip(time: ShipTime) { <span class="clock ship">{time.text()}</span> }

pub view AsStated(time: StatedTime) {
  <span class="clock" class.ship={time.clock == :ship}>{time.text()}</span>
}

// A label on a ruler, which has the clock's name under its digits.
pub view Tick(time: IslandTime, ship_offset: Offset?) {
  text = if ship_offset is some(offset) { time.on_ship(offset).text() } else { time.text() }
  (digits, owner) = text.cut(' ')

  <span class="tick" class.ship={ship_offset is not none}>
    "{digits} " <small>{owner else ""}</small>
  </span>
}

// Marks a start that holds for one date only. It draws nothing for any other.
pub view OwnStart(exception: Instead?) {
  if exception?.start() is some(start) {
    <small class="own-start">"Own start, " <OnIsland time={start}/></small>
  }
}
