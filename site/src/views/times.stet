// Every time of day is drawn by one of these, which says whose clock it's on.
import ../rules/clock { IslandTime, ShipTime }

pub view OnIsland(time: IslandTime) { <span class="clock">{time.text()}</span> }

pub view OnShip(time: ShipTime) { <span class="clock ship">{time.text()}</span> }

// A label on a scale, which has the clock's name under its digits.
pub view Tick(time: IslandTime) {
  text = time.text()
  (digits, owner) = text.cut(' ')

  <span class="tick">"{digits} " <small>{owner else ""}</small></span>
}
