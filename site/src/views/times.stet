// Every time of day is drawn by one of these, which says whose clock it's on.
import ../rules/clock { IslandTime, ShipTime }

pub view OnIsland(time: IslandTime) { <span class="clock">{time.text()}</span> }

pub view OnShip(time: ShipTime) { <span class="clock ship">{time.text()}</span> }
