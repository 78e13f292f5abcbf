// Moves a group between a ship and the pier.
//
// A shuttle's seats are numbered from 0 through the whole day, separately in each direction, so
// with 20 seats a boat, seat 45 is on the third boat. A group takes seats in a row.
import ./clock { IslandTime }
import ./visit { Seats, Shuttle, Visit }

pub type Direction = ashore | aboard

// A group's way over in one direction. `done` is when its last passenger has arrived.
pub data Passage { first_seat: Int, passengers: Seats, done: IslandTime } where first_seat >= 0

// The part of a group that crosses in one boat.
pub data Batch { passengers: Int, leaves: IslandTime, arrives: IslandTime }

pub fn Passage.next_seat(self) -> Int { @first_seat + @passengers }

// Brings a group ashore as early as it can come, given that the seats before `free_seat` are taken.
pub fn bring_ashore(visit: Visit, passengers: Seats, free_seat: Int) -> Passage {
  require free_seat >= 0

  :anchor(shuttle) = visit.landing
    else return Passage { first_seat: free_seat, passengers, done: visit.opens() }

  take_seats(shuttle, first_boat(visit, shuttle, :ashore), free_seat, passengers)
}

// Takes a group back, from the first free seat on a boat that leaves once it's `ready` to board.
pub fn bring_aboard(visit: Visit, passengers: Seats, free_seat: Int, ready: IslandTime) -> Passage {
  require free_seat >= 0

  :anchor(shuttle) = visit.landing
    else return Passage { first_seat: free_seat, passengers, done: ready }

  first = first_boat(visit, shuttle, :aboard)
  boats_missed = max(0, first.minutes_until(ready)).ceil_div(shuttle.interval)
  take_seats(shuttle, first, max(free_seat, boats_missed * shuttle.seats), passengers)
}

// The boats that a passage uses. A ship at a berth has none.
pub fn batches(visit: Visit, direction: Direction, passage: Passage) -> List<Batch> {
  :anchor(shuttle) = visit.landing else return []

  var found = List<Batch>()
  for boat in passage.first_seat / shuttle.seats..=(passage.next_seat() - 1) / shuttle.seats {
    from = max(passage.first_seat, boat * shuttle.seats)
    to = min(passage.next_seat(), (boat + 1) * shuttle.seats)
    leaves = first_boat(visit, shuttle, direction).plus(boat * shuttle.interval)
    found.push(Batch { passengers: to - from, leaves, arrives: leaves.plus(shuttle.crossing) })
  }

  found
}

// When the day's first boat sets off in a direction.
fn first_boat(visit: Visit, shuttle: Shuttle, direction: Direction) -> IslandTime {
  match direction {
    :ashore => visit.opens()
    :aboard => visit.opens().plus(shuttle.crossing)
  }
}

fn take_seats(shuttle: Shuttle, first: IslandTime, first_seat: Int, passengers: Seats) -> Passage {
  require first_seat >= 0

  last_boat = (first_seat + passengers - 1) / shuttle.seats
  done = first.plus(last_boat * shuttle.interval + shuttle.crossing)
  Passage { first_seat, passengers, done }
}
