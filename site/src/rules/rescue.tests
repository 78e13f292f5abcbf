import ./clock { Offset, island_time }
import ./route { Hours, Stop }
import ./samples { at_anchor, beach_route, day_of, run_of, visit_of }

// The smallest shift for the last of the runs.
fn shift_for(runs: [Run], visit: Visit, route: Route = beach_route) -> Int? {
  day = day_of([visit])
  run = runs[runs.size - 1]
  Case { route, runs, day, run, visit, start: run.start.on_island(visit.offset) }.smallest_shift()
}

test "a departure that's too early moves later, and one that's too late moves earlier" {
  expect shift_for([run_of(0, island_time(8, 3))], visit_of(:berth)) == 7
  expect shift_for([run_of(0, island_time(12, 18))], visit_of(:berth)) == -13
}

test "the shift is what it takes to catch the boat before, and not just the minutes late" {
  // It's ready at 15:09 for the 15:10 boat, which is 5 minutes late. The one before is at 14:55.
  expect shift_for([run_of(0, island_time(11, 59))], visit_of(at_anchor)) == -14
}

test "a shift doesn't take the vehicle from another departure" {
  // Leaving 16 minutes earlier would get the vehicle first.
  runs = [run_of(0, island_time(8, 30)), run_of(1, island_time(8, 45))]
  expect shift_for(runs, visit_of(:berth)) == 180
}

test "of two shifts that are equally small, the earlier is given" {
  // The tour and its turnaround take 75 minutes, so it can go just before the other or just after.
  short = Route { stops: [Stop { id: 0, name: "", drive: 15, stay: 30 }], drive_back: 15 }
  runs = [run_of(0, island_time(11, 0)), run_of(1, island_time(11, 0))]
  expect shift_for(runs, visit_of(:berth), route: short) == -75
}

test "no shift helps a tour that's too long, or a stop that's closed all day" {
  runs = [run_of(0, island_time(9, 0))]
  too_long = Route { ..beach_route, drive_back: 300 }
  expect shift_for(runs, visit_of(:berth), route: too_long) is none

  hours = Hours { opens: island_time(0, 0), closes: island_time(23, 0), closed_on: [:friday] }
  shut = Route { stops: [Stop { id: 0, name: "", drive: 5, stay: 5, hours }] }
  expect shift_for(runs, visit_of(:berth), route: shut) is none
}

type Minute = Int where 0 <= it < 24 * 60

test "a lone departure's shift is the nearest start that's offered" (at: Minute, offset: Offset) {
  visit = visit_of(at_anchor, offset: offset)

  // On the ship's clock, one boatload can leave the pier at any time from 08:20 to 11:45.
  nearest = (at + offset).clamp(8 * 60 + 20, 11 * 60 + 45) - offset
  expect shift_for([run_of(0, IslandTime { minutes: at })], visit) == nearest - at
}
