import ./clock { island_time }
import ./samples { at_anchor, beach_route, run_of, visit_of }

fn trip_at(start: IslandTime, visit: Visit, seats: Seats = 20) -> Trip {
  plan_trip(beach_route, run_of(0, start, seats: seats), visit, FreeSeats {})
}

test "the margin may be met to the minute" {
  // The tour ends at 15:05, and the walk at 15:15, which is 45 minutes before 16:00.
  expect trip_at(island_time(12, 5), visit_of(:berth)).spare_at_end() == 0
  expect trip_at(island_time(12, 6), visit_of(:berth)).spare_at_end() == -1
}

test "a ship that's an hour ahead takes an hour from the end of the day" {
  trip = trip_at(island_time(12, 5), visit_of(:berth, offset: 60))
  expect trip.spare_at_end() == -60
}

test "a ship that's an hour behind takes an hour from the start of the day" {
  expect trip_at(island_time(8, 10), visit_of(:berth)).spare_at_start() == 0
  expect trip_at(island_time(8, 10), visit_of(:berth, offset: -60)).spare_at_start() == -60
}

test "a coach needs more boats than a minibus, in both directions" {
  // Both are ready to board at 14:40, as a boat leaves. The third boat from then arrives at 15:20.
  minibus = trip_at(island_time(11, 30), visit_of(at_anchor), seats: 16)
  coach = trip_at(island_time(11, 30), visit_of(at_anchor), seats: 45)
  expect (minibus.gathered(), minibus.spare_at_end()) == (island_time(8, 20), 25)
  expect (coach.gathered(), coach.spare_at_end()) == (island_time(8, 50), -5)
}
