import ./clock { StatedTime, island_time }
import ./samples { at_anchor, beach_route, day_of, run_of, visit_of }

// Each offer's departure and visit.
fn offered(runs: [Run], visits: List<Visit>) -> List<(Int, Int)> {
  plan = plan_day(beach_route, runs, day_of(visits))
  plan.offers.map(offer => (offer.run.departure, offer.visit.id))
}

test "a vehicle goes out again only once it has been turned round" {
  first = run_of(0, island_time(8, 30))
  expect offered([first, run_of(1, island_time(11, 44))], [visit_of(:berth)]) == [(0, 1)]
  expect offered([first, run_of(1, island_time(11, 45))], [visit_of(:berth)]) == [(0, 1), (1, 1)]
}

test "the earlier departure gets the vehicle, whatever order they were entered in" {
  runs = [run_of(0, island_time(10, 0)), run_of(1, island_time(9, 0))]
  expect offered(runs, [visit_of(:berth)]) == [(1, 1)]
}

test "of two departures at one time, only the first gets the vehicle" {
  runs = [run_of(1, island_time(9, 0)), run_of(0, island_time(9, 0))]
  expect offered(runs, [visit_of(:berth)]) == [(0, 1)]
}

test "a departure that can't run leaves its vehicle to a later one" {
  runs = [run_of(0, island_time(9, 0)), run_of(1, island_time(10, 0))]
  expect offered(runs, [visit_of(:berth, offset: -60)]) == [(1, 1)]
}

test "two ships may share a departure, but not a vehicle that's out with the other" {
  ships = [visit_of(:berth, id: 1), visit_of(:berth, offset: -60, id: 2)]
  expect offered([run_of(0, island_time(10, 0))], ships) == [(0, 1), (0, 2)]
  runs = [run_of(0, island_time(9, 0)), run_of(1, island_time(10, 0))]
  expect offered(runs, ships) == [(0, 1)]
}

test "two groups that each fit alone can't both have the last safe boat" {
  // The 14:55 boat is the last to reach the ship by 15:15.
  first = run_of(0, island_time(11, 40), vehicle: 0)
  second = run_of(1, island_time(11, 45), vehicle: 1)
  expect offered([second], [visit_of(at_anchor)]) == [(1, 1)]
  plan = plan_day(beach_route, [first, second], day_of([visit_of(at_anchor)]))
  expect plan.misses.map(miss => (miss.trip.run, miss.obstacles)) == [(second, [:back_too_late(5)])]
}

test "two groups can't both have the first boat ashore" {
  runs = [run_of(0, island_time(8, 20), vehicle: 0), run_of(1, island_time(8, 20), vehicle: 1)]
  expect offered(runs, [visit_of(at_anchor)]) == [(0, 1)]
  expect offered(runs, [visit_of(:berth)]) == [(0, 1), (1, 1)]
}

test "a tour with no stops is offered to nobody" {
  plan = plan_day(Route {}, [run_of(0, island_time(10, 0))], day_of([visit_of(:berth)]))
  expect plan.misses.map(miss => miss.obstacles) == [[:no_stops]]
}

fn on_ship(run: Run) -> Run {
  Run { ..run, start: StatedTime { ..run.start, clock: :ship } }
}

test "departures on two clocks take their turns by the island's" {
  // The first leaves at 09:00 island time for a ship that's ahead, and otherwise at 10:00.
  runs = [on_ship(run_of(0, island_time(10, 0))), run_of(1, island_time(9, 30))]
  expect offered(runs, [visit_of(:berth, offset: 60)]) == [(0, 1)]
  expect offered(runs, [visit_of(:berth)]) == [(1, 1)]
}

test "on the ship's clock, two ships share a departure only if their clocks agree" {
  (offset, served) = each((0, [1, 2].map(id => id)), (1, [2]), (-1, [1]))
  ships = [visit_of(:berth, id: 1), visit_of(:berth, offset: offset, id: 2)]
  expect offered([on_ship(run_of(0, island_time(10, 0)))], ships).map(it => it.1) == served
}
