import ./example { example }

test "a form can't be filled in with an id twice, or with a vehicle that isn't on it" {
  (route, vehicles, departures) = (example.route, example.vehicles, example.departures)
  expect filled_in(route, vehicles, departures) is not none
  expect filled_in(Route { stops: route.stops + [route.stops[0]] }, vehicles, departures) is none
  expect filled_in(route, vehicles + [vehicles[0]], departures) is none
  expect filled_in(route, vehicles, departures + [departures[0]]) is none
  expect filled_in(route, [vehicles[0]], departures) is none
}
