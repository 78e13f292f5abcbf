import ./rules/example { example }
import ./rules/port

fn gaps_in(form: Application) -> List<(Text, Part)> {
  gaps(form, season.offers(form, port.season)).map(gap => (gap.request, gap.part))
}

expect gaps_in(example).is_empty()

test "a blank form needs everything, each in its own part" {
  expect gaps_in(application.blank()) == [
    ("Name the tour", :tour),
    ("Say who the operator is", :tour),
    ("Give a phone number or an e-mail address", :tour),
    ("Add a stop", :stops),
    ("Add a vehicle", :vehicles),
    ("Add a departure", :departures),
  ]
}

test "spaces don't count as a name or a contact" {
  var form = copy example
  (form.tour, form.contact) = (" ", " ")
  expect gaps_in(form).map(gap => gap.0)
    == ["Name the tour", "Give a phone number or an e-mail address"]
}

test "a departure that never gets its vehicle holds the application back" {
  var form = copy example
  form.update_departure(application.Departure { ..example.departures[0], id: 2 })
  expect gaps_in(form) == [("Move or remove departure C, which serves no visit", :departures)]
}

fn with_vehicles_named(first: Str, second: Str) -> Application {
  var form = copy example
  form.update_vehicle(Vehicle { ..example.vehicles[0], name: first })
  form.update_vehicle(Vehicle { ..example.vehicles[1], name: second })
  form
}

test "two vehicles can't have names that read alike" {
  (first, second) = each(("Van", "van "), ("Red  van", "Red van"), ("Vehicle 2", ""))
  expect gaps_in(with_vehicles_named(first, second))
    == [("Give each vehicle a name of its own, and list it only once", :vehicles)]
}

test "vehicles that are numbered, by the operator or by the page, can be handed in" {
  (first, second) = each(("Van 1", "Van 2"), ("Van", "Van 2"), ("", ""))
  expect gaps_in(with_vehicles_named(first, second)).is_empty()
}
