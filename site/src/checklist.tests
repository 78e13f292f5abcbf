import random { Rng }
import extra/sortable/moves { Move, Place }
import ./rules/clock
import ./rules/example { example }
import ./rules/port
import ./rules/samples { may, not_running, own_start, with_exceptions }
import ./rules/season

fn gaps_in(form: Application) -> List<(Text, Part)> {
  gaps(form, season.offers(form, port.season)).map(gap => (gap.request, gap.part))
}

expect gaps_in(example).is_empty()

test "a blank form needs everything, each in its own part" {
  expect gaps_in(application.blank()) == [
    ("Name the tour", :tour),
    ("Say who the operator is", :tour),
    ("Give a phone number or an e-mail address", :tour),
    ("Add a stop", :stops),
    ("Add a vehicle", :vehicles),
    ("Add a departure", :departures),
  ]
}

test "spaces don't count as a name or a contact" {
  var form = copy example
  (form.tour, form.contact) = (" ", " ")
  expect gaps_in(form).map(gap => gap.0)
    == ["Name the tour", "Give a phone number or an e-mail address"]
}

test "a departure that never gets its vehicle holds the application back" {
  var form = copy example
  form.update_departure(application.Departure { ..example.departures[0], id: 2 })
  expect gaps_in(form) == [("Move or remove departure C, which serves no visit", :departures)]
}

test "a departure needs an offer on some date, from whichever start" {
  idle: List<(Text, Part)> = [("Move or remove departure C, which serves no visit", :departures)]
  expect gaps_in(with_exceptions(example, port.season.map(day => not_running('C', day.date))))
    == idle

  var form = with_exceptions(example, [own_start('C', may(4), 13, 15)])
  form.update_departure(application.Departure {
    ..example.departures[2],
    start: clock.island_time(5, 0).stated(),
  })

  expect gaps_in(form).is_empty()
}

fn with_vehicles_named(first: Str, second: Str) -> Application {
  var form = copy example
  form.update_vehicle(Vehicle { ..example.vehicles[0], name: first })
  form.update_vehicle(Vehicle { ..example.vehicles[1], name: second })
  form
}

test "two vehicles can't have names that read alike" {
  (first, second) = each(("Van", "van "), ("Red  van", "Red van"), ("Vehicle 2", ""))
  expect gaps_in(with_vehicles_named(first, second))
    == [("Give each vehicle a name of its own, and list it only once", :vehicles)]
}

test "vehicles that are numbered, by the operator or by the page, can be handed in" {
  (first, second) = each(("Van 1", "Van 2"), ("Van", "Van 2"), ("", ""))
  expect gaps_in(with_vehicles_named(first, second)).is_empty()
}

fn are_one_vehicle(first: Str, second: Str) -> Bool {
  gaps(with_vehicles_named(first, second), []).any(gap => gap.part == :vehicles)
}

// Each row has the ways to write one thing that can be seen. No two rows look alike.
const spellings: List<List<Text>> = [
  ["b", "B"],
  ["e", "E"],
  ["é", "É", "e\u{301}", "E\u{200b}\u{301}"],
  ["è"],
  ["ß", "ẞ"],
  ["σ", "ς", "Σ"],
  ["车"],
  ["🚌", "🚌\u{fe0f}"],
  ["1"],
  ["2"],
  ["-"],
  ["."],
  ["'"],
]

// Spaces of several widths, joiners, marks of direction, a soft hyphen, fillers and controls.
const unseen: List<Text> = [
  "", "", " ", "  ", "\t", "\u{a0}", "\u{2009}", "\u{3000}", "\u{200b}", "\u{200d}", "\u{2060}",
  "\u{feff}", "\u{200f}", "\u{ad}", "\u{3164}", "\u{2800}", "\u{fffc}", "\u{e0041}", "\u{7f}",
]

fn write_name(rows: [Int], edit rng: Rng) -> Text {
  var name = unseen[rng.below(unseen.size)]
  for row in rows {
    name.add(spellings[row][rng.below(spellings[row].size)])
    name.add(unseen[rng.below(unseen.size)])
  }

  name
}

test "however two names are written, they're the same just if they look it" (seed: u32) {
  var rng = random.new(seed)
  first = List.filled_by(1 + rng.below(5), _ => rng.below(spellings.size))
  var second = copy first
  match rng.below(4) {
    0 => second[rng.below(first.size)] = rng.below(spellings.size)
    1 => second.insert(rng.below(first.size + 1), rng.below(spellings.size))
    else => {}
  }

  expect are_one_vehicle(write_name(first, edit rng), write_name(second, edit rng))
    == (first == second)
}

test "nothing that Unicode lists as a space, a control or invisible makes a name different" {
  ranges = unicode.property_ranges(each("White_Space", "Cc", "Default_Ignorable_Code_Point"))
    else panic("there's no such property")
  for range in ranges.chunks(2) {
    for code in range[0]..=range[1] {
      expect are_one_vehicle("Mini{Char.of(code) else panic("not a character")}bus", "Minibus")
    }
  }
}

// A stop is given by its id, and is moved to just before the other, or else to the end.
type Line = Int where 0 <= it <= 4
type Rearrangement = add | remove(Line) | move(Line, Line)

// Where each drive starts, by where it ends. The pier is -1.
fn starts_of(form: Application) -> Map<Int, Int> {
  places = [-1] + form.route.stops.map(stop => stop.id) + [-1]
  Map.of(List.filled_by(places.size - 1, at => at), at => (places[at + 1], places[at]))
}

test "however the stops are rearranged, a check is asked for just while a drive has moved" (
  changes: List<Rearrangement>,
  is_timed_back: Bool,
  next_door: List<Line>,
) {
  var form = copy example, moved = Set<Int>()
  if not is_timed_back { form.set_drive(none, 0) }
  for id in next_door { form.set_drive(Int(id), 0) }
  for change in changes {
    before = starts_of(form)
    match change {
      :add => _ = form.add_stop()
      :remove(id) => form.remove_stop(id)
      :move(id, before_id) => {
        (from, to) = (Place { list: 0, index: 0 }, Place { list: 0, index: 12 })
        form.move_stop(Move { id: Int(id), from, to, before: Int(before_id) })
      }
    }

    after = starts_of(form)
    for end, start in before {
      if not after.has(end) {
        _ = moved.swap_remove(end)
      } else if after.get(end) != start and (end != -1 or is_timed_back) {
        moved.add(end)
      }
    }

    expect gaps_in(form).has(("Check the time of each marked drive", :stops)) == (moved.size > 0)
  }
}
