// Reads back every time on every screen, and compares its digits and its clock with the slow model.
import test_tabs { BrowserTab, css }
import ./rules/application { Application, Departure }
import ./rules/example { example }
import ./rules/port
import ./rules/season_model { Outcome, Ruling, in_words, letter_of }
import ./steps { awkward, choose, effect_in_words, irregular, open_with, time_on, two_clocks }

with test_tabs

// The rulers of a whole day have these labels, in island time.
const ticks: List<Int> = [8 * 60, 12 * 60, 16 * 60, 20 * 60]

fn island(minutes: Int) -> Text { time_on("island", minutes) }

fn ship(minutes: Int) -> Text { time_on("ship", minutes) }

// A time on the clock of the departure's usual start.
fn stated(departure: Departure, minutes: Int) -> Text {
  if departure.start.clock == :ship { ship(minutes) } else { island(minutes) }
}

fn usual(departure: Departure) -> Text { stated(departure, departure.start.minutes) }

// Whatever looks like a time, with any note of its day and the two words that follow it.
fn times_in(text: Str) -> List<Text> {
  words = text.words().list()
  var found = List<Text>()
  for at, word in words {
    if not any i in 1..word.size - 1 {
      word[i] == ':' and word[i - 1].is_digit() and word[i + 1].is_digit()
    } {
      continue
    }

    from = if at >= 2 and words[at - 1] == "day)" { at - 2 } else { at }
    time = words[from..min(at + 3, words.size)].join(" ")
    found.push(time.strip_suffix(".") else time)
  }

  found
}

// Each region has just these times, and there's none anywhere else in `whole`.
fn expect_times(tab: BrowserTab, whole: Str, regions: [(Text, List<Text>)]) {
  for (selector, times) in regions {
    expect (selector, times_in(tab.texts(css(selector)).join(" "))) == (selector, times)
  }

  expect times_in(tab.texts(css(whole))[0]).size == regions.sum(region => region.1.size)
}

// The time that marks an own start, if that's what the outcome has.
fn own_start_of(outcome: Outcome, form: Application) -> List<Text> {
  exception = season_model.exception_for(form, outcome.departure.id, outcome.date)
  if exception is some(:own_start(start)) { [island(start.minutes)] } else { [] }
}

// The times beside the form, while this departure is chosen.
fn season_times(
  tab: BrowserTab,
  form: Application,
  chosen: Departure,
  rulings: [Ruling],
) -> List<(Text, List<Text>)> {
  start = chosen.start.minutes
  for_season = rulings.filter(it => it.is_for_season)
  shifts =
    List.filled_by(2 * 1440, it => it - 1440).filter(it => for_season.any(r => r.shift == it))
  offered = rulings.map(it => it.outcome).filter(it => it.is_offered())

  // The chart picks its own hours, which are whole ones between the slider's ends.
  (from, to) = (slider_end(tab, "min"), slider_end(tab, "max"))
  gap = ((to - from) / 60).ceil_div(5)
  hours = List.filled_by(24, it => it * 60).filter(it => from < it < to and it / 60 % gap == 0)
  [
    (".departures", form.departures.map(usual)),
    (".explorer .handle", [usual(chosen)]),
    (".explorer .ruler", hours.map(it => stated(chosen, it))),
    (".shifts", shifts.sorted_by(it => it.abs()).map(it => stated(chosen, start + it))),
    (".findings thead", ticks.map(island)),
    (".findings .own-start", rulings.flat_map(it => own_start_of(it.outcome, form))),
    (".findings .result", offered.map(it => island(it.aboard - it.visit.offset))),
  ]
}

fn slider_end(tab: BrowserTab, name: Str) -> Int {
  tab.attribute(css("input[type=range]"), name)?.to_int() else panic("the slider has no {name}")
}

test "each departure's season is on the right clocks, and has the model's results" {
  form = each(example, awkward, irregular, two_clocks)
  tab = open_with(form)
  tab.click("Departures")
  tour = form.route.stops.sum(stop => stop.drive + stop.stay) + form.route.drive_back
  in_order = form.exceptions.sorted_by(it => (it.departure, it.date.day_number()))
  listed =
    (".exceptions", in_order.filter_map(it => it.instead.start()).map(it => island(it.minutes)))
  for position, departure in form.departures {
    choose(tab, position)
    if tab.count(css(".shifts .link"), showing: "Show all") > 0 { tab.click(css(".shifts .link")) }
    rulings = season_model.rulings(form, departure.id, port.season)
    returns = (".title .hint", form.departures.map(it => stated(it, it.start.minutes + tour)))
    expect_times(tab, "body", season_times(tab, form, departure, rulings) + [returns, listed])
    expect tab.texts(css(".result strong")) == rulings.map(it => it.result)

    start = usual(departure)
    expect tab.attribute(css("input[type=range]"), "aria-valuetext") == start
    expect tab.value("Leaves ({start[6..]}), departure {letter_of(departure)}") == start[..5]
  }
}

test "every time field is labeled as island time, and holds it" {
  tab = open_with(awkward)
  expect tab.texts(css("label:has(input[type=time])"))
    == ["Opens (island time)", "Closes (island time)"]
  expect tab.value("Opens (island time), Caves") == "08:35"
  expect tab.value("Closes (island time), Caves") == "15:50"
  tab.click("Departures")
  expect tab.texts(css("label:has(input[type=time])")) == List.filled(5, "Leaves (island time)")
}

// Each step of a timetable, and when it is on the ship's clock.
fn steps_of(outcome: Outcome, form: Application) -> List<(Text, Int)> {
  visit = outcome.visit
  (opening, crossing) = match visit.landing {
    :berth => ("The gangway opens", 0)
    :anchor(boats) => ("The first boat leaves the ship", boats.crossing)
  }

  var found: List<(Text, Int)> = [(opening, visit.first_off.reading)]
  for leaves in Set.of(outcome.out) {
    found.push(("A boat lands {people_at(leaves, outcome.out)}", leaves + crossing))
  }

  found.push(("Everyone has reached the vehicle", outcome.gathered))
  found.push(("The tour leaves the pier", outcome.leaves))
  var now = outcome.leaves
  for stop in form.route.stops {
    found.push(("{stop.name}, for {in_words(stop.stay)}", now + stop.drive))
    now += stop.drive + stop.stay
  }

  found.push(("The tour is back at the pier", outcome.returns))
  for leaves in Set.of(outcome.back) {
    found.push(("A boat takes {people_at(leaves, outcome.back)} back", leaves))
  }

  found.push(("Everyone is back aboard", outcome.aboard))
  found.push(("The 45 min safety margin begins", visit.all_aboard.reading - 45))
  found.push(("All aboard", visit.all_aboard.reading))
  found.sorted_by(step => step.1)
}

fn people_at(leaves: Int, boats: [Int]) -> Text {
  boats.count(boat => boat == leaves).with_noun("passenger", "passengers")
}

test "every visit's timetable has the model's steps, each on the right two clocks" {
  set_time_limit(120s)
  (form, position) = each(
    (example, 0),
    (example, 2),
    (awkward, 1),
    (awkward, 2),
    (awkward, 4),
    (irregular, 0),
    (two_clocks, 1),
    (two_clocks, 2),
  )
  tab = open_with(form)
  choose(tab, position)
  departure = form.departures[position]
  for row, ruling in season_model.rulings(form, departure.id, port.season) {
    tab.click(css(".findings tbody tr:nth-child({row + 1}) .ship-name"))
    story = if ruling.result == "Not running this date" {
      []
    } else {
      steps_of(ruling.outcome, form)
    }

    offset = ruling.outcome.visit.offset
    expect tab.texts(css(".timetable .event")) == story.map(step => step.0)
    expect_times(tab, "dialog", [
      (".exception", [usual(departure)]),
      (
        ".ruling",
        if ruling.shift is some(shift) { [island(ruling.outcome.start() + shift)] } else { [] },
      ),
      ("dialog .ruler", ticks.map(island) + ticks.map(tick => ship(tick + offset))),
      (".timetable", story.flat_map(step => [island(step.1 - offset), ship(step.1)])),
    ])
    tab.click("Close")
  }
}

test "the port's list has every visit on the right two clocks" {
  tab = open_with(example)
  tab.click("Ships' visits")
  times = port.season.flat_map(day => day.visits).flat_map(visit => {
    (off, aboard, offset) = (visit.first_off.reading, visit.all_aboard.reading, visit.offset)
    [
      ship(off),
      island(off - offset),
      ship(aboard),
      island(aboard - offset),
      island(aboard - offset - 45),
    ]
  })

  expect_times(tab, "body", [("tbody", times)])
}

test "the finished application has each offer in its ship's time, and the rest on their own clocks" {
  form = each(example, awkward, irregular, two_clocks)
  tab = open_with(form)
  tab.click("Application")
  rulings = form.departures.flat_map(it => season_model.rulings(form, it.id, port.season))
  offered = rulings.map(it => it.outcome).filter(it => it.is_offered())
  missed = rulings.filter(it => not it.outcome.is_offered())
  hours = form.route.stops.filter_map(stop => stop.hours)
  expect_times(tab, "body", [
    (".itinerary", hours.flat_map(it => [island(it.opens.minutes), island(it.closes.minutes)])),
    (".departure h3", form.departures.map(usual)),
    (
      ".offered td:nth-child(n+3)",
      offered.flat_map(it => [it.leaves, it.aboard, it.visit.all_aboard.reading].map(ship)),
    ),
    (".offered .own-start", offered.flat_map(it => own_start_of(it, form))),
    (".missed .own-start", missed.flat_map(it => own_start_of(it.outcome, form))),
  ])

  expect tab.texts(css(".missed td:nth-child(3)"))
    == missed.map(it => it.outcome.reasons.join(". "))
  expect tab.texts(css(".missed td:nth-child(4)")) == missed.map(it => with_its_cost(it, form))
}

// A shift is followed by what taking it would do to every departure's offers.
fn with_its_cost(ruling: Ruling, form: Application) -> Text {
  if ruling.result == "Not running this date" { return "None" }

  var cell = ruling.result
  for way, (gained, lost) in season_model.effects(ruling, form, port.season) {
    cell.add(" {["For this date", "For the season"][way]}: {effect_in_words(gained, lost)}")
  }

  cell
}
