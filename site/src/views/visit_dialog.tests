import test_tabs { css, open_tab }
import ../rules/example { example }
import ../rules/port
import ../rules/season_model { Ruling }
import ../steps {
  call_off, choose, effect_in_words, enter, give_own_start, irregular, keep_ships_clock, open_with,
  result_at, scores, time_on, totals, two_clocks,
}

with test_tabs

test "the timetable follows each batch, on both clocks" {
  tab = open_tab("/")
  tab.click("Sapphire Tern, Fri 28 May")

  // The minibus leaves first, and has 16 of the first boat's 20 seats.
  expect tab.texts(css(".timetable tbody tr")) == [
    "The first boat leaves the ship 07:30 island time 09:30 ship time",
    "A boat lands 4 passengers 07:40 island time 09:40 ship time",
    "A boat lands 20 passengers 07:55 island time 09:55 ship time",
    "A boat lands 20 passengers 08:10 island time 10:10 ship time",
    "Everyone has reached the vehicle 08:20 island time 10:20 ship time",
    "The tour leaves the pier 09:15 island time 11:15 ship time",
    "Ember Crater, for 30 min 09:50 island time 11:50 ship time",
    "Old Wall Vineyard, for 1 h 10:40 island time 12:40 ship time",
    "Black Sand Cove, for 40 min 12:05 island time 14:05 ship time",
    "The tour is back at the pier 13:05 island time 15:05 ship time",
    "A boat takes 20 passengers back 13:25 island time 15:25 ship time",
    "A boat takes 20 passengers back 13:40 island time 15:40 ship time",
    "A boat takes 4 passengers back 13:55 island time 15:55 ship time",
    "Everyone is back aboard 14:05 island time 16:05 ship time",
    "The 45 min safety margin begins 14:15 island time 16:15 ship time",
    "All aboard 15:00 island time 17:00 ship time",
  ]
  expect tab.has_text(css(".ruling"), "Everyone is back 55\u{a0}min before all aboard")
  expect tab.texts(css(".tick.ship"))[0] == "10:00 ship time"
  expect tab.count(css(".problem")) == 0
}

test "the step that goes wrong is marked" {
  tab = open_tab("/")
  cases = [
    ("Lady Perpetua, Mon 24 May", "Old Wall Vineyard, for 1 h"),
    ("Lady Perpetua, Thu 5 Aug", "Everyone has reached the vehicle"),
    ("Kittiwake, Fri 9 Jul", "Everyone is back aboard"),
  ]

  for (visit, step) in cases {
    tab.click(visit)
    expect tab.texts(css(".problem")) == [step]
    tab.click("Close")
  }
}

test "a visit can be rescued from its timetable" {
  tab = open_tab("/")
  tab.click("Kittiwake, Fri 9 Jul")
  (way, score, usual) = each(("For this date", "18", "09:15"), ("For the season", "15", "09:00"))
  tab.click(way)
  expect tab.count(css("dialog")) == 0
  expect result_at(tab, 14) == "Offered Aboard by 13:40 island time"
  expect scores(tab)[0] == score
    and tab.texts(css(".departures .clock"))[0] == "{usual} island time"
}

test "a filtered row opens its own visit" {
  tab = open_tab("/")
  tab.click("Filter by Result")
  tab.click(css("label", showing: "Out of reach"))
  tab.press("escape")
  expect tab.texts(css(".ship-name")) == ["Lady Perpetua", "Kittiwake"]
  tab.click(css(".ship-name", text: "Kittiwake"))
  expect tab.texts(css("dialog h2")) == ["Kittiwake, Sun 22 Aug"]
}

test "two ships that share a departure are told that they share its seats" {
  tab = open_tab("/")
  expect result_at(tab, 8) == "Offered, seats shared Aboard by 13:15 island time"

  // Two ships are in on 21 July too, but only one of them is served.
  expect result_at(tab, 16) == "Offered Aboard by 13:15 island time"
  tab.click("Marigold Queen, Fri 11 Jun")
  expect tab.has_text(css(".ruling"), "Its 44 seats are shared with the day's other ship.")
}

// What the dialog should say, paragraph by paragraph.
fn paragraphs_for(ruling: Ruling) -> List<Text> {
  outcome = ruling.outcome
  name = "Departure {season_model.letter_of(outcome.departure)}"
  if outcome.is_offered() {
    seats = if ruling.result == "Offered" {
      "All {outcome.vehicle.seats} seats can be sold."
    } else {
      "Its {outcome.vehicle.seats} seats are shared with the day's other ship."
    }

    spare = season_model.in_words(outcome.visit.all_aboard.reading - outcome.aboard)
    return [
      "{name} is offered. {seats} Everyone is back {spare} before all aboard, and the port asks for 45 min.",
    ]
  }

  advice = match ruling.result {
    "No start time fits" =>
      "No start time fits this visit. Only a change to the tour or its vehicle could help."
    "Other departures in the way" => "By itself it could serve this visit, but at every start that suits, another departure needs its vehicle or its seats in the boats."
    "Fits as an own start" => "Fits as an own start, at {time_on("island", outcome.start())}. The day's ships then have one start between them."
    "Not running this date" => return ["{name} isn't offered. Not running this date."]
    else => {
      start = outcome.start() + (ruling.shift else panic("there's no shift"))
      "{ruling.result}, at {time_on("island", start)}. That's the smallest shift that rescues it."
    }
  }

  ["{name} isn't offered. {outcome.reasons.join(". ")}.", advice]
}

test "each visit's ruling is the slow model's" {
  set_time_limit(120s)
  (form, position) = each((example, 1), (irregular, 1), (two_clocks, 2))
  tab = open_with(form)
  choose(tab, position)
  for row, ruling in season_model.rulings(form, form.departures[position].id, port.season) {
    tab.click(css(".findings tbody tr:nth-child({row + 1}) .ship-name"))
    expect tab.texts(css(".ruling p")) == paragraphs_for(ruling)
    effects = season_model.effects(ruling, form, port.season)
    labels: List<Text> = ["For this date", "For the season"]
    expect tab.texts(css(".way button")) == labels[..effects.size]
    expect tab.texts(css(".way span")) == effects.map(it => effect_in_words(it.0, it.1))
    tab.click("Close")
  }
}

test "a step that's in time to the minute isn't marked" {
  tab = open_tab("/")
  for visit in ["Lady Perpetua, Thu 5 Aug", "Lady Perpetua, Tue 29 Jun"] {
    // At the quay, the smallest shift leaves no minute to spare.
    tab.click(visit)
    expect tab.count(css(".problem")) == 1
    tab.click("For the season")
    tab.click(visit)
    expect tab.count(css("dialog .ruling.is-offered")) == 1 and tab.count(css(".problem")) == 0
    tab.click("Close")
  }
}

test "the ship's ruler stands under the island's, and the heading says which way it differs" {
  tab = open_tab("/")
  tab.click("Sapphire Tern, Fri 28 May")
  expect tab.texts(css("dialog .heading .hint"))
    == ["Ship's clock: 2 h ahead. Boats with 20 seats every 15 min, 10 min across."]

  // 08:00 island time is 10:00 on this ship, an eighth of the way from 06:00 to 22:00.
  for (ruler, label) in [
    (":first-child", "08:00 island time"), (":last-child", "10:00 ship time"),
  ] {
    first = css("dialog .ruler{ruler} > :first-child")
    expect tab.texts(first) == [label] and tab.attribute(first, "style") == "left: 12.5%;"
  }
}

test "a timetable has the same bar as its row" {
  tab = open_tab("/")
  tab.click("Sapphire Tern, Fri 28 May")
  for part in 1..=5 {
    stretch = ".stretch:nth-child({part})"
    expect tab.attribute(css("dialog {stretch}"), "style")
      == tab.attribute(css(".findings tr:nth-child(6) {stretch}"), "style")
  }
}

test "a shift that's taken for one date stays when the usual start is moved" {
  tab = open_tab("/")
  tab.click("Lady Perpetua, Tue 29 Jun")
  expect tab.texts(css(".way"))
    == ["For this date gains 1 offer and loses none", "For the season gains 2 offers and loses 5"]
  tab.click("For this date")
  expect tab.is_visible("On Tue 29 Jun, departure A now leaves at 08:45 island time.")
  expect result_at(tab, 12) == "Offered Aboard by 12:45 island time"
  expect totals(tab) == ["47", "1,180"]

  tab.click("Move 10 min later")
  expect tab.is_visible("Departure A now usually leaves at 09:25 island time.")
  expect tab.texts(css(".own-start")) == ["Own start, 08:45 island time"]
  expect result_at(tab, 12) == "Offered Aboard by 12:45 island time"
  expect totals(tab) == ["47", "1,224"]
}

test "a shift from an own start is for that date only, and isn't in the list" {
  tab = open_tab("/")
  choose(tab, 2)
  listed = tab.texts(css(".shift strong, .shifts .link"))
  give_own_start(tab, "Lady Perpetua, Tue 4 May", "12:49")
  expect tab.texts(css(".shift strong, .shifts .link")) == listed
  tab.click("Lady Perpetua, Tue 4 May")
  expect tab.texts(css(".way")) == ["For this date gains 1 offer and loses none"]
  tab.click("For this date")
  expect tab.texts(css(".own-start")) == ["Own start, 12:50 island time"]
}

test "a departure that doesn't run makes room for another's shift" {
  tab = open_tab("/")
  choose(tab, 1)
  call_off(tab, "Halcyon Star, Sat 8 May")
  choose(tab, 2)
  expect totals(tab)[0] == "45" and result_at(tab, 1).starts_with("Fits 30 min earlier")
  tab.click("Halcyon Star, Sat 8 May")
  tab.click("For this date")
  expect totals(tab)[0] == "46"
  tab.click("Halcyon Star, Sat 8 May")
  expect tab.texts(css(".timetable tr", showing: "leaves the pier"))
    == ["The tour leaves the pier 12:45 island time 13:45 ship time"]
}

test "a shift for one date says that it loses the day's other ship" {
  tab = open_tab("/")
  enter(tab, "Stay, Black Sand Cove", "70")
  tab.click("Departures")
  for name in ["B", "C"] { tab.click("Remove departure {name}") }
  expect result_at(tab, 17).starts_with("Fits 3 h 35 min later")
  tab.click("Sapphire Tern, Wed 21 Jul")
  expect tab.texts(css(".way"))[0] == "For this date gains 1 offer and loses 1"
}

test "a shift's gains and losses have one line, on any screen" {
  set_time_limit(120s)
  tab = open_tab("/")
  tab.resize(each(320, 390, 640, 1220), 800)
  tab.click("Northern Lantern, Thu 17 Jun")
  counts = css(".way span")
  expect tab.texts(counts) == ["gains 1 offer and loses none", "gains 2 offers and loses 3"]
  expect tab.bounding_boxes(counts).all(box => box.height < 30.0)
  expect not tab.overflows_horizontally(css("dialog, .way"))
}

test "on the ship's clock, a shift for one date is in island time, and for the season in ship time" {
  tab = open_tab("/")
  keep_ships_clock(tab, "A")
  expect result_at(tab, 1) == "Fits 20 min later Old Wall Vineyard isn't open yet"
  tab.click("Halcyon Star, Sat 8 May")
  tab.click("For this date")
  expect tab.texts(css(".own-start")) == ["Own start, 08:35 island time"]
  expect result_at(tab, 1) == "Offered Aboard by 12:35 island time"

  tab.click("Undo")
  tab.click("Halcyon Star, Sat 8 May")
  tab.click("For the season")
  expect tab.is_visible("Departure A now leaves at 09:35 ship time.")
  expect tab.value("Leaves (ship time), departure A") == "09:35"
  tab.click("Northern Lantern, Wed 19 May")
  expect tab.texts(css(".timetable tr", showing: "leaves the pier"))
    == ["The tour leaves the pier 10:35 island time 09:35 ship time"]
}

test "a start that falls on the day before isn't offered, and its shift is counted from then" {
  tab = open_tab("/")
  keep_ships_clock(tab, "A", start: "00:30")
  expect result_at(tab, 5).starts_with("Fits 10 h 5 min later Leaves 9 h 50 min too soon")
  tab.click("Sapphire Tern, Fri 28 May")
  expect tab.texts(css(".timetable tr", showing: "leaves the pier"))
    == ["The tour leaves the pier (−1 day) 22:30 island time 00:30 ship time"]
  tab.click("For this date")
  expect tab.texts(css(".own-start")) == ["Own start, 08:35 island time"]
}

test "a ship that waits for the other's tour is rescued by an own start, and not for the season" {
  tab = open_tab("/")
  keep_ships_clock(tab, "A", start: "10:00")
  expect [result_at(tab, 8), result_at(tab, 9)] == [
    "Offered Aboard by 13:00 island time",
    "Fits as an own start Vehicle is busy with departure A for Halcyon Star",
  ]

  // Halcyon Star can't have a start as late as Marigold Queen's.
  tab.click("Marigold Queen, Fri 11 Jun")
  expect tab.texts(css(".way")) == ["For this date gains 1 offer and loses 1"]
  tab.click("For this date")
  expect result_at(tab, 9) == "Offered Aboard by 14:30 island time"
  expect result_at(tab, 8).ends_with("Misses the safety margin by 45 min")
}

test "each way to take a shift has its own cost and clock, for a ship that's behind" {
  tab = open_tab("/")
  keep_ships_clock(tab, "A")
  tab.click("Kittiwake, Fri 9 Jul")
  expect tab.texts(css(".ruling p"))[1].starts_with("Fits 45 min earlier, at 09:00 island time.")
  expect tab.texts(css(".way"))
    == ["For this date gains 1 offer and loses none", "For the season gains 1 offer and loses 6"]
  tab.click("For this date")
  expect tab.texts(css(".own-start")) == ["Own start, 09:00 island time"]
  expect tab.value("Leaves (ship time), departure A") == "09:15"

  tab.click("Undo")
  tab.click("Kittiwake, Fri 9 Jul")
  tab.click("For the season")
  expect tab.count(css(".own-start")) == 0
  expect tab.value("Leaves (ship time), departure A") == "08:30"
}

test "a long timetable shows all of its steps at once" {
  tab = open_tab("/")
  tab.click("Vehicles")
  enter(tab, "Passenger seats, Blue coach", "120")
  tab.click("Kittiwake, Wed 2 Jun")
  rows = tab.texts(css(".timetable tbody tr"))
  expect rows.size == 31 and rows[30] == "All aboard 18:30 island time 18:00 ship time"

  landings = rows.filter(row => row.starts_with("A boat lands"))
  expect landings.size == 11
  expect landings[0].starts_with("A boat lands 8 passengers 08:20 island time")
  expect landings[10].starts_with("A boat lands 4 passengers 10:00 island time")
  expect rows.count(row => row.starts_with("A boat takes 12 passengers back")) == 10
}
