import test_tabs { css, open_tab }
import ../steps { choose, date_in_words }

with test_tabs

test "each departure says how many visits it serves" {
  tab = open_tab("/")
  expect tab.texts(css(".departures [role=tab]")) == [
    "A 09:15 island time Blue coach 17 of 24",
    "B 08:45 island time Minibus 17 of 24",
    "C 13:15 island time Minibus 12 of 24",
  ]
}

test "each missed visit has its reason, and its smallest shift" {
  tab = open_tab("/")
  expect tab.texts(css(".result:not([data-outcome=offered])")) == [
    "No start time fits Old Wall Vineyard is shut that day",
    "Fits 2 h 55 min later Leaves 2 h 55 min too soon",
    "Fits 30 min earlier Misses the safety margin by 30 min",
    "Fits 15 min earlier Misses the safety margin by 15 min",
    "Fits 3 h 35 min later Leaves 3 h 35 min too soon",
    "Fits 10 min later Leaves 10 min too soon",
    "No start time fits Leaves 5 min too soon. Misses the safety margin by 1 h 15 min",
  ]
}

test "choosing another departure shows its season" {
  tab = open_tab("/")
  expect tab.texts(css(".result"))[0] == "Offered Aboard by 13:15 island time"
  choose(tab, 1)
  expect tab.texts(css(".result"))[0] == "Offered Aboard by 12:45 island time"
  expect tab.count(css(".result strong", text: "Other departures in the way")) == 3
}

test "a day's bar is drawn in island time" {
  tab = open_tab("/")

  // On 28 May the ship's 09:30 to 17:00 is 07:30 to 15:00, on a scale from 06:00 to 22:00.
  expect tab.attribute(css("tbody tr:nth-child(6) .in-port"), "style")
    == "left: 9.375%; right: 48.4375%;"
  expect tab.attribute(css("tbody tr:nth-child(6) .margin"), "style")
    == "left: 51.5625%; right: 43.75%;"
  expect tab.attribute(css("tbody tr:nth-child(6) .tour"), "style")
      ?.starts_with("left: 20.3125%; right: 55.72")
    == true
  expect tab.count(css(".day.is-offered")) == 17
}

test "a departure's strip marks the visits that it serves" {
  tab = open_tab("/")
  strip = ".departures [role=tab]:nth-child(3) .strip"
  marked = List.filled_by(24, visit => tab.count(css("{strip} .is-offered:nth-child({visit + 1})")))
  expect marked.map(count => "{count}").join("") == "100100100110000011111011"
}

test "a bar shows the time that the boats take, and the row says why" {
  tab = open_tab("/")
  row = "tbody tr:nth-child(6)"
  expect tab.texts(css("{row} td"))[1] == "Sapphire Tern Clock 2 h ahead · shuttle"

  // The group has gathered at 08:20, and is back aboard at 14:05.
  expect tab.attribute(css("{row} .tour + .ferry"), "style") == "left: 9.375%; right: 85.4167%;"
  expect tab.attribute(css("{row} .ferry + .ferry"), "style") == "left: 44.2708%; right: 49.4792%;"
}

test "each row says how its ship's clock differs, and which way" {
  tab = open_tab("/")
  expect tab.texts(css(".ship-name + small"))[..7] == [
    "Same clock · quay",
    "Clock 1 h ahead · quay",
    "Same clock · shuttle",
    "Clock 1 h behind · quay",
    "Same clock · quay",
    "Clock 2 h ahead · shuttle",
    "Clock 30 min behind · shuttle",
  ]
}

test "a visit is marked as one that a shift would rescue only if it has a shift" {
  tab = open_tab("/")
  choose(tab, 1)
  expect tab.texts(css("[data-outcome=rescuable] strong"))
    == ["Fits 10 min later", "Fits 25 min later"]
  expect tab.count(css("[data-outcome=out_of_reach]")) == 5
}

test "each row has its own visit's date and ship" {
  tab = open_tab("/")
  expect tab.texts(css(".findings td:first-child"))
    == port.season.flat_map(day => day.visits.map(_ => date_in_words(day.date)))
  expect tab.texts(css(".ship-name")) == port.season.flat_map(day => day.visits.map(it => it.ship))
}

test "each choice in the filter shows the results that it names" {
  (choice, outcome, count) = each(
    ("Offered", "offered", 17),
    ("A shift would rescue it", "rescuable", 5),
    ("Out of reach", "out_of_reach", 2),
  )

  tab = open_tab("/")
  tab.click("Filter by Result")
  tab.click(css("label", showing: choice))
  expect tab.count(css(".result")) == count and tab.count(css("[data-outcome={outcome}]")) == count
}

test "the chart's handle has the chosen departure's letter" {
  tab = open_tab("/")
  choose(tab, 2)
  expect tab.texts(css(".explorer .handle")) == ["C · 13:15 island time"]
}

test "the ruler heads the table, and isn't drawn where Sort by takes the headings' place" {
  tab = open_tab("/")
  (width, has_cards) = each((320, true), (390, true), (768, true), (769, false), (1220, false))
  tab.resize(width, 800)
  expect tab.is_visible("Sort by") == has_cards
  expect tab.is_visible(css(".findings thead .tick")) == not has_cards
}
