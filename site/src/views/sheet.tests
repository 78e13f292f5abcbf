import csv
import test_tabs { BrowserTab, css, open_tab }
import ../rules/application { Application }
import ../rules/example { example }
import ../rules/port
import ../rules/samples { june, may, not_running, own_start, with_exceptions }
import ../rules/season_model { Ruling }
import ../steps {
  awkward, date_in_words, enter, irregular, keep_ships_clock, open_with, time_on, two_clocks,
}

with test_tabs

fn download_csv(tab: BrowserTab) -> Text {
  tab.click("Application")
  tab.click("Download the offers as CSV")
  tab.downloads()[0].text()
}

fn csv_rows(tab: BrowserTab) -> List<List<Text>> { csv.rows(download_csv(tab), ',') }

test "the application totals the season, and gives the route" {
  tab = open_tab("/")
  tab.click("Application")
  expect tab.texts(css(".stats dd")) == ["22 of 24", "46", "1,136", "3 h 50 min"]
  expect tab.texts(css(".itinerary li")) == [
    "Ember Crater Drive 35 min, and stay 30 min.",
    "Old Wall Vineyard Drive 20 min, and stay 1 h. Open from 10:00 island time to 16:00 island time. Shut on Mondays.",
    "Black Sand Cove Drive 25 min, and stay 40 min.",
    "Back to the pier Drive 20 min.",
  ]
}

test "the application lists each departure's visits, and the shifts for the rest" {
  tab = open_tab("/")
  tab.click("Application")
  expect tab.texts(css(".departure h4")) == [
    "Offered at 17 visits",
    "Not offered at 7 visits",
    "Offered at 17 visits",
    "Not offered at 7 visits",
    "Offered at 12 visits",
    "Not offered at 12 visits",
  ]

  expect tab.texts(css(".departure h3"))[0]
    == "A Leaves at 09:15 island time · Blue coach, 44 seats, 20 min turnaround"

  offered = tab.texts(css(".offered tbody tr"))
  expect offered.size == 46
  expect offered[4] == "Fri 28 May Sapphire Tern 11:15 ship time 16:05 ship time 17:00 ship time"
  expect offered[7].starts_with("Fri 11 Jun Halcyon Star Seats shared with another ship 10:15")
  expect tab.texts(css(".missed tbody tr"))[2]
    == "Tue 29 Jun Lady Perpetua Misses the safety margin by 30 min Fits 30 min earlier For this date: gains 1 offer and loses none For the season: gains 2 offers and loses 5"
}

test "the spreadsheet has a line for each offer, in the order that they leave" {
  tab = open_tab("/")
  lines = download_csv(tab).trim().lines()
  expect lines.size == 47

  // On 11 June both ships have A and B, and on 21 July both have C.
  expect lines.count(line => line.contains(",yes,")) == 6
  expect lines[4..6] == [
    "2027-05-08,Halcyon Star,B,Minibus,16,no,08:45 island time,09:45 ship time,12:45 island time,13:45 ship time,18:30 ship time,no",
    "2027-05-08,Halcyon Star,A,Blue coach,44,no,09:15 island time,10:15 ship time,13:15 island time,14:15 ship time,18:30 ship time,no",
  ]
}

test "a half-filled application can't be handed in, and each gap leads to its place" {
  tab = open_tab("/")
  enter(tab, "Drive back, to the pier", "0")
  tab.type("Name, Ember Crater", "")
  tab.click("Tour")
  tab.type("Operator", "  ")
  tab.click("Departures")
  enter(tab, "Leaves (island time), departure C", "05:00")
  tab.click("Application")
  expect tab.texts(css(".gaps li")) == [
    "Say who the operator is",
    "Name every stop",
    "Enter the drive back to the pier",
    "Move or remove departure C, which serves no visit",
  ]
  expect tab.is_visible("Incomplete")
  expect tab.is_disabled("Print or save as PDF") and tab.is_disabled("Download the offers as CSV")
  tab.click("Say who the operator is")
  expect tab.value("Operator") == "  "
}

test "a blank application lists all that it needs" {
  tab = open_tab("/")
  tab.click("New")
  tab.click("Blank application")
  tab.click("Application")
  expect tab.count(css(".gaps li")) == 6
  expect tab.texts(css(".stats dd")) == ["0 of 24", "0", "0", "0 min"]
}

// A line of the spreadsheet, as the slow model has it.
fn line_for(ruling: Ruling, form: Application) -> List<Text> {
  offer = ruling.outcome
  [
    "{offer.date}",
    offer.visit.ship,
    season_model.letter_of(offer.departure),
    offer.vehicle.name,
    "{offer.vehicle.seats}",
    if ruling.result == "Offered" { "no" } else { "yes" },
    time_on("island", offer.start()),
    time_on("ship", offer.leaves),
    time_on("island", offer.aboard - offer.visit.offset),
    time_on("ship", offer.aboard),
    time_on("ship", offer.visit.all_aboard.reading),
    if season_model.exception_for(form, offer.departure.id, offer.date) is none {
      "no"
    } else {
      "yes"
    },
  ]
}

test "every cell of the spreadsheet is the model's, under the right heading" {
  form = each(example, awkward, irregular, two_clocks)
  tab = open_with(form)
  if form == awkward {
    // These two serve no visit, and so would hold the application back.
    tab.click("Departures")
    tab.click("Remove departure C")
    tab.click("Remove departure L")
  }

  rows = csv_rows(tab)
  expect rows[0] == [
    "Date", "Ship", "Departure", "Vehicle", "Seats", "Shared with another ship", "Leaves the pier",
    "Leaves, by the ship's clock", "Back aboard", "Back aboard, by the ship's clock", "All aboard",
    "Own start",
  ]

  rulings = form.departures.flat_map(it => season_model.rulings(form, it.id, port.season))
  offered = rulings.filter(it => it.outcome.is_offered())
  expect offered.count(it => it.outcome.visit.landing is :anchor(_)) >= 17
  expect rows[1..] == offered
    .sorted_by(it => (it.outcome.visit.id, it.outcome.leaves))
    .map(it => line_for(it, form))
}

test "a shuttle's line in the spreadsheet allows for the boats and the ship's clock" {
  tab = open_tab("/")

  // The coach is at the boats by 13:15 island time, and fills three, the last of which is at 13:55.
  expect download_csv(tab)
    .lines()
    .has(
      "2027-05-28,Sapphire Tern,A,Blue coach,44,no,09:15 island time,11:15 ship time,14:05 island time,16:05 ship time,17:00 ship time,no"
    )
}

test "a vehicle's name can't become a formula in the spreadsheet" {
  tab = open_tab("/")
  tab.click("Vehicles")
  tab.type("Name, Minibus", "=1+1")
  expect csv_rows(tab)[1][3] == "'=1+1"
}

test "each departure's section has its own vehicle, and each offer its ship and any sharing" {
  tab = open_tab("/")
  tab.click("Application")
  expect tab.texts(css(".departure h3"))[1..] == [
    "B Leaves at 08:45 island time · Minibus, 16 seats, 15 min turnaround",
    "C Leaves at 13:15 island time · Minibus, 16 seats, 15 min turnaround",
  ]

  rulings = example.departures.flat_map(it => season_model.rulings(example, it.id, port.season))
  expect tab.texts(css(".offered td:nth-child(2)")) == rulings.filter_map(it => match it.result {
    "Offered" => some("{it.outcome.visit.ship}")
    "Offered, seats shared" => some("{it.outcome.visit.ship} Seats shared with another ship")
    else => none
  })

  expect tab.has_text(
    css("article footer"),
    "back aboard at least 45\u{a0}minutes before all aboard",
  )
}

test "the application has the tour's new name, and a stop that's open every day" {
  tab = open_tab("/")
  tab.click("Shut on Monday, Old Wall Vineyard")
  tab.click("Tour")
  tab.type("Name of the tour", "Vines")
  tab.click("Application")
  expect tab.texts(css("article h2")) == ["Vines"]
  expect tab.texts(css(".itinerary li"))[1]
    .ends_with("from 10:00 island time to 16:00 island time.")
}

test "a vehicle that's entered twice can't be handed in with two overlapping departures" {
  tab = open_tab("/")
  tab.click("Vehicles")
  tab.type("Name, Blue coach", "Minibus")
  tab.click("Application")

  // Both are offered on 4 May, and the tour takes nearly four hours.
  expect tab.texts(css(".departure h3"))[..2] == [
    "A Leaves at 09:15 island time · Minibus, 44 seats, 20 min turnaround",
    "B Leaves at 08:45 island time · Minibus, 16 seats, 15 min turnaround",
  ]
  expect tab.is_disabled("Print or save as PDF") and tab.is_disabled("Download the offers as CSV")
  expect tab.texts(css(".gaps li"))
    == ["Give each vehicle a name of its own, and list it only once"]
}

test "spacing and unseen characters don't make a vehicle another, but punctuation does" {
  (first, second, is_same) = each(
    ("Mini bus", "Minibus", true),
    ("Minibus\u{200b}", "Minibus", true),
    ("AB12 CDE", "ab12cde", true),
    ("Minibus 2", "Minibus", false),
    ("Mini-bus", "Minibus", false),
  )

  tab = open_tab("/")
  tab.click("Vehicles")
  tab.type(css("#vehicle-0"), first)
  tab.type(css("#vehicle-1"), second)
  tab.click("Application")
  expect tab.texts(css(".gaps li"))
    == if is_same {
      ["Give each vehicle a name of its own, and list it only once"]
    } else {
      []
    }

  for button in ["Print or save as PDF", "Download the offers as CSV"] {
    expect tab.is_disabled(button) == is_same
  }
}

test "the application's heading has the season, the operator and the contact" {
  tab = open_tab("/")
  tab.click("Application")
  expect tab.texts(css("article header p")) == [
    "Port Corvina · Application for the 2027 season",
    "Duarte & Daughters · tours@duarte.example",
  ]
}

test "the application gives every day that a stop is shut" {
  tab = open_tab("/")
  tab.click("Shut on Sunday, Old Wall Vineyard")
  tab.click("Application")
  expect tab.texts(css(".itinerary li"))[1].ends_with("Shut on Mondays, Sundays.")
}

test "each row of the application has its own visit's date and ship" {
  tab = open_with(awkward)
  tab.click("Application")
  rulings = awkward.departures.flat_map(it => season_model.rulings(awkward, it.id, port.season))
  (missed, offered) = (
    rulings.filter(it => not it.outcome.is_offered()),
    rulings.filter(it => it.outcome.is_offered()),
  )
  expect tab.texts(css(".offered .date")) == offered.map(it => date_in_words(it.outcome.date))
  expect tab.texts(css(".missed .date")) == missed.map(it => date_in_words(it.outcome.date))
  expect tab.texts(css(".missed td:nth-child(2)")) == missed.map(it => it.outcome.visit.ship)
}

test "what's printed is the whole application, and nothing else" {
  tab = open_tab("/")
  tab.click("Application")
  application = tab.texts(css("article"))
  tab.set_printing(true)
  expect tab.texts(css("body")) == application
}

test "a drive that was timed for another road can't be handed in" {
  tab = open_tab("/")
  tab.click("Remove Black Sand Cove")
  tab.reload()
  tab.click("Application")
  expect tab.is_disabled("Print or save as PDF") and tab.is_disabled("Download the offers as CSV")
  expect tab.texts(css(".gaps li")) == ["Check the time of each marked drive"]
  expect tab.texts(css(".stats dd"))[1] == "54"
}

test "a stop that closes at midnight or later admits people all day" {
  tab = open_tab("/")
  enter(tab, "Closes (island time), Old Wall Vineyard", each("00:00", "01:00"))
  tab.click("Application")
  expect tab.texts(css(".stats dd"))[..3] == ["22 of 24", "46", "1,136"]
  expect tab.texts(css(".missed tbody tr"))[0]
    == "Mon 24 May Lady Perpetua Old Wall Vineyard is shut that day No start time fits"
}

test "a printed shift says what it gains and loses" {
  tab = open_tab("/")
  tab.click("Application")
  of_a = tab.texts(css(".departure:first-of-type .missed td:last-child"))
  expect of_a[0] == "No start time fits"
  expect of_a[2]
    == "Fits 30 min earlier For this date: gains 1 offer and loses none For the season: gains 2 offers and loses 5"
  of_c = tab.texts(css(".departure:last-of-type .missed tr", showing: "23 Jun"))
  expect of_c[0].ends_with(
    "Fits 20 min earlier For this date: gains 1 offer and loses none For the season: gains 3 offers and loses none"
  )
}

test "the application marks each own start, offered or not, and says when a departure isn't running" {
  tab = open_with(with_exceptions(example, [
    own_start('A', june(11), 10, 0), not_running('B', may(8)),
  ]))
  tab.click("Application")
  expect tab.texts(css(".departure h3")) == [
    "A Usually leaves at 09:15 island time · Blue coach, 44 seats, 20 min turnaround",
    "B Leaves at 08:45 island time · Minibus, 16 seats, 15 min turnaround",
    "C Leaves at 13:15 island time · Minibus, 16 seats, 15 min turnaround",
  ]

  expect tab.texts(css(".offered tr:has(.own-start)")) == [
    "Fri 11 Jun Marigold Queen Own start, 10:00 island time 10:00 ship time 14:30 ship time 19:00 ship time",
  ]
  expect tab.texts(css(".missed tr:has(.own-start)")) == [
    "Fri 11 Jun Halcyon Star Own start, 10:00 island time Misses the safety margin by 45 min Fits 45 min earlier For this date: gains 1 offer and loses none",
  ]
  expect tab.texts(css(".departure:nth-of-type(2) .missed tbody tr"))[0]
    == "Sat 8 May Halcyon Star Not running this date None"
}

test "the spreadsheet has a date's offers in the order of that date's starts, and marks own starts" {
  tab = open_with(with_exceptions(example, [own_start('C', may(4), 8, 35)]))
  rows = csv_rows(tab).filter(row => row[0] == "2027-05-04")
  expect rows.map(row => "{row[2]} {row[6]} {row[row.size - 1]}")
    == ["C 08:35 island time yes", "A 09:15 island time no"]
}

test "each of a shift's counts has one line, on paper and on any screen, and the table fits" {
  set_time_limit(120s)
  tab = open_with(irregular)
  tab.click("Application")
  (width, is_printing) = each((680, true), (390, false), (780, false), (1220, false))
  tab.resize(width, 800)
  tab.set_printing(is_printing)
  counts = tab.bounding_boxes(css(".missed .effect"))
  expect counts.size > 20 and counts.all(box => box.height < 20.0)
  room = tab.bounding_box(css("article footer")).width
  expect tab.bounding_boxes(css("article table")).all(box => box.width <= room + 0.5)
  expect not tab.overflows_horizontally(css(".missed td"))
}

test "the spreadsheet has a start on the ship's clock on both clocks, and not as an own start" {
  tab = open_tab("/")
  keep_ships_clock(tab, "A", start: "10:45")
  lines = download_csv(tab).lines().filter(line => line.contains(",A,"))
  expect lines.filter(line => line.starts_with("2027-05-28")) == [
    "2027-05-28,Sapphire Tern,A,Blue coach,44,no,08:45 island time,10:45 ship time,13:35 island time,15:35 ship time,17:00 ship time,no",
  ]
}

test "a vehicle with no name is given its number, and a name loses the spaces around it" {
  tab = open_tab("/")
  tab.click("Vehicles")
  tab.type(css("#vehicle-0"), "  Blue coach ")
  tab.type(css("#vehicle-1"), "")
  tab.click("Application")
  expect tab.is_visible("Ready to hand in")
  expect tab.texts(css(".departure h3")) == [
    "A Leaves at 09:15 island time · Blue coach, 44 seats, 20 min turnaround",
    "B Leaves at 08:45 island time · Vehicle 2, 16 seats, 15 min turnaround",
    "C Leaves at 13:15 island time · Vehicle 2, 16 seats, 15 min turnaround",
  ]

  rows = csv_rows(tab)[1..]
  expect Set.of(rows.map(row => "{row[2]}: {row[3]}")).keys().sorted()
    == ["A: Blue coach", "B: Vehicle 2", "C: Vehicle 2"]
}
