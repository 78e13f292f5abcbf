// What an application still needs before it can be handed in.
import unicode
import ./rules/application { Application, Vehicle, letter }
import ./rules/totals { count_for }
import ./rules/trip { Trip }
import ./screens { Part }
import ./wording

// `part` is where on the form it can be put right.
pub data Gap { key request: Text, part: Part }

pub fn gaps(application: Application, offers: [Trip]) -> List<Gap> {
  // Nothing is handed in without a stop and a departure, or with a departure that serves nobody.
  claim if result.is_empty() {
    application.route.stops.size > 0
      and application.departures.size > 0
      and every departure in application.departures {
        any offer in offers { offer.run.departure == departure.id }
      }
  }

  // The vehicle rule is proved of ids, and the port sees only names. So what's handed in has no
  // name that stands for two vehicles.
  claim if result.is_empty() {
    application.vehicles.all_distinct(vehicle => as_read(wording.vehicle_name(vehicle)))
  }

  // Nothing is handed in while a drive has the minutes of another road.
  claim if result.is_empty() {
    not application.route.drive_back_needs_check
      and every stop in application.route.stops { not stop.drive_needs_check }
  }

  // A drive back of 0 is never marked, so it has to be asked for.
  claim if result.is_empty() { application.route.drive_back > 0 }

  stops = application.route.stops
  checks: List<(Bool, Text, Part)> = [
    (application.tour.is_blank(), "Name the tour", :tour),
    (application.operator.is_blank(), "Say who the operator is", :tour),
    (application.contact.is_blank(), "Give a phone number or an e-mail address", :tour),
    (stops.is_empty(), "Add a stop", :stops),
    (stops.any(stop => stop.name.is_blank()), "Name every stop", :stops),
    (
      not stops.is_empty() and application.route.drive_back == 0,
      "Enter the drive back to the pier",
      :stops,
    ),
    (application.route.needs_check(), "Check the time of each marked drive", :stops),
    (application.vehicles.is_empty(), "Add a vehicle", :vehicles),
    (
      not have_own_names(application.vehicles),
      "Give each vehicle a name of its own, and list it only once",
      :vehicles,
    ),
    (application.departures.is_empty(), "Add a departure", :departures),
  ]

  var found = List<Gap>()
  for done, (is_missing, request, part) in checks {
    invariant if found.is_empty() {
      every check in checks[..done] { not check.0 }
    }

    if is_missing { found.push(Gap { request, part }) }
  }

  for done, departure in application.departures {
    invariant if found.is_empty() {
      stops.size > 0
        and application.departures.size > 0
        and application.route.drive_back > 0
        and not application.route.needs_check()
        and have_own_names(application.vehicles)
        and every earlier in application.departures[..done] {
          any offer in offers { offer.run.departure == earlier.id }
        }
    }

    if stops.is_empty() or count_for(offers, departure.id) > 0 { continue }
    request = "Move or remove departure {letter(departure.id)}, which serves no visit"
    found.push(Gap { request, part: :departures })
  }

  found
}

fn have_own_names(vehicles: [Vehicle]) -> Bool {
  claim if result {
    vehicles.all_distinct(vehicle => as_read(wording.vehicle_name(vehicle)))
  }

  names = vehicles.map(vehicle => as_read(wording.vehicle_name(vehicle)))
  for position, name in names {
    if names[..position].has(name) { return false }
  }

  true
}

// A reader doesn't tell two names apart by their capitals, or by what can't be seen.
fn as_read(name: Str) -> Text {
  var seen = ""
  for character in name.chars {
    if not is_unseen(character) { seen.push_char(character) }
  }

  unicode.name_key(seen)
}

fn is_unseen(character: Char) -> Bool {
  // Unicode doesn't list these as invisible, but they're drawn as nothing: the blank braille cell,
  // the marks for annotations and embedded objects, and the null notehead.
  is_blank = character is '\u{2800}' | '\u{fff9}'..='\u{fffc}' | '\u{1d159}'
  is_control = character is '\u{0}'..='\u{1f}' | '\u{7f}'..='\u{9f}'
  is_blank or is_control or character.is_space() or unicode.is_default_ignorable(character)
}
