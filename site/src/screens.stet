// Which screen is showing, and which part of the form.

pub table Screen | label: Str {
  plan           | "Plan the tour"
  ships          | "Ships' visits"
  sheet          | "Application"
}

pub table Part | label: Str {
  tour         | "Tour"
  stops        | "Stops"
  vehicles     | "Vehicles"
  departures   | "Departures"
}

pub var screen = Screen.plan
pub var part = Part.stops

pub fn show(next: Screen) { @screen = next }

pub fn show_part(next: Part) { (@screen, @part) = (:plan, next) }
