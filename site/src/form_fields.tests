// One of each of the form's fields, for the tests that try them all. A new field belongs here.
import test_tabs { css }
import ./rules/example { example }

pub type Kind = text | number | time | choice | rescue_limit

// `part` is the tab that shows it. Each `accepted` entry changes the example, often by enough to
// bring a warning. Each `idle` one is refused, or is what the example has.
pub data Field { part: Text, target: Text, kind: Kind, accepted: List<Text>, idle: List<Text> }

fn field(part: Str, target: Str, kind: Kind, accepted: List<Text>, idle: List<Text>) -> Field {
  Field { part, target, kind, accepted, idle }
}

const all: List<Field> = [
  field("Tour", "Name of the tour", :text, ["Vines"], [example.tour]),
  field("Tour", "Operator", :text, ["Ana"], [example.operator]),
  field("Tour", "Phone or e-mail", :text, ["555"], [example.contact]),
  field("Stops", css("#stop-0"), :text, ["Ash Hill "], ["Ember Crater"]),
  field("Stops", "Drive here, Ember Crater", :number, ["90"], ["500"]),
  field("Stops", "Stay, Old Wall Vineyard", :number, ["400"], ["", "4000"]),
  field("Stops", "Drive back, to the pier", :number, ["45", "0"], ["500"]),
  field("Stops", "Opens (island time), Old Wall Vineyard", :time, ["11:16"], ["10:00"]),
  field("Stops", "Closes (island time), Old Wall Vineyard", :time, ["10:31"], ["16:00"]),
  field("Vehicles", css("#vehicle-1"), :text, ["Van "], ["Minibus"]),
  field("Vehicles", "Passenger seats, Blue coach", :number, ["120"], ["0"]),
  field("Vehicles", "Turnaround, Minibus", :number, ["90"], ["91"]),
  field("Departures", "Leaves (island time), departure C", :time, ["09:01"], ["13:15"]),
  field("Departures", "Vehicle, departure A", :choice, ["Minibus"], ["Blue coach"]),
  field("Departures", css(".rescue input"), :rescue_limit, ["45"], ["30"]),
]

// The fields that a part of the application is typed in.
pub const typed: List<Field> = all.filter(it => it.kind is :text | :number | :time)

// Each field with each of its entries.
pub const entries: List<(Field, Text)> =
  all.flat_map(it => (it.accepted + it.idle).map(text => (it, text)))
