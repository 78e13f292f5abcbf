// Tells the story of one trip, from the first passenger's leaving the ship until all aboard.
import ./rules/clock { IslandTime, span }
import ./rules/ferry { Direction }
import ./rules/route { Route, Weekday }
import ./rules/trip { Trip }
import ./rules/visit { safety_margin }
import ./wording

pub type Leg = ship | ferry | tour | deadline

pub data Event { at: IslandTime, leg: Leg, what: Text, is_problem: Bool = false }

// The events are in the order that they happen, so a tour that leaves too soon is seen to.
pub fn events(route: Route, weekday: Weekday, trip: Trip) -> List<Event> {
  all = getting_ashore(trip) + touring(route, weekday, trip) + getting_aboard(trip)
  all.sorted_by(event => event.at.minutes)
}

fn getting_ashore(trip: Trip) -> List<Event> {
  first = if trip.visit.landing is :berth {
    "The gangway opens"
  } else {
    "The first boat leaves the ship"
  }

  opening = Event { at: trip.visit.opens(), leg: :ship, what: first }
  gathered = Event {
    at: trip.gathered(),
    leg: :ferry,
    what: "Everyone has reached the vehicle",
    is_problem: trip.spare_at_start() < 0,
  }

  [opening] + boats(trip, :ashore) + [gathered]
}

fn touring(route: Route, weekday: Weekday, trip: Trip) -> List<Event> {
  var found: List<Event> = [Event { at: trip.start, leg: :tour, what: "The tour leaves the pier" }]
  for position, stop in route.stops {
    at = route.arrival(trip.start, position)
    found.push(Event {
      at,
      leg: :tour,
      what: "{wording.stop_name(route, position)}, for {span(stop.stay)}",
      is_problem: stop.closure(weekday, at) is not none,
    })
  }

  found.push(Event { at: trip.end, leg: :tour, what: "The tour is back at the pier" })
  found
}

fn getting_aboard(trip: Trip) -> List<Event> {
  boats(trip, :aboard) + [
    Event {
      at: trip.back.done,
      leg: :ferry,
      what: "Everyone is back aboard",
      is_problem: trip.spare_at_end() < 0,
    },
    Event {
      at: trip.visit.deadline(),
      leg: :deadline,
      what: "The {span(safety_margin)} safety margin begins",
    },
    Event { at: trip.visit.closes(), leg: :ship, what: "All aboard" },
  ]
}

// Each boat is listed when it's at the pier.
fn boats(trip: Trip, direction: Direction) -> List<Event> {
  passage = if direction == :ashore { trip.out } else { trip.back }
  ferry.batches(trip.visit, direction, passage).map(batch => {
    people = batch.passengers.with_noun("passenger", "passengers")
    match direction {
      :ashore => Event { at: batch.arrives, leg: :ferry, what: "A boat lands {people}" }
      :aboard => Event { at: batch.leaves, leg: :ferry, what: "A boat takes {people} back" }
    }
  })
}
