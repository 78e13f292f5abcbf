// The departures' scores, and the totals on the finished application.
import ./application { Application }
import ./trip { Trip }
import ./visit { PortDay }

pub fn count_for(trips: [Trip], departure: Int) -> Int {
  trips.count(trip => trip.run.departure == departure)
}

// The visits that have at least one offer.
pub fn count_visits(trips: [Trip]) -> Int { Set.of(trips.map(trip => trip.visit.id)).size }

// A tour that two ships share has its seats counted once.
pub fn count_seats(application: Application, season: [PortDay]) -> Int {
  season.sum(day => {
    tours = Set.of(application.plan(day).offers.map(offer => (offer.run, offer.start)))
    tours.keys().sum(((run, _)) => run.seats)
  })
}
