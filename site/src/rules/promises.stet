// What the port is promised about each offer. These definitions are only for proofs. They follow
// each passenger, on the ship's own clock and with the port's figures written out, and share no
// arithmetic with the code that they judge.
import ./clock { StatedTime }
import ./route { Hours, Route, Weekday }
import ./trip { Run, Trip }
import ./visit { Visit }

// When the vehicle leaves, the clock that the start was entered on shows that time.
pub spec fn leaves_as_entered(trip: Trip) -> Bool {
  match trip.run.start.clock {
    :island => trip.start.minutes == trip.run.start.minutes
    :ship => trip.start.minutes + trip.visit.offset == trip.run.start.minutes
  }
}

// The minute of the island's day at which a visit would have this start.
pub spec fn on_island(start: StatedTime, visit: Visit) -> Int {
  if start.clock == :ship { start.minutes - visit.offset } else { start.minutes }
}

// Every passenger in a full vehicle has landed, and has had 10 minutes to reach it, when it leaves.
pub spec fn nobody_is_left_at_the_pier(trip: Trip) -> Bool {
  visit = trip.visit
  must_land_by = trip.start.minutes + visit.offset - 10
  match visit.landing {
    :berth => visit.first_off.reading <= must_land_by
    :anchor(boats) => every seat in trip.out.first_seat..trip.out.first_seat + trip.run.seats {
      visit.first_off.reading + seat / boats.seats * boats.interval + boats.crossing <= must_land_by
    }
  }
}

// Every passenger in a full vehicle has 10 minutes to reach their boat, or the gangway, and is on
// the ship 45 minutes before all aboard.
pub spec fn everyone_is_back_in_time(trip: Trip) -> Bool {
  visit = trip.visit
  ready = trip.end.minutes + visit.offset + 10
  deadline = visit.all_aboard.reading - 45
  match visit.landing {
    :berth => ready <= deadline
    :anchor(boats) => every seat in trip.back.first_seat..trip.back.first_seat + trip.run.seats {
      leaves = visit.first_off.reading + boats.crossing + seat / boats.seats * boats.interval
      ready <= leaves and leaves + boats.crossing <= deadline
    }
  }
}

// Two trips are one departure leaving at one moment, or have different vehicles, or one is back and
// turned round before the other leaves.
pub spec fn vehicle_is_not_shared(a: Trip, b: Trip) -> Bool {
  (a.run == b.run and a.start == b.start)
    or a.run.vehicle != b.run.vehicle
    or a.end.minutes + a.run.turnaround <= b.start.minutes
    or b.end.minutes + b.run.turnaround <= a.start.minutes
}

// Two groups from one ship never count on the same seat in a boat.
pub spec fn seats_are_not_shared(earlier: Trip, later: Trip) -> Bool {
  if earlier.visit == later.visit {
    earlier.out.first_seat + earlier.run.seats <= later.out.first_seat
      and earlier.back.first_seat + earlier.run.seats <= later.back.first_seat
  }
}

// The minute is counted from the midnight that began the visit's date. Hours that are left over
// from the night before don't count.
pub spec fn is_within_hours(minute: Int, hours: Hours) -> Bool {
  (opens, closes) = (hours.opens.minutes, hours.closes.minutes)
  if minute < 24 * 60 {
    opens <= minute and (minute <= closes or closes < opens)
  } else {
    closes < opens and minute - 24 * 60 <= closes
  }
}

// The trip would break no promise if it were the day's only one. It may have any seats in the
// boats, and not just those that the planner would pick.
pub spec fn is_workable(trip: Trip, route: Route, weekday: Weekday) -> Bool {
  minutes = route.stops.sum(stop => stop.drive + stop.stay) + route.drive_back
  route.stops.size > 0
    and leaves_as_entered(trip)
    and trip.end.minutes == trip.start.minutes + minutes
    and route.is_open(weekday, trip.start)
    and nobody_is_left_at_the_pier(trip)
    and everyone_is_back_in_time(trip)
}

pub spec fn is_offered(offers: [Trip], run: Run, visit: Visit) -> Bool {
  any offer in offers { offer.run == run and offer.visit == visit }
}

// The one that leaves earlier comes first, or in a tie the earlier letter.
pub spec fn comes_no_later(a: Trip, b: Trip) -> Bool {
  a.start.minutes < b.start.minutes or (a.start == b.start and a.run.departure <= b.run.departure)
}

// An offer that comes first has the trip's vehicle, or its seats in a boat.
pub spec fn is_in_the_way(offer: Trip, trip: Trip) -> Bool {
  comes_no_later(offer, trip)
    and not (vehicle_is_not_shared(offer, trip) and seats_are_not_shared(offer, trip))
}

// No earlier seats, behind those of the groups ahead, would bring the group over and back in time.
pub spec fn has_earliest_seats(offer: Trip, ahead: [Trip]) -> Bool {
  every other: Trip {
    if (other.run, other.visit, other.start, other.end)
          == (offer.run, offer.visit, offer.start, offer.end)
        and everyone_is_back_in_time(other)
        and every earlier in ahead { seats_are_not_shared(earlier, other) } {
      offer.out.first_seat <= other.out.first_seat
        and offer.back.first_seat <= other.back.first_seat
    }
  }
}
