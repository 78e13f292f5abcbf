// Compares a day's plan with a slow model of one ship's boats, which keeps a list of them and puts
// the passengers in one at a time. season_model.tests is a separate model, of a whole season.
import ./clock { Offset, StatedTime }
import ./day_plan { plan_day }
import ./route { Route, Stop }
import ./samples { day_of, visit_of }
import ./trip { Run }
import ./visit { Shuttle, Visit }

// The ranges are narrow so that departures often compete, and often only just fit.
type Digit = Int where 0 <= it <= 9
data Wish { slot: Digit, delay: Digit, size: Digit, is_second_vehicle: Bool }
data Boats { seats: Digit, interval: Digit, crossing: Digit }

// `leaves` is on the ship's clock.
data Boat { leaves: Int, room: Int }
data Timetable { out: List<Boat>, back: List<Boat>, crossing: Int }

fn timetable_of(shuttle: Shuttle) -> Timetable {
  var timetable = Timetable { out: [], back: [], crossing: shuttle.crossing }
  var now = 8 * 60
  while now < 24 * 60 {
    timetable.out.push(Boat { leaves: now, room: shuttle.seats })
    timetable.back.push(Boat { leaves: now + shuttle.crossing, room: shuttle.seats })
    now += shuttle.interval
  }

  timetable
}

// Returns when the last passenger's boat leaves, or none if the boats run out.
fn board(edit boats: List<Boat>, passengers: Int, ready: Int) -> Int? {
  var last = ready
  for _ in 0..passengers {
    position = try boats.find_where(boat => boat.room > 0 and boat.leaves >= ready)
    boats[position].room -= 1
    last = boats[position].leaves
  }

  last
}

// Each offered departure, and when it's back aboard on the ship's clock. The runs are in order.
fn model_offers(runs: [Run], duration: Int, offset: Int, shuttle: Shuttle) -> List<(Int, Int)> {
  var timetable = timetable_of(shuttle), busy_until = [0, 0], offers = List<(Int, Int)>()
  for run in runs {
    start = run.start.minutes + offset
    var tried = timetable
    out = board(edit tried.out, run.seats, 0) else continue
    back = board(edit tried.back, run.seats, start + duration + 10) else continue
    if out + tried.crossing + 10 > start or back + tried.crossing > 15 * 60 + 15 { continue }
    if start < busy_until[run.vehicle] { continue }
    timetable = tried
    busy_until[run.vehicle] = start + duration + run.turnaround
    offers.push((run.departure, back + shuttle.crossing))
  }

  offers
}

test "the offers are the model's" (wishes: List<Wish>, boats: Boats, stay: Digit, offset: Offset) {
  shuttle = Shuttle {
    seats: 8 + boats.seats * 3,
    interval: 8 + boats.interval * 2,
    crossing: 5 + boats.crossing,
  }

  stop = Stop { id: 0, name: "", drive: 20, stay: 30 + stay * 20 }
  var runs = List<Run>()
  for departure, wish in wishes {
    runs.push(Run {
      departure,
      start: StatedTime { minutes: 8 * 60 - offset + wish.slot * 35 + wish.delay },
      vehicle: if wish.is_second_vehicle { 1 } else { 0 },
      seats: 5 + wish.size * 5,
      turnaround: 10,
    })
  }

  day = day_of([visit_of(:anchor(shuttle), offset: offset)])
  plan = plan_day(Route { stops: [stop], drive_back: 15 }, runs, day)
  found = plan.offers.map(offer => (offer.run.departure, offer.back.done.minutes + offset))
  in_order = runs.sorted_by(run => run.start.minutes)
  expect found == model_offers(in_order, stop.stay + 35, offset, shuttle)
}
