// The application that a first visit opens with, so that there's something to try.
import ./application { Application, Departure, Vehicle }
import ./clock { island_time }
import ./route { Hours, Route, Stop }

const vineyard_hours = Hours {
  opens: island_time(10, 0),
  closes: island_time(16, 0),
  closed_on: [:monday],
}

pub const example: Application = application.filled_in(
  Route {
    stops: [
      Stop { id: 0, name: "Ember Crater", drive: 35, stay: 30 },
      Stop { id: 1, name: "Old Wall Vineyard", drive: 20, stay: 60, hours: vineyard_hours },
      Stop { id: 2, name: "Black Sand Cove", drive: 25, stay: 40 },
    ],
    drive_back: 20,
  },
  [
    Vehicle { id: 0, name: "Blue coach", seats: 44, turnaround: 20 },
    Vehicle { id: 1, name: "Minibus", seats: 16, turnaround: 15 },
  ],
  [
    Departure { id: 0, start: island_time(9, 15).stated(), vehicle: 0 },
    Departure { id: 1, start: island_time(8, 45).stated(), vehicle: 1 },
    Departure { id: 2, start: island_time(13, 15).stated(), vehicle: 1 },
  ],
  operator: "Duarte & Daughters",
  contact: "tours@duarte.example",
  tour: "Crater, vines and black sand",
) else panic("the example's ids don't fit together")
