import time
import ./clock { island_time }

const garden_hours = Hours {
  opens: island_time(10, 0),
  closes: island_time(12, 0),
  closed_on: [:monday],
}

const beach_then_garden = Route {
  stops: [
    Stop { id: 0, name: "Beach", drive: 10, stay: 30 },
    Stop { id: 1, name: "Garden", drive: 20, stay: 45, hours: garden_hours },
  ],
  drive_back: 25,
}

expect beach_then_garden.duration() == 130
expect Route {}.duration() == 0
expect beach_then_garden.arrival(island_time(9, 0), 1) == island_time(10, 0)

test "a stay may begin as a stop opens, and end as it closes" {
  route = beach_then_garden
  expect route.first_closure(:friday, island_time(8, 59)) == some((1, Closure.not_yet_open))
  expect route.first_closure(:friday, island_time(9, 0)) is none
  expect route.first_closure(:friday, island_time(10, 15)) is none
  expect route.first_closure(:friday, island_time(10, 16)) == some((1, Closure.closes_too_soon))
}

test "a stay may run past midnight, up to the closing time, but can't use the night before" {
  hours = Hours { opens: island_time(18, 0), closes: island_time(1, 0), closed_on: [:saturday] }
  tavern = Stop { id: 0, name: "Tavern", drive: 0, stay: 45, hours }
  expect tavern.closure(:friday, island_time(24, 15)) is none
  expect tavern.closure(:friday, island_time(24, 16)) == some(Closure.closes_too_soon)
  expect tavern.closure(:friday, island_time(0, 15)) == some(Closure.not_yet_open)
}

test "a stop's closing day rules out any hour" {
  closure = beach_then_garden.first_closure(:monday, island_time(9, 30))
  expect closure == some((1, Closure.closed_all_day))
}

expect weekday_of(time.Date { year: 2027, month: 1, day: 8 }) == :friday
expect weekday_of(time.Date { year: 2027, month: 1, day: 10 }) == :sunday

// The calendar's first day has no Monday before it to count from.
expect weekday_of(time.Date { year: 0, month: 1, day: 1 }) == :saturday
