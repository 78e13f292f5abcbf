test "a ship whose clock is ahead leaves earlier than its timetable seems to say" {
  expect ship_time(17, 0).on_island(60) == island_time(16, 0)
  expect ship_time(17, 0).on_island(-30) == island_time(17, 30)
  expect island_time(9, 0).on_ship(120) == ship_time(11, 0)
}

test "a time says whose clock it's on" {
  expect island_time(9, 5).text() == "09:05 island time"
  expect ship_time(17, 30).text() == "17:30 ship time"
}

test "a time past either midnight says that it's on another day" {
  expect island_time(23, 30).plus(30).text() == "(+1 day) 00:00 island time"
  expect island_time(0, 20).on_ship(-60).text() == "(−1 day) 23:20 ship time"
}

expect [0, 45, 60, 185].map(minutes => span(minutes))
  == ["0\u{a0}min", "45\u{a0}min", "1\u{a0}h", "3\u{a0}h\u{a0}5\u{a0}min"]

expect describe_offset(90) == "1\u{a0}h\u{a0}30\u{a0}min ahead"
expect describe_offset(-60) == "1\u{a0}h behind"
expect describe_offset(0) == "same as island"
