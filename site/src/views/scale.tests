test "every scale of whole hours has from one to five labels, all between its ends" {
  for first in 0..24 {
    for last in first + 1..=24 {
      scale = Scale { from: island_time(first, 0), to: island_time(last, 0) }
      expect 1 <= scale.ticks().size <= 5
      expect scale.ticks().all(tick => scale.from < tick < scale.to)
    }
  }
}
