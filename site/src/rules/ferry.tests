import ./clock { island_time }
import ./samples { at_anchor, visit_of }

test "a group is ashore only when its last batch has landed" {
  visit = visit_of(at_anchor)
  expect bring_ashore(visit, 20, 0).done == island_time(8, 10)
  expect bring_ashore(visit, 21, 0).done == island_time(8, 25)
  expect bring_ashore(visit, 41, 0).done == island_time(8, 40)
}

test "the boats keep to the ship's clock" {
  expect bring_ashore(visit_of(at_anchor, offset: -60), 20, 0).done == island_time(9, 10)
}

test "a group catches a boat that leaves as it's ready, and a minute later waits for the next" {
  visit = visit_of(at_anchor)
  expect bring_aboard(visit, 20, 0, island_time(12, 10)).done == island_time(12, 20)
  expect bring_aboard(visit, 20, 0, island_time(12, 11)).done == island_time(12, 35)
}

test "a group queues behind the one ahead, and fills the rest of its boat" {
  visit = visit_of(at_anchor)
  ahead = bring_aboard(visit, 30, 0, island_time(12, 10))
  behind = bring_aboard(visit, 16, ahead.next_seat(), island_time(12, 10))
  expect batches(visit, :aboard, behind) == [
    Batch { passengers: 10, leaves: island_time(12, 25), arrives: island_time(12, 35) },
    Batch { passengers: 6, leaves: island_time(12, 40), arrives: island_time(12, 50) },
  ]
}

test "at a berth, a group of any size walks straight off and on" {
  visit = visit_of(:berth, offset: 60)
  expect bring_ashore(visit, 120, 50).done == island_time(7, 0)
  expect bring_aboard(visit, 120, 50, island_time(12, 1)).done == island_time(12, 1)
  expect batches(visit, :ashore, bring_ashore(visit, 120, 0)).is_empty()
}

test "the batches carry everyone, and overfill no boat" (shuttle: Shuttle, size: Seats, taken: u8) {
  visit = visit_of(:anchor(shuttle))
  passage = bring_ashore(visit, size, taken)
  boats = batches(visit, :ashore, passage)
  expect boats.sum(boat => boat.passengers) == size
  expect boats.all(boat => 1 <= boat.passengers <= shuttle.seats)
  expect boats.last()?.arrives == passage.done
}
