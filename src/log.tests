// Order n's first event is at position n.
fn ten_orders() -> List<Event> { List.filled_by(10, order => Event { order, number: 1 }) }

fn positions(batch: Batch) -> List<Position> { batch.entries.map(entry => entry.position) }

test "a batch stops at its limit, or at the end of the log" {
  full = read_batch(ten_orders(), Fetch { from: 2, limit: 3 })
  expect positions(full) == [2, 3, 4] and full.from == 2 and full.next == 5

  short = read_batch(ten_orders(), Fetch { from: 9, limit: 3 })
  expect positions(short) == [9] and short.next == 10

  expect read_batch(ten_orders(), Fetch { from: 10, limit: 3 })
    == Batch { from: 10, next: 10, entries: [] }
}

test "a lane's batch has only its own orders, and stops at the cut" {
  assignment = Assignment { backlog: Backlog { start: 0, cut: 7, lane_count: 3 }, lane: 1 }
  batch = read_batch(ten_orders(), Fetch { from: 0, limit: 5, assignment })
  expect positions(batch) == [1, 4] and batch.next == 7
}

test "a batch stops short of a dropped entry, and the others keep their positions" {
  dropped = BitSet.of([0, 1, 5])
  expect read_batch(ten_orders(), Fetch { from: 0, limit: 8 }, dropped)
    == Batch { from: 0, next: 0, entries: [] }

  batch = read_batch(ten_orders(), Fetch { from: 2, limit: 8 }, dropped)
  expect positions(batch) == [2, 3, 4] and batch.next == 5
}

test "a lane's batch goes past other lanes' dropped entries" {
  assignment = Assignment { backlog: Backlog { start: 0, cut: 7, lane_count: 3 }, lane: 1 }
  batch = read_batch(ten_orders(), Fetch { from: 0, limit: 5, assignment }, BitSet.of([0, 2, 3]))
  expect positions(batch) == [1, 4] and batch.next == 7
}
