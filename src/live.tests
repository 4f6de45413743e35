import ./log { Entry, Fetch }

const old_order = Event { order: 3, number: 2 }
const new_order = Event { order: 5, number: 1 }

// Returns a consumer that has cut the log at 10 for two lanes, and has these events in hand.
fn split_with(events: [Event]) -> Live {
  var live = Live.new()
  expect live.split(10, 2)
  entries = List.filled_by(events.size, at => Entry { position: 10 + at, event: events[at] })
  live.on_batch(Batch { from: 10, next: 10 + events.size, entries }, 0s)
  live
}

fn report(finished_count: Size) -> Report {
  Report { finished_count, fetch: Fetch { from: finished_count, limit: 8 } }
}

test "the log is cut only ahead of the consumer" {
  var live = Live.new()
  expect not live.split(0, 2) and live.on_join(0) is none

  expect live.split(10, 2) and not live.split(10, 2)
  expect live.wake(0s) == [Message.fetch(:live, Fetch { from: 10, limit: 8 })]
  assignment = Assignment { backlog: Backlog { start: 0, cut: 10, lane_count: 2 }, lane: 1 }
  expect live.on_join(1) == Message.assign(Work { round: 0, assignment, parked_from: 0 })
}

test "an event with a predecessor is handled only once the store says that it's ready" {
  var live = split_with([old_order, new_order])
  expect live.wake(0s)[..2] == [Message.check(old_order), Message.apply(:live, new_order)]

  live.on_verdict(old_order, :ready)
  expect live.wake(0s) == [Message.apply(:live, old_order)]
}

test "an early event is parked once for its order's lane, and survives a crash" {
  var live = split_with([old_order])
  live.on_verdict(old_order, :early)
  live.on_verdict(old_order, :early)
  live.crash()

  expect live.lanes[0].parked.is_empty() and live.lanes[1].parked == [old_order]
  expect live.window.checkpoint() == 11
}

test "a report that was overtaken by parking doesn't close the lane" {
  var live = split_with([old_order])
  live.on_verdict(old_order, :early)

  expect live.on_report(1, report(0)) is :parked(1, batch) and batch.entries[0].event == old_order
  expect live.on_report(1, report(1)) == Message.close(1, 0)
  expect live.on_report(1, report(0)) == Message.close(1, 0)
}

test "a verdict that was overtaken by closing parks nothing, and the store is asked again" {
  var live = split_with([old_order])
  _ = live.wake(0s)
  expect live.on_report(1, report(0)) == Message.close(1, 0)

  live.on_verdict(old_order, :early)
  expect live.lanes[1].parked.is_empty()
  expect live.wake(1s).has(:check(old_order))
}

test "a lane gets a second backlog once it has finished what was parked before that cut" {
  var live = split_with([old_order])
  live.on_verdict(old_order, :early)
  expect live.split(20, 2)

  expect live.on_report(1, report(0)) is :parked(1, batch) and batch.entries[0].event == old_order

  assignment = Assignment { backlog: Backlog { start: 11, cut: 20, lane_count: 2 }, lane: 1 }
  expect live.on_report(1, report(1))
    == Message.assign(Work { round: 1, assignment, parked_from: 1 })

  last_report = Report { finished_count: 1, fetch: Fetch { from: 1, limit: 8, round: 1 } }
  expect live.on_report(1, last_report) == Message.close(1, 1)
}

test "a worker that joins starts with the round that opened its lane" {
  var live = split_with([])
  expect live.on_report(1, report(0)) == Message.close(1, 0)
  expect live.split(20, 2) and live.split(30, 2)

  expect live.on_join(0) is some(:assign(work)) and work.round == 0
  expect live.on_join(1) is some(:assign(work)) and work.round == 1
}
