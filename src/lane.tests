test "an open lane's parked count falls with each report, and a late one doesn't raise it" {
  var lane = Lane.new()
  for number in 2..=6 { lane.park(Event { order: 0, number }) }
  expect lane.waiting_count() == 5

  lane.on_report(0, 3)
  expect lane.waiting_count() == 2 and not lane.is_closed

  lane.on_report(0, 1)
  expect lane.waiting_count() == 2 and not lane.is_closed

  lane.on_report(0, 5)
  expect lane.waiting_count() == 0 and lane.is_closed
}

test "a report from before a cut doesn't close the lane, even with nothing parked" {
  var lane = Lane.new()
  lane.start_round()
  lane.on_report(0, 0)
  expect not lane.is_closed and lane.opened_in == 0

  lane.on_report(1, 0)
  expect lane.is_closed
}

test "a cut reopens a closed lane, and the report that closed it can't do so again" {
  var lane = Lane.new()
  lane.on_report(0, 0)
  lane.start_round()
  lane.on_report(0, 0)
  expect not lane.is_closed and lane.opened_in == 1
}

test "each round has the events that were parked between its cut and the next" {
  var lane = Lane.new()
  for number in 2..=3 { lane.park(Event { order: 0, number }) }
  lane.start_round()
  lane.start_round()
  lane.park(Event { order: 0, number: 7 })

  numbers = List.filled_by(3, round => {
    batch = lane.read_parked(Fetch { from: lane.parked_start(round), limit: 8, round })
    batch.entries.map(entry => entry.event.number)
  })

  expect numbers == [[2, 3], [], [7]]
  expect lane.waiting_count() == 3
}
