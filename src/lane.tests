test "an open lane's parked count falls with each report, and a late one doesn't raise it" {
  var lane = Lane.new()
  for number in 2..=6 { lane.park(Event { order: 0, number }) }
  expect lane.waiting_count() == 5

  lane.on_report(3)
  expect lane.waiting_count() == 2 and not lane.is_closed

  lane.on_report(1)
  expect lane.waiting_count() == 2 and not lane.is_closed

  lane.on_report(5)
  expect lane.waiting_count() == 0 and lane.is_closed
}
