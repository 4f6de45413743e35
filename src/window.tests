import ./log { read_batch }

const a1 = Event { order: 0, number: 1 }
const a2 = Event { order: 0, number: 2 }
const b1 = Event { order: 1, number: 1 }

fn window_on(events: [Event]) -> Window {
  var window = Window.new(0)
  fetch = window.due_fetch(0s) else panic("a new window fetches at once")
  window.accept(read_batch(events, fetch), 0s)
  window
}

fn Window.due_events(edit self, now: Duration) -> List<Event> {
  @due_slots(now).map(slot => slot.entry.event)
}

test "an event waits for the one before it in its order, and other orders don't" {
  var window = window_on([a1, a2, a1, b1])
  expect window.due_events(0s) == [a1, b1]
  expect not window.settle(a2)

  expect window.settle(a1)
  expect window.due_events(0s) == [a2]
}

test "an unanswered request is due again after a second, and a cleared event at once" {
  var window = window_on([a2])
  expect window.due_events(0s) == [a2]
  expect window.due_events(999ms).is_empty()
  expect window.due_events(1s) == [a2]

  window.clear(a2)
  expect window.due_events(1s) == [a2]
  window.clear(a2)
  expect window.due_events(1s).is_empty()
}

test "a crash goes back to the oldest unsettled entry" {
  var window = window_on([a1, a2, b1])
  expect window.settle(a1) and window.settle(b1)

  window.crash()
  expect window.slots.is_empty()
  expect window.due_fetch(0s) == Fetch { from: 1, limit: 8 }
}

test "a repeated batch is ignored" {
  var window = window_on([a1, b1])
  window.accept(read_batch([a1, b1], Fetch { from: 0, limit: 8 }), 0s)
  expect window.slots.size == 2 and window.next == 2
}

test "a full window doesn't fetch, and one at the end of the log pauses first" {
  var full = window_on(List.filled(9, a1))
  expect full.due_fetch(1h) is none

  var idle = window_on([])
  expect idle.due_fetch(99ms) is none
  expect idle.due_fetch(100ms) == Fetch { from: 0, limit: 8 }
  expect idle.due_fetch(200ms) is none
}
