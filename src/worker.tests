import ./log { Backlog, Entry }

const first = Event { order: 0, number: 1 }
const assignment = Assignment { backlog: Backlog { start: 0, cut: 1, lane_count: 1 }, lane: 0 }
const whole_backlog = Batch { from: 0, next: 1, entries: [Entry { position: 0, event: first }] }

fn worker_with_backlog() -> Worker {
  var worker = Worker.new(0)
  worker.on_assign(assignment)
  worker.on_batch(whole_backlog, 0s)
  worker
}

test "a worker asks for its assignment every second until it has one" {
  var worker = Worker.new(0)
  expect worker.wake(0s) == [Message.join(0)]
  expect worker.wake(999ms).is_empty()
  expect worker.wake(1s) == [Message.join(0)]

  worker.on_assign(assignment)
  expect worker.wake(2s) == [Message.fetch(:worker(0), Fetch { from: 0, limit: 8, assignment })]
}

test "a worker reports only when its whole backlog has taken effect" {
  var worker = worker_with_backlog()
  worker.on_verdict(first, :early)
  expect not worker.wake(0s).any(message => message is :report(_, _))

  worker.on_verdict(first, :done)
  expect worker.wake(0s) is [:report(0, report)] and report.finished_count == 0
}

test "a late assignment or backlog batch means nothing once the backlog is done" {
  var worker = worker_with_backlog()
  worker.on_verdict(first, :done)
  _ = worker.wake(0s)

  worker.on_assign(assignment)
  worker.on_batch(whole_backlog, 0s)
  expect worker.stage == :parked and worker.window.checkpoint() == 0
  expect worker.window.slots.is_empty()
}
