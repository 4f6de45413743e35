import ./log { Assignment, Backlog, Entry }

const first = Event { order: 0, number: 1 }
const assignment = Assignment { backlog: Backlog { start: 0, cut: 1, lane_count: 1 }, lane: 0 }
const first_work = Work { round: 0, assignment, parked_from: 0 }
const whole_backlog = Batch { from: 0, next: 1, entries: [Entry { position: 0, event: first }] }

fn worker_with_backlog() -> Worker {
  var worker = Worker.new(0, 0)
  worker.on_assign(first_work)
  worker.on_batch(whole_backlog, 0s)
  worker
}

test "a worker asks for its assignment every second until it has one" {
  var worker = Worker.new(0, 0)
  expect worker.wake(0s) == [Message.join(0)]
  expect worker.wake(999ms).is_empty()
  expect worker.wake(1s) == [Message.join(0)]

  worker.on_assign(first_work)
  expect worker.wake(2s) == [Message.fetch(:worker(0), Fetch { from: 0, limit: 8, assignment })]
}

test "a worker reports only when its whole backlog has taken effect" {
  var worker = worker_with_backlog()
  worker.on_verdict(first, :early)
  expect not worker.wake(0s).any(message => message is :report(_, _))

  worker.on_verdict(first, :done)
  expect worker.wake(0s) is [:report(0, report)] and report.finished_count == 0
}

test "a late assignment or backlog batch means nothing once the backlog is done" {
  var worker = worker_with_backlog()
  worker.on_verdict(first, :done)
  _ = worker.wake(0s)

  worker.on_assign(first_work)
  worker.on_batch(whole_backlog, 0s)
  expect worker.stage == :parked and worker.window.checkpoint() == 0
  expect worker.window.slots.is_empty()
}

const second = Event { order: 0, number: 2 }

const second_work = Work {
  round: 1,
  assignment: Assignment { backlog: Backlog { start: 1, cut: 2, lane_count: 1 }, lane: 0 },
  parked_from: 5,
}

fn batch_of_second(position: Size, round: Round) -> Batch {
  Batch { from: position, next: position + 1, entries: [Entry { position, event: second }], round }
}

test "a worker takes up the next round's backlog, and then that round's parked events" {
  var worker = worker_with_backlog()
  worker.on_verdict(first, :done)
  _ = worker.wake(0s)

  worker.on_assign(second_work)
  fetch = Fetch { from: 1, limit: 8, assignment: second_work.assignment, round: 1 }
  expect worker.wake(0s) == [Message.fetch(:worker(0), fetch)]

  worker.on_batch(batch_of_second(1, 1), 0s)
  worker.on_verdict(second, :done)
  report = Report { finished_count: 5, fetch: Fetch { from: 5, limit: 8, round: 1 } }
  expect worker.wake(0s) == [Message.report(0, report)]
}

test "messages from an earlier round mean nothing, at any stage" {
  var worker = Worker.new(0, 1)
  for stage in 0..3 {
    before = worker
    worker.on_assign(first_work)
    worker.on_batch(batch_of_second(1, 0), 0s)
    worker.on_parked(batch_of_second(5, 0), 0s)
    worker.on_close(0)
    expect worker == before

    if stage == 0 { worker.on_assign(second_work) }
    if stage == 1 {
      worker.on_batch(batch_of_second(1, 1), 0s)
      worker.on_verdict(second, :done)
      _ = worker.wake(0s)
    }
  }

  expect worker.stage == :parked
  worker.on_close(1)
  expect worker.stage == :retired
}
