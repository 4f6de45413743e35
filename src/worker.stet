// A catch-up lane's consumer. In each round it works through its orders' backlog, and then through
// the events that were parked for it. Each event's history comes before it there, so it never has
// to check.
must only panic explicitly

import ./events { Event, Status }
import ./log { Batch, Fetch, LaneNumber, Position, Round }
import ./messages { Message, Report, Work }
import ./provenance { lanes_quote_log, message_quotes_log, worker_quotes_log }
import ./readiness { holds_only_assigned }
import ./safety { Facts, are_cuts_sound, are_lanes_sound, is_true, is_worker_sound }
import ./window { Window, retry_interval }

pub type Stage =
  | joining
  | backlog(Work)  // The window's positions are the log's.
  | parked         // The window's positions are those of the lane's parked events.
  | retired

// It saves the round, the stage and the window's checkpoint together, before it sends anything.
pub type Worker {
  pub readonly lane: LaneNumber,
  pub readonly round: Round,
  pub readonly stage: Stage = :joining,
  pub readonly window: Window = Window.new(0),
  join_at: Duration = 0s,
}

pub fn Worker.new(lane: LaneNumber, round: Round) -> Worker { Worker { lane, round } }

// Whether what it has saved puts it past this position in a round's backlog.
pub fn Worker.is_past(self, round: Round, position: Position) -> Bool {
  if round != @round { return round < @round }

  match @stage {
    :joining => false
    :backlog(_) => position < @window.checkpoint()
    :parked | :retired => true
  }
}

// Returns the requests to send now, new or repeated.
pub fn Worker.wake(edit self, now: Duration) -> List<Message> {
  // Whatever the rest of the cluster is like, a sound worker stays sound and tells the truth.
  claim every facts: Facts {
    if are_cuts_sound(facts) and are_lanes_sound(facts) and is_worker_sound(old self, facts) {
      is_worker_sound(self, facts) and every request in result { is_true(request, facts) }
    }
  }

  claim every facts: Facts {
    if @lane < facts.lanes.size and lanes_quote_log(facts) and worker_quotes_log(old self, facts) {
      worker_quotes_log(self, facts)
        and every request in result { message_quotes_log(request, facts) }
    }
  }

  claim if holds_only_assigned(old self) { holds_only_assigned(self) }
  claim every request in result {
    match request {
      :apply(_, event) => (old @window).is_working_on(event)
      :join(_) | :fetch(_, _) | :report(_, _) => true
      else => false
    }
  }

  claim every request in result { request.lane() == @lane }
  claim @lane == old @lane

  if @stage is :backlog(work) and @window.checkpoint() >= work.assignment.backlog.cut {
    self = Worker {
      lane: @lane,
      round: @round,
      stage: :parked,
      window: Window.new(work.parked_from),
    }
  }

  var requests = List<Message>()
  for slot in @window.due_slots(now) { requests.push(:apply(:worker(@lane), slot.entry.event)) }
  if @due_request_for_work(now) is some(request) { requests.push(request) }
  requests
}

fn Worker.due_request_for_work(edit self, now: Duration) -> Message? {
  match @stage {
    :joining => {
      if now < @join_at { return none }
      @join_at = now + retry_interval
      :join(@lane)
    }
    :backlog(work) => {
      fetch = try @window.due_fetch(now)
      :fetch(:worker(@lane), Fetch { ..fetch, assignment: work.assignment, round: @round })
    }
    :parked => {
      fetch = Fetch { ..try @window.due_fetch(now), round: @round }
      :report(@lane, Report { finished_count: @window.checkpoint(), fetch })
    }
    :retired => none
  }
}

pub fn Worker.receive(edit self, message: Message, now: Duration) {
  match message {
    :assign(work) => @on_assign(work)
    :batch(_, batch) => @on_batch(batch, now)
    :verdict(_, event, status) => @on_verdict(event, status)
    :parked(_, batch) => @on_parked(batch, now)
    :close(_, round) => @on_close(round)
    :fetch(_, _) | :check(_) | :apply(_, _) | :join(_) | :report(_, _) => {}  // Not for a worker.
  }
}

// Takes up its first round, or the one after the round that it has reported done.
fn Worker.on_assign(edit self, work: Work) {
  is_next = match @stage {
    :joining => work.round == @round
    :parked => work.round == @round + 1
    :backlog(_) | :retired => false
  }

  if not is_next { return }
  @round = work.round
  @stage = :backlog(work)
  @window = Window.new(work.assignment.backlog.start)
}

// A late batch from the log mustn't be taken for parked events, whose positions may be the same.
// Nor may one round's be taken for another's.
fn Worker.on_batch(edit self, batch: Batch, now: Duration) {
  if @stage is :backlog(_) and batch.round == @round { @window.accept(batch, now) }
}

fn Worker.on_parked(edit self, batch: Batch, now: Duration) {
  if @stage is :parked and batch.round == @round { @window.accept(batch, now) }
}

fn Worker.on_verdict(edit self, event: Event, status: Status) {
  if status is :done { _ = @window.settle(event) }
}

// If the lane closed in an earlier round, a cut has reopened it since.
fn Worker.on_close(edit self, round: Round) {
  if round == @round { self = Worker { lane: @lane, round, stage: :retired } }
}

pub fn Worker.crash(edit self) {
  @window.crash()
  @join_at = 0s
}
