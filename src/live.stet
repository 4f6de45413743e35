// The live lane's consumer. It asks the store where each event stands before it handles it, and
// parks one whose order has unfinished history. It also makes the cuts and closes catch-up lanes.
must only panic explicitly

import ./events { Event, Status }
import ./lane { Lane }
import ./log { Assignment, Backlog, Batch, LaneCount, LaneNumber, Position, Round }
import ./messages { Message, Report, Work }
import ./window { Window }

// It saves the backlogs, the lanes and the window's checkpoint together, before it sends anything.
pub type Live {
  pub readonly window: Window = Window.new(0),
  pub readonly backlogs: List<Backlog> = [],  // One for each round.
  pub readonly lanes: List<Lane> = [],
}
  // Every cut gives work to the same lanes, and to all of them.
  claim @lanes.is_empty() == @backlogs.is_empty()
  claim every backlog in @backlogs { backlog.lane_count == @lanes.size }
  claim every lane in @lanes { lane.last_round() == @backlogs.size - 1 }

  // An event is parked for the lane that has its order's history.
  claim every number, lane in @lanes {
    every event in lane.parked { event.order % @lanes.size == number }
  }

pub fn Live.new() -> Live { Live {} }

// Leaves all that's unsettled before `cut` to the catch-up lanes, and resumes at `cut`. Returns
// false if there's nothing to leave.
pub fn Live.split(edit self, cut: Position, lane_count: LaneCount) -> Bool {
  require @lanes.is_empty() or lane_count == @lanes.size
  claim result == (cut > (old @window).checkpoint())
  claim if result {
    @window == Window.new(cut)
      and @backlogs
        == old @backlogs + [Backlog { start: (old @window).checkpoint(), cut, lane_count }]
      and @lanes.size == lane_count
      and every number, lane in @lanes {
        if (old @lanes).is_empty() {
          lane == Lane.new()
        } else {
          lane.follows((old @lanes)[number])
        }
      }
  } else {
    self == old self
  }

  start = @window.checkpoint()
  if cut <= start { return false }

  if @lanes.is_empty() {
    @lanes = List.filled(lane_count, Lane.new())
  } else {
    for edit lane in @lanes { lane.start_round() }
  }

  @backlogs.push(Backlog { start, cut, lane_count })
  @window = Window.new(cut)
  true
}

// Returns the round whose backlog has this position, if a cut skipped it.
pub fn Live.round_that_skipped(self, position: Position) -> Round? {
  round = @backlogs.partition_point(backlog => backlog.cut <= position)
  if (try @backlogs.get(round)).start <= position { round } else { none }
}

// Returns the requests to send now, new or repeated.
pub fn Live.wake(edit self, now: Duration) -> List<Message> {
  claim every request in result {
    match request {
      :apply(:live, event) => event.number == 1 or (old @window).has_cleared(event)
      :check(_) => true
      :fetch(:live, fetch) => fetch.assignment is none
      else => false
    }
  }

  claim every request in result {
    if request is :apply(_, event) | :check(event) { (old @window).is_working_on(event) }
  }

  claim @backlogs == old @backlogs and @lanes == old @lanes
  claim @window.is_same_but_for_timers(old @window)

  var requests = List<Message>()
  for slot in @window.due_slots(now) {
    event = slot.entry.event
    may_handle = event.number == 1 or slot.is_cleared
    requests.push(if may_handle { :apply(:live, event) } else { :check(event) })
  }

  if @window.due_fetch(now) is some(fetch) { requests.push(:fetch(:live, fetch)) }
  requests
}

pub fn Live.on_batch(edit self, batch: Batch, now: Duration) { @window.accept(batch, now) }

pub fn Live.on_verdict(edit self, event: Event, status: Status) {
  match status {
    :done => _ = @window.settle(event)
    :ready => @window.clear(event)
    :early => @park(event)
  }
}

fn Live.park(edit self, event: Event) {
  backlog = @backlogs.last() else return
  lane = backlog.lane_of(event.order)

  // A closed lane has finished its orders' history, so the verdict is out of date. The event stays
  // in the window, which asks again.
  if @lanes[lane].is_closed { return }
  if @window.settle(event) { @lanes[lane].park(event) }
}

fn Live.work(self, lane: LaneNumber, round: Round) -> Work {
  require lane < @lanes.size and round < @backlogs.size

  assignment = Assignment { backlog: @backlogs[round], lane }
  Work { round, assignment, parked_from: @lanes[lane].parked_start(round) }
}

// Gives a new worker its part of the round that opened its lane.
pub fn Live.on_join(self, lane: LaneNumber) -> Message? {
  :assign(@work(lane, (try @lanes.get(lane)).opened_in))
}

// Closes the lane if its worker has finished everything, and gives it the next round if it has
// finished this one. Otherwise it sends what the worker asked for.
pub fn Live.on_report(edit self, lane: LaneNumber, report: Report) -> Message {
  require lane < @lanes.size and report.finished_count <= @lanes[lane].parked.size

  round = report.fetch.round
  @lanes[lane].on_report(round, report.finished_count)
  if @lanes[lane].is_closed { return :close(lane, round) }
  if round < @lanes[lane].last_round() and report.finished_count == @lanes[lane].parked_end(round) {
    return :assign(@work(lane, round + 1))
  }

  :parked(lane, @lanes[lane].read_parked(report.fetch))
}

pub fn Live.crash(edit self) { @window.crash() }
