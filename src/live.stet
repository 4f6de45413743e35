// The live lane's consumer. It asks the store where each event stands before it handles it, and
// parks one whose order has unfinished history. It also makes the cut and closes catch-up lanes.
must only panic explicitly

import ./events { Event, Status }
import ./lane { Lane }
import ./log { Assignment, Backlog, Batch, LaneCount, LaneNumber, Position }
import ./messages { Message, Report, Work }
import ./window { Window }

// It saves the backlog, the lanes and the window's checkpoint together, before it sends anything.
pub type Live {
  pub readonly window: Window = Window.new(0),
  pub readonly backlog: Backlog? = none,
  pub readonly lanes: List<Lane> = [],
}
  claim @lanes.size == (@backlog?.lane_count else 0)

  // An event is parked for the lane that has its order's history.
  claim every number, lane in @lanes {
    every event in lane.parked {
      @backlog is some(backlog) and backlog.lane_of(event.order) == number
    }
  }

pub fn Live.new() -> Live { Live {} }

// Leaves all that's unsettled before `cut` to new catch-up lanes, and resumes at `cut`. Returns
// false if there's nothing to leave, or the log has been cut already.
pub fn Live.split(edit self, cut: Position, lane_count: LaneCount) -> Bool {
  start = @window.checkpoint()
  if @backlog is not none or cut <= start { return false }

  self = Live {
    window: Window.new(cut),
    backlog: Backlog { start, cut, lane_count },
    lanes: List.filled(lane_count, Lane.new()),
  }

  true
}

// Returns the requests to send now, new or repeated.
pub fn Live.wake(edit self, now: Duration) -> List<Message> {
  claim every request in result {
    match request {
      :apply(:live, event) => event.number == 1 or (old @window).has_cleared(event)
      :check(_) => true
      :fetch(:live, fetch) => fetch.assignment is none
      else => false
    }
  }

  claim every request in result {
    if request is :apply(_, event) | :check(event) { (old @window).is_working_on(event) }
  }

  claim @backlog == old @backlog and @lanes == old @lanes
  claim @window.is_same_but_for_timers(old @window)

  var requests = List<Message>()
  for slot in @window.due_slots(now) {
    event = slot.entry.event
    may_handle = event.number == 1 or slot.is_cleared
    requests.push(if may_handle { :apply(:live, event) } else { :check(event) })
  }

  if @window.due_fetch(now) is some(fetch) { requests.push(:fetch(:live, fetch)) }
  requests
}

pub fn Live.on_batch(edit self, batch: Batch, now: Duration) { @window.accept(batch, now) }

pub fn Live.on_verdict(edit self, event: Event, status: Status) {
  match status {
    :done => _ = @window.settle(event)
    :ready => @window.clear(event)
    :early => @park(event)
  }
}

fn Live.park(edit self, event: Event) {
  backlog = @backlog else return
  lane = backlog.lane_of(event.order)

  // A closed lane has finished its orders' history, so the verdict is out of date. The event stays
  // in the window, which asks again.
  if @lanes[lane].is_closed { return }
  if @window.settle(event) { @lanes[lane].park(event) }
}

// Tells a new worker which part of the backlog is its own.
pub fn Live.on_join(self, lane: LaneNumber) -> Message? {
  :assign(Work { round: 0, assignment: Assignment { backlog: try @backlog, lane }, parked_from: 0 })
}

// Closes the lane if its worker has finished everything, and otherwise sends what it asked for.
pub fn Live.on_report(edit self, lane: LaneNumber, report: Report) -> Message {
  require lane < @lanes.size and report.finished_count <= @lanes[lane].parked.size

  @lanes[lane].on_report(report.fetch.round, report.finished_count)
  if @lanes[lane].is_closed { return :close(lane, report.fetch.round) }
  :parked(lane, @lanes[lane].read_parked(report.fetch))
}

pub fn Live.crash(edit self) { @window.crash() }
