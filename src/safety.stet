// Why the protocol is safe, in terms that Cluster's claims use. None of this runs.
//
// Each message says something about the cluster. It's true when it's sent, and nothing that happens
// later can make it false. So it's still true when it arrives, however late and however often.
import ./events { Event }
import ./lane { Lane }
import ./log { Assignment, Backlog, is_complete }
import ./messages { Message }
import ./orders { is_predecessor_done }
import ./window { Window }
import ./worker { Worker }

// The saved state that messages speak of.
pub spec data Facts { log: List<Event>, effects: List<Event>, backlog: Backlog?, lanes: List<Lane> }

pub spec fn is_backlog_done(facts: Facts, lane: Int) -> Bool {
  backlog = facts.backlog else return false
  backlog.cut <= facts.log.size and every position, event in facts.log {
    if backlog.start <= position < backlog.cut and backlog.lane_of(event.order) == lane {
      facts.effects.has(event)
    }
  }
}

// The lane's backlog has taken effect, and so have its first `count` parked events.
pub spec fn has_finished(facts: Facts, lane: Int, count: Int) -> Bool {
  0 <= lane < facts.lanes.size
    and count <= facts.lanes[lane].parked.size
    and is_backlog_done(facts, lane)
    and every at, event in facts.lanes[lane].parked {
      if at < count { facts.effects.has(event) }
    }
}

pub spec fn is_true(message: Message, facts: Facts) -> Bool {
  match message {
    :fetch(:live, fetch) => fetch.assignment is none
    :fetch(:worker(lane), fetch) => facts.backlog is some(backlog)
      and fetch.assignment == Assignment { backlog, lane }
    :batch(:live, batch) => is_complete(batch, facts.log, none)
    :batch(:worker(lane), batch) =>
      facts.backlog is some(backlog) and is_complete(batch, facts.log, Assignment { backlog, lane })
    :verdict(_, event, :done) => facts.effects.has(event)
    :verdict(_, event, :ready) | :apply(:live, event) => is_predecessor_done(facts.effects, event)
    :assign(work) => facts.backlog == work.assignment.backlog
    :report(lane, report) =>
      report.fetch.assignment is none and has_finished(facts, lane, report.finished_count)
    :parked(lane, batch) =>
      lane < facts.lanes.size and is_complete(batch, facts.lanes[lane].parked, none)
    :close(lane, _) => lane < facts.lanes.size and facts.lanes[lane].is_closed

    // These promise nothing. In particular, an early event may be ready by now.
    :check(_) | :apply(:worker(_), _) | :verdict(_, _, :early) | :join(_) => true
  }
}

// The live lane has left this event to a catch-up lane.
pub spec fn is_handed_over(facts: Facts, position: Int, event: Event) -> Bool {
  backlog = facts.backlog else return false
  backlog.start <= position < backlog.cut or any lane in facts.lanes { lane.parked.has(event) }
}

pub spec fn is_live_sound(window: Window, facts: Facts) -> Bool {
  window.next <= facts.log.size
    and (every slot in window.slots {
      if slot.is_cleared { is_predecessor_done(facts.effects, slot.entry.event) }
    })
    and every position, event in facts.log {
      facts.effects.has(event)
        or window.owes(position, event)
        or is_handed_over(facts, position, event)
    }
}

// A worker lets go of an event only when it has taken effect.
pub spec fn is_worker_sound(worker: Worker, facts: Facts) -> Bool {
  lane = worker.lane
  if lane >= facts.lanes.size { return false }
  match worker.stage {
    :joining => true
    :backlog(work) => {
      assignment = work.assignment
      backlog = assignment.backlog
      assignment.lane == lane and facts.backlog == backlog and every position, event in facts.log {
        if backlog.start <= position < backlog.cut and backlog.lane_of(event.order) == lane {
          facts.effects.has(event) or worker.window.owes(position, event)
        }
      }
    }
    :parked => is_backlog_done(facts, lane)
      and worker.window.next <= facts.lanes[lane].parked.size
      and every at, event in facts.lanes[lane].parked {
        facts.effects.has(event) or worker.window.owes(at, event)
      }
    :retired => facts.lanes[lane].is_closed
  }
}

// The cut is inside the log, and a closed lane has finished everything that it was given.
pub spec fn are_lanes_sound(facts: Facts) -> Bool {
  (if facts.backlog is some(backlog) { backlog.cut <= facts.log.size } else { true })
    and every number, lane in facts.lanes {
      if lane.is_closed { has_finished(facts, number, lane.parked.size) }
    }
}

pub proof fn closed_lanes_left_nothing(facts: Facts) {
  require are_lanes_sound(facts), facts.lanes.size == (facts.backlog?.lane_count else 0)
  require every lane in facts.lanes { lane.is_closed }
  claim every position, event in facts.log {
    if is_handed_over(facts, position, event) { facts.effects.has(event) }
  } by {
    if facts.backlog is some(backlog) {
      lane = backlog.lane_of(event.order)
      prove has_finished(facts, lane, facts.lanes[lane].parked.size)
    }
  }
}
