// Why the protocol is safe, in terms that Cluster's claims use. None of this runs.
//
// Each message says something about the cluster. It's true when it's sent, and nothing that happens
// later can make it false. So it's still true when it arrives, however late and however often.
import ./events { Event }
import ./lane { Lane }
import ./log { Assignment, Backlog, is_complete }
import ./messages { Message, Work }
import ./orders { is_predecessor_done }
import ./window { Window }
import ./worker { Worker }

// The saved state that messages speak of.
pub spec data Facts {
  log: List<Event>,
  effects: List<Event>,
  backlogs: List<Backlog>,
  lanes: List<Lane>,
}

pub spec fn is_for_lane(facts: Facts, event: Event, lane: Int) -> Bool {
  facts.lanes.size > 0 and event.order % facts.lanes.size == lane
}

// How many events had been parked for the lane when this round started. For a round that's still to
// come, that's all of them so far.
pub spec fn parked_before(lane: Lane, round: Int) -> Int {
  if round <= 0 { return 0 }
  if round <= lane.parked_ends.size { lane.parked_ends[round - 1] } else { lane.parked.size }
}

// The lane's orders have taken effect up to this position in the log.
pub spec fn is_log_done(facts: Facts, lane: Int, end: Int) -> Bool {
  end <= facts.log.size and every position, event in facts.log {
    if position < end and is_for_lane(facts, event, lane) { facts.effects.has(event) }
  }
}

// The lane's first `count` parked events have taken effect.
pub spec fn is_parked_done(facts: Facts, lane: Int, count: Int) -> Bool {
  0 <= lane < facts.lanes.size
    and count <= facts.lanes[lane].parked.size
    and every at, event in facts.lanes[lane].parked {
      if at < count { facts.effects.has(event) }
    }
}

// All that the lane was given before this round has taken effect.
pub spec fn may_start(facts: Facts, lane: Int, round: Int) -> Bool {
  0 <= lane < facts.lanes.size
    and 0 <= round < facts.backlogs.size
    and is_log_done(facts, lane, facts.backlogs[round].start)
    and is_parked_done(facts, lane, parked_before(facts.lanes[lane], round))
}

// The lane's backlogs have taken effect up to this round's, and so have its first `count` parked
// events.
pub spec fn has_finished(facts: Facts, lane: Int, round: Int, count: Int) -> Bool {
  0 <= round < facts.backlogs.size
    and is_log_done(facts, lane, facts.backlogs[round].cut)
    and is_parked_done(facts, lane, count)
}

// The work is what the live lane has on record for its lane and round, which may start.
spec fn is_due(facts: Facts, work: Work) -> Bool {
  lane = work.assignment.lane
  may_start(facts, lane, work.round)
    and work.assignment.backlog == facts.backlogs[work.round]
    and work.parked_from == parked_before(facts.lanes[lane], work.round)
}

pub spec fn is_true(message: Message, facts: Facts) -> Bool {
  match message {
    :fetch(:live, fetch) => fetch.assignment is none
    :fetch(:worker(lane), fetch) => fetch.round < facts.backlogs.size
      and fetch.assignment == Assignment { backlog: facts.backlogs[fetch.round], lane }
    :batch(:live, batch) => is_complete(batch, facts.log, none)
    :batch(:worker(lane), batch) => batch.round < facts.backlogs.size
      and is_complete(batch, facts.log, Assignment { backlog: facts.backlogs[batch.round], lane })
    :verdict(_, event, :done) => facts.effects.has(event)
    :verdict(_, event, :ready) | :apply(:live, event) => is_predecessor_done(facts.effects, event)
    :assign(work) => is_due(facts, work)
    :report(lane, report) => report.fetch.assignment is none
      and has_finished(facts, lane, report.fetch.round, report.finished_count)
    :parked(lane, batch) => lane < facts.lanes.size
      and batch.round < facts.backlogs.size
      and batch.next <= max(batch.from, parked_before(facts.lanes[lane], batch.round + 1))
      and is_complete(batch, facts.lanes[lane].parked, none)

    // If a cut has reopened the lane since, its new worker starts in a later round.
    :close(lane, round) => lane < facts.lanes.size
      and round < facts.backlogs.size
      and (facts.lanes[lane].is_closed or round < facts.lanes[lane].opened_in)

    // These promise nothing. In particular, an early event may be ready by now.
    :check(_) | :apply(:worker(_), _) | :verdict(_, _, :early) | :join(_) => true
  }
}

// One of the first `count` cuts skipped this position.
pub spec fn is_skipped(facts: Facts, position: Int, count: Int) -> Bool {
  any round, backlog in facts.backlogs { round < count and backlog.start <= position < backlog.cut }
}

// The live lane left this event to a catch-up lane in one of the first `count` rounds.
pub spec fn is_handed_over(facts: Facts, position: Int, event: Event, count: Int) -> Bool {
  is_skipped(facts, position, count) or any number, lane in facts.lanes {
    is_for_lane(facts, event, number)
      and any at, parked in lane.parked { at < parked_before(lane, count) and parked == event }
  }
}

pub spec fn is_live_sound(window: Window, facts: Facts) -> Bool {
  window.next <= facts.log.size
    and (every backlog in facts.backlogs {
      backlog.cut <= window.next
        and every slot in window.slots { backlog.cut <= slot.entry.position }
    })
    and (every slot in window.slots {
      if slot.is_cleared { is_predecessor_done(facts.effects, slot.entry.event) }
    })
    and every position, event in facts.log {
      facts.effects.has(event)
        or window.owes(position, event)
        or is_handed_over(facts, position, event, facts.backlogs.size)
    }
}

// A worker lets go of an event only when it has taken effect.
pub spec fn is_worker_sound(worker: Worker, facts: Facts) -> Bool {
  lane = worker.lane
  if lane >= facts.lanes.size { return false }
  facts.lanes[lane].opened_in <= worker.round < facts.backlogs.size and match worker.stage {
    :joining => worker.round == facts.lanes[lane].opened_in
    :backlog(work) => work.assignment.lane == lane
      and work.round == worker.round
      and is_due(facts, work)
      and every position, event in facts.log {
        if position < work.assignment.backlog.cut and is_for_lane(facts, event, lane) {
          facts.effects.has(event) or worker.window.owes(position, event)
        }
      }
    :parked => is_log_done(facts, lane, facts.backlogs[worker.round].cut)
      and worker.window.next <= parked_before(facts.lanes[lane], worker.round + 1)
      and every at, event in facts.lanes[lane].parked {
        facts.effects.has(event) or worker.window.owes(at, event)
      }
    :retired => facts.lanes[lane].is_closed
  }
}

// The backlogs are inside the log, one after another. All that's before one had taken effect, or
// been handed over, by the time of its cut.
pub spec fn are_cuts_sound(facts: Facts) -> Bool {
  every round, backlog in facts.backlogs {
    backlog.start < backlog.cut <= facts.log.size
      and backlog.lane_count == facts.lanes.size
      and (every earlier in 0..round { facts.backlogs[earlier].cut <= backlog.start })
      and every position, event in facts.log {
        if position < backlog.start {
          facts.effects.has(event) or is_handed_over(facts, position, event, round)
        }
      }
  }
}

// A closed lane has finished everything that it was given, and so had one that has reopened.
pub spec fn are_lanes_sound(facts: Facts) -> Bool {
  every number, lane in facts.lanes {
    lane.parked_ends.size == facts.backlogs.size - 1
      and may_start(facts, number, lane.opened_in)
      and if lane.is_closed {
        has_finished(facts, number, lane.parked_ends.size, lane.parked.size)
      }
  }
}

pub proof fn closed_lanes_left_nothing(facts: Facts) {
  require are_cuts_sound(facts), are_lanes_sound(facts)
  require every lane in facts.lanes { lane.is_closed }
  claim every position, event in facts.log {
    if is_handed_over(facts, position, event, facts.backlogs.size) { facts.effects.has(event) }
  } by {
    if not facts.lanes.is_empty() {
      lane = event.order % facts.lanes.size
      prove has_finished(facts, lane, facts.backlogs.size - 1, facts.lanes[lane].parked.size)
    }
  }
}
