// Why a worker never submits an event early, though it never checks. None of this runs.
//
// It matters because a worker keeps an event until it takes effect. If the event's predecessor came
// later in the same lane, the lane would never finish.
import ./events { Event }
import ./log { Assignment, is_assigned, is_in_sequence }
import ./messages { Message }
import ./orders { is_predecessor_done }
import ./provenance { worker_quotes_log }
import ./safety {
  Facts, are_cuts_sound, are_lanes_sound, is_for_lane, is_live_sound, is_worker_sound,
  parked_before,
}
import ./window { Window }
import ./worker { Worker }

pub spec fn is_batch_assigned(message: Message, facts: Facts) -> Bool {
  :batch(:worker(lane), batch) = message else return true
  batch.round < facts.backlogs.size and every entry in batch.entries {
    is_assigned(entry, Assignment { backlog: facts.backlogs[batch.round], lane })
  }
}

pub spec fn holds_only_assigned(worker: Worker) -> Bool {
  match worker.stage {
    :backlog(work) => every slot in worker.window.slots { is_assigned(slot.entry, work.assignment) }
    :parked => true
    :joining | :retired => worker.window.slots.is_empty()
  }
}

// The event's predecessor has taken effect, or is in the log before `cut`, or is one of the first
// `count` of these parked events.
spec fn is_predecessor_ahead(
  facts: Facts,
  event: Event,
  cut: Int,
  parked: [Event],
  count: Int,
) -> Bool {
  is_predecessor_done(facts.effects, event)
    or (any position, earlier in facts.log { position < cut and earlier.precedes(event) })
    or any at, earlier in parked { at < count and earlier.precedes(event) }
}

// No parked event waits for a later round's backlog.
pub spec fn is_parked_in_sequence(facts: Facts) -> Bool {
  every lane in facts.lanes {
    every round, backlog in facts.backlogs {
      every at, event in lane.parked {
        if at < parked_before(lane, round + 1) {
          is_predecessor_ahead(facts, event, backlog.cut, lane.parked, at)
        }
      }
    }
  }
}

pub spec fn is_timely(message: Message, facts: Facts) -> Bool {
  :apply(:worker(_), event) = message else return true
  is_predecessor_done(facts.effects, event)
}

pub spec fn is_parked_by_order(facts: Facts) -> Bool {
  every number, lane in facts.lanes {
    every event in lane.parked { is_for_lane(facts, event, number) }
  }
}

// What the live lane is working on can go at the end of its lane's parked events.
pub proof fn oldest_may_be_parked(window: Window, facts: Facts, event: Event) {
  require window.quotes(facts.log), is_live_sound(window, facts), are_cuts_sound(facts)
  claim if is_in_sequence(facts.log)
      and window.is_working_on(event)
      and facts.backlogs.last() is some(backlog) {
    parked = facts.lanes[backlog.lane_of(event.order)].parked
    is_predecessor_ahead(facts, event, backlog.cut, parked, parked.size)
  }
}

// `after` is `before`, but the event may have been parked.
pub proof fn parking_keeps_sequence(before: Facts, after: Facts, event: Event) {
  require identical(after, Facts { ..before, lanes: after.lanes })
  require after.lanes.size == before.lanes.size, are_lanes_sound(before)
  require every number, lane in before.lanes {
    after.lanes[number].parked_ends == lane.parked_ends
      and (after.lanes[number].parked == lane.parked
        or (after.lanes[number].parked == lane.parked + [event]
          and before.backlogs.last() is some(backlog)
          and is_predecessor_ahead(before, event, backlog.cut, lane.parked, lane.parked.size)))
  }

  require is_parked_in_sequence(before)
  claim is_parked_in_sequence(after)
}

pub proof fn oldest_is_ready(worker: Worker, facts: Facts) {
  require is_worker_sound(worker, facts), worker_quotes_log(worker, facts)
  require holds_only_assigned(worker), are_cuts_sound(facts), is_parked_by_order(facts)
  claim if is_in_sequence(facts.log) and is_parked_in_sequence(facts) {
    every event: Event {
      if worker.window.is_working_on(event) { is_predecessor_done(facts.effects, event) }
    }
  }
}
