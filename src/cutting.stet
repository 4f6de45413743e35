// Why a cut, however many came before it, leaves true all that was true. None of this runs.
//
// A cut only ends the last round and adds another. What a message says of its own round stays so.
import ./events { OrderId }
import ./lane { Lane }
import ./log { Backlog }
import ./messages { Message }
import ./parking { has_backlog }
import ./readiness { is_parked_in_sequence }
import ./safety {
  Facts, are_cuts_sound, are_lanes_sound, is_live_sound, is_true, is_worker_sound, parked_before,
}
import ./window { Window }
import ./worker { Worker }

// `after` is `before` with one more cut.
pub spec fn is_cut(before: Facts, after: Facts, backlog: Backlog) -> Bool {
  after.log == before.log
    and after.effects == before.effects
    and after.backlogs == before.backlogs + [backlog]
    and after.lanes.size == backlog.lane_count
    and if before.backlogs.is_empty() {
      before.lanes.is_empty() and every lane in after.lanes { lane == Lane.new() }
    } else {
      after.lanes.size == before.lanes.size
        and every number, lane in after.lanes { lane.follows(before.lanes[number]) }
    }
}

proof fn earlier_rounds_stay(before: Facts, after: Facts, backlog: Backlog) {
  require is_cut(before, after, backlog), are_lanes_sound(before)
  claim every number, lane in before.lanes {
    every round in 0..=before.backlogs.size + 1 {
      parked_before(after.lanes[number], round) == parked_before(lane, round)
    }
  }
}

pub proof fn cut_is_sound(before: Facts, after: Facts, backlog: Backlog, window: Window) {
  require is_cut(before, after, backlog), backlog.start < backlog.cut <= before.log.size
  require are_cuts_sound(before), are_lanes_sound(before), is_live_sound(window, before)
  require backlog.start == window.checkpoint()
  claim are_cuts_sound(after)
  claim are_lanes_sound(after)
  claim is_live_sound(Window.new(backlog.cut), after)
}

pub proof fn cut_keeps_what_was_true(before: Facts, after: Facts, backlog: Backlog) {
  require is_cut(before, after, backlog), are_lanes_sound(before), are_cuts_sound(after)
  claim every message: Message {
    if is_true(message, before) { is_true(message, after) }
  }

  claim every worker: Worker {
    if is_worker_sound(worker, before) and not before.lanes[worker.lane].is_closed {
      is_worker_sound(worker, after)
    }
  }

  claim every order: OrderId {
    if has_backlog(before, order) { has_backlog(after, order) }
  }

  claim if is_parked_in_sequence(before) { is_parked_in_sequence(after) }

  earlier_rounds_stay(before, after, backlog)
}
