// Why parking an event or closing a lane leaves true all that was true. None of this runs.
//
// Parking only adds to the last round of a lane, and no lane reopens without a cut.
import ./messages { Message }
import ./provenance { message_quotes_log }
import ./safety { Facts, are_cuts_sound, are_lanes_sound, is_true, is_worker_sound }
import ./worker { Worker }

// `after` is `before`, but its lanes may have parked more events, or closed.
pub spec fn is_lane_progress(before: Facts, after: Facts) -> Bool {
  identical(after, Facts { ..before, lanes: after.lanes })
    and after.lanes.size == before.lanes.size
    and every number, earlier in before.lanes {
      lane = after.lanes[number]
      earlier.parked.is_prefix_of(lane.parked)
        and lane.parked_ends == earlier.parked_ends
        and lane.opened_in == earlier.opened_in
        and if earlier.is_closed { lane.is_closed }
    }
}

pub proof fn progress_keeps_what_was_true(before: Facts, after: Facts) {
  require is_lane_progress(before, after), are_cuts_sound(before), are_lanes_sound(before)
  claim are_cuts_sound(after)
  claim every message: Message {
    if is_true(message, before) { is_true(message, after) }
  }

  claim every message: Message {
    if message_quotes_log(message, before) { message_quotes_log(message, after) }
  }

  claim every worker: Worker {
    if is_worker_sound(worker, before) { is_worker_sound(worker, after) }
  }
}
