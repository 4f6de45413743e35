// The theorems that README.md rests on. Each follows from the claims on Cluster, so it holds after
// any steps in any order. None of this runs.
//
// Other guarantees are claimed beside their code. See Orders for events that take effect once and
// in sequence, `Cluster.is_caught_up` for none being lost, and waiting.stet for the share.
part of cluster

import ./dropping { finished_entry_took_effect }
import ./events { OrderId }
import ./safety { is_log_done, is_parked_done, is_skipped, parked_before }

// No event is handled before its predecessor.

pub proof fn live_lane_waits_for_predecessors(cluster: Cluster) {
  claim every _, message in cluster.network.in_flight {
    if message is :apply(:live, event) and event.number > 1 {
      cluster.store.orders.effects.has(Event { ..event, number: event.number - 1 })
    }
  }
}

pub proof fn workers_wait_for_predecessors(cluster: Cluster) {
  require is_in_sequence(cluster.log)

  claim every _, message in cluster.network.in_flight {
    if message is :apply(:worker(_), event) and event.number > 1 {
      cluster.store.orders.effects.has(Event { ..event, number: event.number - 1 })
    }
  }
}

// A worker holds only one part of its lane's work, and the parts before that have taken effect.
pub proof fn lane_takes_its_work_in_order(cluster: Cluster, number: LaneNumber) {
  require number < cluster.workers.size

  spec worker = cluster.workers[number]
  spec lane = cluster.live.lanes[number]
  spec backlog = cluster.live.backlogs[worker.round]
  spec state = cluster.facts()
  claim match worker.stage {
    :backlog(_) => is_log_done(state, number, backlog.start)
      and is_parked_done(state, number, parked_before(lane, worker.round))
      and every slot in worker.window.slots { slot.entry.position < backlog.cut }
    :parked => is_log_done(state, number, backlog.cut) and every slot in worker.window.slots {
      slot.entry.position < parked_before(lane, worker.round + 1)
    }
    :joining | :retired => worker.window.slots.is_empty()
  }
}

// A lane closes only when its work is done.

pub proof fn closed_lane_has_nothing_left(cluster: Cluster, lane: LaneNumber) {
  require lane < cluster.live.lanes.size and cluster.live.lanes[lane].is_closed

  claim every event in cluster.live.lanes[lane].parked { cluster.store.orders.effects.has(event) }
  claim every backlog in cluster.live.backlogs {
    every at in backlog.start..backlog.cut {
      event = cluster.log[at]
      if event.order % cluster.live.lanes.size == lane { cluster.store.orders.effects.has(event) }
    }
  }
}

pub proof fn worker_retires_only_when_closed(cluster: Cluster) {
  claim every lane, worker in cluster.workers {
    if worker.stage is :retired { cluster.live.lanes[lane].is_closed }
  }
}

// New orders are never parked.

pub proof fn only_skipped_orders_are_parked(cluster: Cluster) {
  require is_in_sequence(cluster.log)

  claim every lane in cluster.live.lanes {
    every event in lane.parked {
      any backlog in cluster.live.backlogs {
        any at in backlog.start..backlog.cut { cluster.log[at].order == event.order }
      }
    }
  }
}

// An order is new if none of its events is before the last cut.
pub proof fn new_order_is_never_parked(cluster: Cluster, order: OrderId) {
  require is_in_sequence(cluster.log)
  require if cluster.live.backlogs.last() is some(backlog) {
    every event in cluster.log[..backlog.cut] { event.order != order }
  }

  claim every lane in cluster.live.lanes {
    every event in lane.parked { event.order != order }
  }

  // No cut skipped any of its entries, so this follows from the theorem above.
  only_skipped_orders_are_parked(cluster)
}

// No event is made up, and none is lost by dropping its entry.

pub proof fn only_logged_events_take_effect(cluster: Cluster) {
  claim every event in cluster.store.orders.effects { cluster.log.has(event) }
}

// A dropped entry's event has taken effect, or is in the live lane's own list of what it parked.
pub proof fn dropping_loses_no_event(cluster: Cluster) {
  claim every position, event in cluster.log {
    if cluster.dropped.has(position) {
      cluster.store.orders.effects.has(event)
        or any lane in cluster.live.lanes { lane.parked.has(event) }
    }
  } by {
    state = cluster.facts()
    if cluster.dropped.has(position) and is_skipped(state, position, state.backlogs.size) {
      worker = cluster.workers[event.order % cluster.workers.size]
      finished_entry_took_effect(worker, state, position)
    }
  }
}
