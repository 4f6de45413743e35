// The rules in NOTES.md, checked slowly against what the cluster has logged, sent and applied. None
// of this calls the nodes' own decisions.
import ./cluster { Cluster }
import ./events { Event }

fn has_predecessor_done(effects: [Event], event: Event) -> Bool {
  event.number == 1 or effects.has(Event { ..event, number: event.number - 1 })
}

// A worker has nothing in hand from one part of its lane's work until the parts before it are done.
fn check_work_order(cluster: Cluster, number: Size) {
  lane = cluster.live.lanes[number]
  worker = cluster.workers[number]
  var is_earlier_work_done = true, parked_from = 0
  for round, backlog in cluster.live.backlogs {
    parked_to = lane.parked_ends.get(round) else lane.parked.size
    for (events, from, to, is_parked) in [
      (cluster.log[..], backlog.start, backlog.cut, false),
      (lane.parked[..], parked_from, parked_to, true),
    ] {
      if (worker.stage is :parked) == is_parked
          and worker.window.slots.any(slot => from <= slot.entry.position < to) {
        expect is_earlier_work_done
      }

      own = events[from..to].filter(event => event.order % cluster.workers.size == number)
      if own.any(event => not cluster.store.orders.effects.has(event)) {
        is_earlier_work_done = false
      }
    }

    parked_from = parked_to
  }
}

// These hold after every step.
pub fn check_safety(cluster: Cluster) {
  effects = cluster.store.orders.effects
  for at, event in effects {
    expect cluster.log.has(event)
    expect has_predecessor_done(effects[..at], event) and not effects[..at].has(event)
  }

  // No lane leans on the store to refuse an early event.
  for _, message in cluster.network.in_flight {
    if message is :apply(_, event) { expect has_predecessor_done(effects, event) }
  }

  // A dropped entry's event has taken effect, or the live lane has saved it.
  for position in cluster.dropped.iter() {
    event = cluster.log[position]
    expect effects.has(event) or cluster.live.lanes.any(lane => lane.parked.has(event))
  }

  backlog = cluster.live.backlogs.last() else return
  before_cut = cluster.log[..backlog.cut]
  skipped = cluster.live.backlogs.flat_map(given => copy cluster.log[given.start..given.cut])
  for number, lane in cluster.live.lanes {
    for event in lane.parked { expect skipped.any(earlier => earlier.order == event.order) }

    check_work_order(cluster, number)
    if cluster.workers[number].stage is :retired { expect lane.is_closed }
    if not lane.is_closed { continue }
    for event in lane.parked { expect effects.has(event) }
    for event in before_cut {
      if event.order % cluster.live.lanes.size == number { expect effects.has(event) }
    }
  }
}

// No batch that the log has sent from this message on has an entry that's now dropped.
pub fn check_handed_out(cluster: Cluster, first_id: Size) {
  for id in first_id..cluster.network.sent_count {
    if cluster.network.in_flight.get(id) is some(:batch(_, batch)) {
      for entry in batch.entries { expect not cluster.dropped.has(entry.position) }
    }
  }
}

// These hold at the end of a run.
pub fn check_finished(cluster: Cluster) {
  check_safety(cluster)
  expect Set.of(cluster.store.orders.effects) == Set.of(cluster.log)
  expect cluster.live.lanes.all(lane => lane.is_closed)
}
