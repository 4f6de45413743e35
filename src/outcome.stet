// Runs a simulation to its end, and keeps what the report needs.
import random { Rng }
import ./delays { Delays }
import ./events { Event }
import ./log { Backlog, Position }
import ./sale { Arrival, arrive_in_sequence }
import ./share { Share }
import ./simulation { FaultCounts, Setup, Simulation }
import ./timeline { Interval, Snapshot, Timeline }

pub data Outcome {
  delays: Delays,
  snapshots: List<Snapshot>,
  effect_count: Size,
  backlog: Backlog?,  // None if the log was never cut.
  share: Share,
  fault_counts: FaultCounts,
}

// `cut` divides old orders from new ones, even in a run that doesn't split. With no interval, the
// run keeps no timeline.
pub fn simulate_sale(
  arrivals: [Arrival],
  cut: Position,
  setup: Setup,
  interval: Interval?,
  take rng: Rng,
) -> Outcome {
  proved require arrive_in_sequence(arrivals)
  claim if interval is none { succeeds and result.snapshots.is_empty() }

  var simulation = Simulation.new(arrivals, setup, rng)
  var effect_times = Map<Event, Duration>()
  var timeline = interval.map(gap => Timeline.new(arrivals, gap))
  loop {
    if edit timeline is some(rows) { rows.observe(simulation.cluster, simulation.now) }
    if simulation.is_over() { break }

    event = simulation.step() else continue
    effect_times[event] = simulation.now
    if edit timeline is some(rows) { rows.note_effect(event) }
  }

  cluster = simulation.cluster
  Outcome {
    delays: delays.measure(arrivals, cut, effect_times),
    snapshots: timeline?.snapshots else [],
    effect_count: cluster.store.orders.effects.size,
    backlog: cluster.live.backlogs.first(),
    share: cluster.store.share,
    fault_counts: simulation.fault_counts,
  }
}
