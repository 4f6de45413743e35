// Runs a simulation to its end, and keeps what the report needs.
import random { Rng }
import ./delays { Delays }
import ./events { Event }
import ./log { Backlog, Position }
import ./sale { Arrival, arrive_in_sequence }
import ./share { Share }
import ./simulation { FaultCounts, Setup, Simulation }
import ./timeline { Interval, Snapshot, Timeline }

pub data Outcome {
  delays: Delays,
  snapshots: List<Snapshot>,
  effect_count: Size,
  backlog: Backlog?,  // None if the log was never cut.
  share: Share,
  fault_counts: FaultCounts,
}

// `cut` divides old orders from new ones, even in a run that doesn't split.
pub fn simulate_sale(
  arrivals: [Arrival],
  cut: Position,
  setup: Setup,
  interval: Interval,
  take rng: Rng,
) -> Outcome {
  proved require arrive_in_sequence(arrivals)

  var simulation = Simulation.new(arrivals, setup, rng)
  var effect_times = Map<Event, Duration>()
  var timeline = Timeline.new(arrivals, interval)
  timeline.observe(simulation.cluster, simulation.now)
  while not simulation.is_over() {
    if simulation.step() is some(event) {
      effect_times[event] = simulation.now
      timeline.note_effect(event)
    }

    timeline.observe(simulation.cluster, simulation.now)
  }

  cluster = simulation.cluster
  Outcome {
    delays: delays.measure(arrivals, cut, effect_times),
    snapshots: timeline.snapshots,
    effect_count: cluster.store.orders.effects.size,
    backlog: cluster.live.backlog,
    share: cluster.store.share,
    fault_counts: simulation.fault_counts,
  }
}
