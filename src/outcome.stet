// Runs a simulation to its end, and keeps what the report needs.
import random { Rng }
import ./delays { Delays }
import ./events { Event }
import ./log { Position }
import ./sale { Arrival, are_oldest_first, arrive_in_sequence }
import ./share { Share }
import ./simulation { FaultCounts, Setup, Simulation }
import ./sweeper { LogSize, Overdue }
import ./timeline { Cut, Interval, Snapshot, Timeline }

pub data Outcome {
  delays: Delays,
  dividing_cut: Position,  // Orders that began before it were counted as old.
  snapshots: List<Snapshot>,
  cuts: List<Cut>,
  has_reached_max_lag: Bool = false,
  effect_count: Size,
  share: Share,
  fault_counts: FaultCounts,
  log_size: LogSize? = none,  // Only a run with a retention has one.
  overdue: Overdue = Overdue {},
}

// `cut` divides old orders from new ones, even in a run that doesn't split. If it's none, the run's
// own last cut does, or all orders are new. With no interval, the run keeps no timeline, and so no
// list of its cuts.
pub fn simulate_sale(
  arrivals: [Arrival],
  cut: Position?,
  setup: Setup,
  interval: Interval?,
  take rng: Rng,
) -> Outcome {
  proved require arrive_in_sequence(arrivals), are_oldest_first(arrivals)
  claim if interval is none { succeeds and result.snapshots.is_empty() }

  var simulation = Simulation.new(arrivals, setup, rng)
  var effect_times = Map<Event, Duration>()
  var timeline = interval.map(gap => Timeline.new(arrivals, gap))
  loop {
    if edit timeline is some(rows) { rows.observe(simulation.cluster, simulation.now) }
    if simulation.is_over() { break }

    event = simulation.step() else continue
    effect_times[event] = simulation.now
    if edit timeline is some(rows) { rows.note_effect(event) }
  }

  cluster = simulation.cluster
  dividing_cut = cut else cluster.live.backlogs.last()?.cut else 0
  Outcome {
    delays: delays.measure(arrivals, dividing_cut, effect_times),
    dividing_cut,
    snapshots: timeline?.snapshots else [],
    cuts: timeline?.cuts else [],
    has_reached_max_lag: simulation.has_reached_max_lag,
    effect_count: cluster.store.orders.effects.size,
    share: cluster.store.share,
    fault_counts: simulation.fault_counts,
    log_size: simulation.sweeper?.log_size,
    overdue: simulation.sweeper?.overdue else Overdue {},
  }
}
