// Runs a simulation to its end, and keeps what the report needs.
import random { Rng }
import ./delays { Delays }
import ./events { Event }
import ./log { Backlog, Position }
import ./log_usage { LogUsage }
import ./sale { Arrival, are_oldest_first, arrive_in_sequence }
import ./share { Share }
import ./simulation { CutRule, FaultCounts, Setup, Simulation }
import ./timeline { Cut, Interval, Snapshot, Timeline }

pub data Outcome {
  delays: Delays,
  dividing_cut: Position,  // Orders that began before it were counted as old.
  snapshots: List<Snapshot>,
  cuts: List<Cut>,
  has_reached_max_lag: Bool = false,
  effect_count: Size,
  share: Share,
  fault_counts: FaultCounts,
  log_usage: LogUsage? = none,  // Only a run with a retention has one.
}

pub fn simulate_sale(
  arrivals: [Arrival],
  setup: Setup,
  interval: Interval,
  take rng: Rng,
) -> Outcome {
  proved require arrive_in_sequence(arrivals), are_oldest_first(arrivals)

  var simulation = Simulation.new(arrivals, setup, rng)
  var timeline: Timeline? = Timeline.new(arrivals, interval)
  effect_times = run_to_end(edit simulation, edit timeline)

  cluster = simulation.cluster
  dividing_cut = find_dividing_cut(setup.cut_rule, cluster.live.backlogs)
  Outcome {
    delays: delays.measure(arrivals, dividing_cut, effect_times),
    dividing_cut,
    snapshots: timeline?.snapshots else [],
    cuts: timeline?.cuts else [],
    has_reached_max_lag: simulation.has_reached_max_lag,
    effect_count: cluster.store.orders.effects.size,
    share: cluster.store.share,
    fault_counts: simulation.fault_counts,
    log_usage: simulation.sweeper?.usage,
  }
}

// A planned cut divides old orders from new ones even if it found nothing to skip. Otherwise the
// last cut does, and if there was none, all orders are new.
fn find_dividing_cut(rule: CutRule?, backlogs: [Backlog]) -> Position {
  if rule is some(:planned(plan)) { plan.cut } else { backlogs.last()?.cut else 0 }
}

// Runs the same sale with no cuts, for comparison. Only its delays are reported, so it drops no
// entries and keeps no timeline, which could be refused for its length.
pub fn one_lane_delays(
  arrivals: [Arrival],
  setup: Setup,
  dividing_cut: Position,
  take rng: Rng,
) -> Delays {
  proved require arrive_in_sequence(arrivals), are_oldest_first(arrivals)
  claim succeeds

  var simulation = Simulation.new(arrivals, Setup { ..setup, cut_rule: none, retention: none }, rng)
  var no_timeline: Timeline? = none
  delays.measure(arrivals, dividing_cut, run_to_end(edit simulation, edit no_timeline))
}

// Returns when each event took effect. Both runs share this loop, since a second call of `step`
// would slow them both.
fn run_to_end(edit simulation: Simulation, edit timeline: Timeline?) -> Map<Event, Duration> {
  proved require simulation.will_tick_in_time()
  claim if old timeline is none { succeeds and timeline is none }

  var effect_times = Map<Event, Duration>()
  loop {
    if edit timeline is some(rows) { rows.observe(simulation.cluster, simulation.now) }
    if simulation.is_over() { return effect_times }

    event = simulation.step() else continue
    effect_times[event] = simulation.now
    if edit timeline is some(rows) { rows.note_effect(event) }
  }
}
