import ./cluster { Cluster }
import ./delays { Summary }
import ./live { Live }
import ./observer { plain_lag }
import ./sale { Sale, logged_by }
import ./samples { cuts_on_lag, no_cuts, one_cut }
import ./simulation { Faults, MaxLag }
import ./timeline { TooManyRows }

const swamped = Sale {
  rush: 10s,
  rush_orders: 400,
  calm: 3m,
  calm_orders: 100,
  events_per_order: 4,
  longest_gap: 20s,
  repeat_percent: 5,
}

const mild_faults = Faults { loss_percent: 2, repeat_percent: 5, late_percent: 2, crashes: 2 }

fn swamped_with_cut(cut: Position) -> Setup {
  Setup { ..one_cut(20s, cut, 3, mild_faults), capacity: 30 }
}

// A limit of 1s cuts many times, while lanes are open and after they've closed.
fn swamped_with_max_lag(max_lag: MaxLag) -> Setup {
  Setup { ..cuts_on_lag(max_lag, 3, mild_faults), capacity: 30 }
}

test "the timeline shows the lanes open, shrink and close one by one" {
  var rng = random.new(each(1..=5))
  arrivals = swamped.arrivals(edit rng)
  cut = logged_by(arrivals, 20s)
  snapshots = simulate_sale(arrivals, swamped_with_cut(cut), 5s, rng).snapshots

  var open_lanes = snapshots.map(snapshot => snapshot.open_lanes)
  open_lanes.dedup()
  expect open_lanes == [0, 3, 2, 1, 0]

  while_split = snapshots.filter(snapshot => snapshot.open_lanes > 0)
  expect while_split[0].backlog_count > 0
  expect while_split.map(snapshot => snapshot.backlog_count).reversed().is_sorted()
  expect while_split.any(snapshot => snapshot.parked_count > 0)

  for snapshot in snapshots {
    if snapshot.open_lanes == 0 { expect snapshot.backlog_count + snapshot.parked_count == 0 }
  }
}

test "the parked count falls as workers report, and not only when their lanes close" {
  var rng = random.new(each(1..=5))
  arrivals = swamped.arrivals(edit rng)
  cut = logged_by(arrivals, 20s)

  // A lane drains what's parked for it in a few seconds, so this looks every second.
  snapshots = simulate_sale(arrivals, swamped_with_cut(cut), 1s, rng).snapshots
  stretches = snapshots.chunks_by(snapshot => snapshot.open_lanes)
  expect stretches.any(rows => not rows.map(snapshot => snapshot.parked_count).is_sorted())
}

// What follows works the figures out again from README.md and NOTES.md, slowly, by watching a
// second run with the same seed. It mustn't call timeline.stet or delays.stet, which it checks.

fn plain_snapshot(cluster: Cluster, live: Live, arrivals: [Arrival], now: Duration) -> Snapshot {
  open_lanes = live.lanes.filter(lane => not lane.is_closed)
  skipped = live.backlogs.flat_map(backlog => copy cluster.log[backlog.start..backlog.cut])
  left = Set.of(skipped).difference(Set.of(cluster.store.orders.effects))
  Snapshot {
    at: now,
    live_lag: plain_lag(live.window, arrivals[..cluster.log.size], now),
    backlog_count: left.size,
    parked_count: open_lanes.sum(lane => lane.parked[lane.finished_count..].size),
    open_lanes: open_lanes.size,
  }
}

fn plain_summary(delays: [Duration]) -> Summary? {
  if delays.is_empty() { return none }

  Summary {
    event_count: delays.size,
    median: plain_percentile(delays, 50),
    p99: plain_percentile(delays, 99),
    worst: plain_percentile(delays, 100),
  }
}

fn plain_percentile(delays: [Duration], percent: Int) -> Duration {
  enough =
    delays.filter(limit => 100 * delays.count(delay => delay <= limit) >= percent * delays.size)
  enough.min() else panic("the group has events")
}

fn open_lane_count(cluster: Cluster) -> Size {
  cluster.live.lanes.count(lane => not lane.is_closed)
}

test "the timeline has the rows that a plain observer would take" {
  var rng = random.new(each(1..=3))
  with_lulls = Sale { ..swamped, calm: 30m, calm_orders: 10 }
  arrivals = each(swamped, with_lulls).arrivals(edit rng)
  cut = logged_by(arrivals, each(15s, 20s))
  _ = check_timeline(arrivals, swamped_with_cut(cut), rng)
}

test "with many cuts, the timeline has the rows that a plain observer would take" {
  set_time_limit(120s)
  var rng = random.new(each(1..=3))
  with_lulls = Sale { ..swamped, calm: 30m, calm_orders: 10 }
  arrivals = each(swamped, with_lulls).arrivals(edit rng)
  rows = check_timeline(arrivals, swamped_with_max_lag(1s), rng)

  before_cuts = rows.chunks_by(row => row.at).filter(same => same.size == 2).map(same => same[0])
  expect before_cuts.any(
    row => row.open_lanes == 3 and row.backlog_count > 0 and row.parked_count > 0
  )
  expect before_cuts.count(row => row.open_lanes < 3) > 1
}

// Returns the rows.
fn check_timeline(arrivals: [Arrival], setup: Setup, rng: Rng) -> List<Snapshot> {
  outcome = simulate_sale(arrivals, setup, 3s, rng)
  var simulation = Simulation.new(arrivals, setup, rng)
  var rows = List.filled(1, Snapshot { at: 0s, live_lag: 0s }), cuts = List<Cut>()
  while not simulation.is_over() {
    earlier = simulation.now
    live_before = simulation.cluster.live
    were_open = open_lane_count(simulation.cluster)
    oldest = simulation.cluster.live.window.checkpoint()
    simulation.step()

    // If the clock jumped over a row's time, nothing was waiting then.
    now = simulation.now
    for row in earlier.seconds() / 3 + 1..=now.seconds() / 3 {
      if row * 3s == now { continue }
      expect were_open == 0 and oldest == logged_by(arrivals, now)
      rows.push(Snapshot { at: row * 3s, live_lag: 0s })
    }

    new_backlogs = simulation.cluster.live.backlogs[live_before.backlogs.size..]
    for backlog in new_backlogs {
      cuts.push(Cut { at: now, backlog })
      rows.push(plain_snapshot(simulation.cluster, live_before, arrivals, now))
    }

    if (now > earlier and now == now.round_down(3s))
        or not new_backlogs.is_empty()
        or open_lane_count(simulation.cluster) != were_open {
      rows.push(plain_snapshot(simulation.cluster, simulation.cluster.live, arrivals, now))
    }
  }

  expect outcome.snapshots == rows and outcome.cuts == cuts
  rows
}

test "the delays and counts are those that a plain observer would measure" {
  var rng = random.new(each(1..=2))
  arrivals = swamped.arrivals(edit rng)
  cut = logged_by(arrivals, 15s)
  setup = swamped_with_cut(cut)
  outcome = simulate_sale(arrivals, setup, 1h, rng)

  var simulation = Simulation.new(arrivals, setup, rng)
  expect outcome.delays == watch_delays(edit simulation, arrivals, cut)
  expect outcome.delays.old_orders is not none and outcome.delays.new_orders is not none
  expect outcome.effect_count == 2000
  expect outcome.cuts.map(made => made.backlog) == simulation.cluster.live.backlogs
  expect outcome.share == simulation.cluster.store.share
  expect outcome.fault_counts == simulation.fault_counts

  var uncut = Simulation.new(arrivals, Setup { ..setup, cut_rule: none }, rng)
  expect one_lane_delays(arrivals, setup, cut, rng) == watch_delays(edit uncut, arrivals, cut)
  expect uncut.cluster.store.orders.effects.size == 2000
}

// Runs to the end. The orders that began before `cut` are old.
fn watch_delays(edit simulation: Simulation, arrivals: [Arrival], cut: Position) -> Delays {
  var old_delays = List<Duration>(), new_delays = List<Duration>()
  while not simulation.is_over() {
    simulation.step()
    for event in simulation.cluster.store.orders.effects[old_delays.size + new_delays.size..] {
      first = arrivals.first_where(arrival => arrival.event == event) else panic("it was logged")
      is_old = arrivals[..cut].any(arrival => arrival.event == Event { ..event, number: 1 })
      edit group = if is_old { old_delays } else { new_delays }
      group.push(simulation.now - first.at)
    }
  }

  Delays {
    old_orders: plain_summary(old_delays),
    new_orders: plain_summary(new_delays),
    all_orders: plain_summary(old_delays + new_delays),
  }
}

test "the last cut divides old orders from new, and with no cut all are new" {
  var rng = random.new(1)
  arrivals = swamped.arrivals(edit rng)
  setup = swamped_with_max_lag(5s)
  outcome = simulate_sale(arrivals, setup, 1h, rng)
  expect outcome.cuts.size > 1 and outcome.dividing_cut == outcome.cuts.last()?.backlog.cut

  var simulation = Simulation.new(arrivals, setup, rng)
  expect outcome.delays == watch_delays(edit simulation, arrivals, outcome.dividing_cut)

  uncut = simulate_sale(arrivals, Setup { ..setup, cut_rule: none }, 1h, rng).delays
  expect uncut.old_orders is none and uncut.new_orders == uncut.all_orders
}

// The order's second event takes effect less than a minute after it arrives, and ends the run.
fn order_with_lull(lull: Duration) -> List<Arrival> {
  [
    Arrival { at: 0s, event: Event { order: 0, number: 1 } },
    Arrival { at: lull, event: Event { order: 0, number: 2 } },
  ]
}

test "a lull has a row at each interval, with nothing waiting" {
  outcome = simulate_sale(order_with_lull(10h + 1m), swamped_with_cut(1), 1h, random.new(1))
  expect outcome.snapshots == List.filled_by(11, hour => Snapshot { at: hour * 1h, live_lag: 0s })
}

fn run_with_lull(lull: Duration, interval: Interval) -> Outcome {
  simulate_sale(order_with_lull(lull), no_cuts(), interval, random.new(1))
}

test "a timeline may have 1,000,000 rows and no more, whatever its interval" {
  interval = each(1m, 7h)
  expect run_with_lull(999_999 * interval, interval).snapshots.size == 1_000_000
  expect run_with_lull(1_000_000 * interval, interval) fails TooManyRows {}
}

test "the run with one lane is never refused, however long it lasts" {
  measured = one_lane_delays(order_with_lull(100 * 8760h), no_cuts(), 1, random.new(1))
  expect measured.all_orders?.event_count == 2
}

test "a cut's two rows count toward the limit" {
  // The one event finds every message late, so the log is cut a second after it arrives.
  setup = cuts_on_lag(1s, 1, Faults { late_percent: 100 })

  // That's 999,997 rows at intervals, two at the cut and one when the lane closes.
  fitting = [Arrival { at: 999_996h, event: Event { order: 0, number: 1 } }]
  outcome = simulate_sale(fitting, setup, 1h, random.new(1))
  expect outcome.snapshots.size == 1_000_000 and outcome.cuts.size == 1

  too_long = [Arrival { ..fitting[0], at: 999_997h }]
  expect simulate_sale(too_long, setup, 1h, random.new(1)) fails TooManyRows {}
}
