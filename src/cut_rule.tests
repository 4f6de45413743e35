import ./audit { check_finished, check_safety }
import ./observer { plain_lag }
import ./sale { Sale, logged_by }
import ./samples { RoughFaults, cuts_on_lag, one_cut, orders_at_once, tiny_sale, usual_faults }

test "the log is cut on time, or as soon as the live lane is back" {
  (back_at, cut_at) = each((0s, 2s), (20.05s, 20.1s))
  arrivals = orders_at_once(100)
  var simulation = Simulation.new(arrivals, one_cut(2s, 100, 2), random.new(1))
  simulation.down_until[:consumer(:live)] = back_at

  while simulation.cluster.live.backlogs.is_empty() and not simulation.is_over() {
    simulation.step()
  }

  expect simulation.now == cut_at
}

test "the log is cut exactly when the lag is at its limit, and the sale ends, through any faults" (
  seed: Int,
  rough: RoughFaults,
) {
  set_time_limit(120s)
  var rng = random.new(seed)
  arrivals = Sale { ..tiny_sale, calm: each(10s, 10m) }.arrivals(edit rng)
  max_lag = random_duration(edit rng, 1s, 4s)
  setup = cuts_on_lag(max_lag, rng.between(1, 4), rough.faults())

  var simulation = Simulation.new(arrivals, setup, rng)
  while not simulation.is_over() {
    window = simulation.cluster.live.window
    cut_count = simulation.cluster.live.backlogs.size
    back_at = simulation.down_until.get(:consumer(:live)) else 0s
    is_tick = is_tick_next(simulation)
    if simulation.step() is not none { check_safety(simulation.cluster) }

    // The lag is at its worst just before a step.
    now = simulation.now
    lag = plain_lag(window, arrivals, now)
    if back_at + 100ms <= now { expect lag <= max_lag + 100ms }

    new_cuts = simulation.cluster.live.backlogs[cut_count..].map(backlog => backlog.cut)
    is_due = is_tick and lag >= max_lag and back_at <= now
    expect new_cuts == if is_due { List.filled(1, logged_by(arrivals, now)) } else { [] }
  }

  check_finished(simulation.cluster)
}

test "a lag of exactly the limit is cut, or as soon as the live lane is back" {
  (back_at, cut_at) = each((0s, 2s), (20.05s, 20.1s))
  arrivals = orders_at_once(100)
  var simulation = Simulation.new(arrivals, cuts_on_lag(2s, 2), random.new(1))
  simulation.down_until[:consumer(:live)] = back_at

  while simulation.cluster.live.backlogs.is_empty() { simulation.step() }
  expect simulation.now == cut_at
}

test "until its second cut, a run goes as if its first had been planned" (seed: Int) {
  set_time_limit(120s)
  var rng = random.new(seed)
  arrivals = tiny_sale.arrivals(edit rng)
  setup = cuts_on_lag(1s, 2, Faults { ..usual_faults, crashes: 2 })
  var lagging = Simulation.new(arrivals, setup, rng)
  while lagging.cluster.live.backlogs.is_empty() {
    if lagging.is_over() { return }
    lagging.step()
  }

  same_cut = one_cut(lagging.now, logged_by(arrivals, lagging.now), 2, setup.faults)
  var planned = Simulation.new(arrivals, same_cut, rng)
  while planned.cluster.live.backlogs.is_empty() { planned.step() }

  while lagging.cluster.live.backlogs.size == 1 and not lagging.is_over() {
    expect lagging.now == planned.now and lagging.cluster == planned.cluster
    lagging.step()
    planned.step()
  }
}
