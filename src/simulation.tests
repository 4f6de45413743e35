import ./audit { check_finished, check_handed_out, check_safety }
import ./observer { plain_held, plain_lag, would_be_read }
import ./outcome { Outcome, simulate_sale }
import ./report
import ./sale { Sale, Span, logged_by }
import ./samples {
  RoughFaults, cuts_on_lag, is_about, no_cuts, one_cut, orders_at_once, random_cuts, tiny_sale,
  usual_faults,
}

test "a sale ends with every event applied and the lanes rejoined, through any faults" (
  seed: Int,
  share: SharePercent,
  rough: RoughFaults,
) {
  set_time_limit(120s)
  var rng = random.new(seed)
  arrivals = tiny_sale.arrivals(edit rng)
  setup = one_cut(2s, logged_by(arrivals, 2s), rng.between(1, 4), rough.faults())

  var simulation = Simulation.new(arrivals, Setup { ..setup, share }, rng)
  expect simulation.crash_points.size == rough.crashes
  while not simulation.is_over() {
    if simulation.step() is not none { check_safety(simulation.cluster) }
  }

  check_finished(simulation.cluster)
  expect simulation.cluster.log.size == arrivals.size
  expect simulation.crash_points.is_empty()
}

// Orders below 1,000 are the backlog. Both sides have far more work than the store can take.
test "in a swamped store, catch-up work gets its share of the effects, and the live lane the rest" {
  share = each(1, 25, 50, 90, 99)
  arrivals = orders_at_once(2000)
  setup = Setup { ..one_cut(0s, 1000, 2), share }

  var simulation = Simulation.new(arrivals, setup, random.new(1))
  while simulation.cluster.store.orders.effects.size < 600 { simulation.step() }

  effects = simulation.cluster.store.orders.effects
  expect effects[100..].count(event => event.order < 1000) == 5 * share
  expect simulation.now >= 59.9s
}

// Returns the backlog's events among the first 2,000 effects, while both sides have plenty to do.
fn backlog_effects(
  capacity: Capacity,
  share: SharePercent,
  lane_count: LaneCount,
  faults: Faults,
) -> List<Event> {
  arrivals = orders_at_once(6000)
  setup = Setup { ..one_cut(0s, 3000, lane_count, faults), capacity, share }
  var simulation = Simulation.new(arrivals, setup, random.new(1))
  while simulation.cluster.store.orders.effects.size < 2000 { simulation.step() }

  simulation.cluster.store.orders.effects.filter(event => event.order < 3000)
}

test "on a faulty network, enough workers still turn their share of turns into effects" {
  (capacity, lane_count) = each((10, 3), (50, 8))
  share = each(1, 25, 50, 75, 99)
  count = backlog_effects(capacity, share, lane_count, usual_faults).size

  // They get more when the live lane can't use the rest. It can when that's 5 events a second.
  expect count >= 20 * (share - 1)
  if capacity * (100 - share) <= 500 { expect is_about(share, count, 2000) }
}

test "the share decides nothing when the store has room for all that both sides can send" {
  count = backlog_effects(1000, each(1, 99), 3, Faults {}).size
  expect is_about(75, count, 2000)  // They're three of the four consumers.
}

test "in a swamped store, the workers get equal parts of catch-up work's share" {
  effects = backlog_effects(10, 50, 4, each(Faults {}, usual_faults))
  for lane in 0..4 {
    expect is_about(25, effects.count(event => event.order % 4 == lane), effects.size)
  }
}

test "the log is cut on time, or as soon as the live lane is back" {
  (back_at, cut_at) = each((0s, 2s), (20.05s, 20.1s))
  arrivals = orders_at_once(100)
  var simulation = Simulation.new(arrivals, one_cut(2s, 100, 2), random.new(1))
  simulation.down_until[:consumer(:live)] = back_at

  while simulation.cluster.live.backlogs.is_empty() and not simulation.is_over() {
    simulation.step()
  }

  expect simulation.now == cut_at
}

// Stops at the limit, so that a run that's far too long fails at once.
fn Simulation.is_over_within(edit self, step_limit: Size) -> Bool {
  for _ in 0..step_limit {
    if @is_over() { break }
    @step()
  }

  @is_over()
}

test "an order whose two events are a year apart takes few steps" {
  arrivals = [
    Arrival { at: 0s, event: Event { order: 0, number: 1 } },
    Arrival { at: 8760h, event: Event { order: 0, number: 2 } },
  ]
  var simulation = Simulation.new(arrivals, no_cuts(), random.new(1))
  expect simulation.is_over_within(1000)
}

// A run costs what its messages cost, and waiting for the next event sends none that matter.
test "the steps that a run takes depend on its events, and not on how long the sale lasts" (
  seed: Int,
  rush: Span,
  calm: Span,
  longest_gap: Span,
  split_at: Span,
) {
  set_time_limit(120s)
  var rng = random.new(seed)
  arrivals = Sale { ..tiny_sale, rush, calm, longest_gap }.arrivals(edit rng)
  faults = Faults { ..usual_faults, crashes: 3 }
  setup = one_cut(split_at, logged_by(arrivals, split_at), rng.between(1, 4), faults)

  var simulation = Simulation.new(arrivals, setup, rng)

  // Warming up after a lull takes about 540 steps: 300 ticks, and 120 polls with their answers.
  expect simulation.is_over_within(700 * arrivals.size)
  check_finished(simulation.cluster)
}

// Returns the total delay of 1,000 orders that come a minute apart.
fn total_delay_after_lulls(faults: Faults, may_jump: Bool) -> Duration {
  // The odd 13 ms keep the events out of step with the ticks.
  arrivals = List.filled_by(1000, order => Arrival {
    at: (1m + 13ms) * order,
    event: Event { order, number: 1 },
  })

  var simulation = Simulation.new(arrivals, no_cuts(faults), random.new(1)), total = 0s
  while simulation.cluster.store.orders.effects.size < arrivals.size {
    // The clock can't jump to an event that it hasn't been shown.
    if not may_jump {
      simulation.arrivals = arrivals[..logged_by(arrivals, simulation.now + 1s)]
    }

    if simulation.step() is some(event) { total += simulation.now - arrivals[event.order].at }
  }

  total
}

test "an event after a lull waits as long as it would if the clock hadn't jumped" {
  faults = each(Faults {}, Faults { late_percent: 100 })
  jumping = total_delay_after_lulls(faults, true)
  ticking = total_delay_after_lulls(faults, false)
  expect ticking * 95 <= jumping * 100 <= ticking * 105
}

test "the log is cut exactly when the lag is at its limit, and the sale ends, through any faults" (
  seed: Int,
  rough: RoughFaults,
) {
  set_time_limit(120s)
  var rng = random.new(seed)
  arrivals = Sale { ..tiny_sale, calm: each(10s, 10m) }.arrivals(edit rng)
  max_lag = random_duration(edit rng, 1s, 4s)
  setup = cuts_on_lag(max_lag, rng.between(1, 4), rough.faults())

  var simulation = Simulation.new(arrivals, setup, rng)
  while not simulation.is_over() {
    window = simulation.cluster.live.window
    cut_count = simulation.cluster.live.backlogs.size
    back_at = simulation.down_until.get(:consumer(:live)) else 0s
    is_tick = simulation.agenda.peek()?.action == :tick
    if simulation.step() is not none { check_safety(simulation.cluster) }

    // The lag is at its worst just before a step.
    now = simulation.now
    lag = plain_lag(window, arrivals, now)
    if back_at + 100ms <= now { expect lag <= max_lag + 100ms }

    new_cuts = simulation.cluster.live.backlogs[cut_count..].map(backlog => backlog.cut)
    is_due = is_tick and lag >= max_lag and back_at <= now
    expect new_cuts == if is_due { List.filled(1, logged_by(arrivals, now)) } else { [] }
  }

  check_finished(simulation.cluster)
}

test "every turn makes an event take effect, however often the log is cut, through any faults" (
  seed: Int,
  share: SharePercent,
  rough: RoughFaults,
) {
  set_time_limit(120s)
  var rng = random.new(seed)
  arrivals = tiny_sale.arrivals(edit rng)

  // The store is slow, so requests are still queued when the log is cut.
  setup = Setup { ..cuts_on_lag(1s, rng.between(1, 4), rough.faults()), capacity: 2, share }
  var simulation = Simulation.new(arrivals, setup, rng)
  while not simulation.is_over() {
    is_turn = simulation.agenda.peek()?.action == :turn
    expect (simulation.step() is not none) == is_turn
  }
}

test "a lag of exactly the limit is cut, or as soon as the live lane is back" {
  (back_at, cut_at) = each((0s, 2s), (20.05s, 20.1s))
  arrivals = orders_at_once(100)
  var simulation = Simulation.new(arrivals, cuts_on_lag(2s, 2), random.new(1))
  simulation.down_until[:consumer(:live)] = back_at

  while simulation.cluster.live.backlogs.is_empty() { simulation.step() }
  expect simulation.now == cut_at
}

test "until its second cut, a run goes as if its first had been planned" (seed: Int) {
  set_time_limit(120s)
  var rng = random.new(seed)
  arrivals = tiny_sale.arrivals(edit rng)
  setup = cuts_on_lag(1s, 2, Faults { ..usual_faults, crashes: 2 })
  var lagging = Simulation.new(arrivals, setup, rng)
  while lagging.cluster.live.backlogs.is_empty() {
    if lagging.is_over() { return }
    lagging.step()
  }

  same_cut = one_cut(lagging.now, logged_by(arrivals, lagging.now), 2, setup.faults)
  var planned = Simulation.new(arrivals, same_cut, rng)
  while planned.cluster.live.backlogs.is_empty() { planned.step() }

  while lagging.cluster.live.backlogs.size == 1 and not lagging.is_over() {
    expect lagging.now == planned.now and lagging.cluster == planned.cluster
    lagging.step()
    planned.step()
  }
}

test "the log holds exactly the entries that are young or still needed, through any faults" (
  seed: Int,
  rough: RoughFaults,
) {
  set_time_limit(120s)
  var rng = random.new(seed)
  arrivals = Sale { ..tiny_sale, calm: each(10s, 3m) }.arrivals(edit rng)
  retention = random_duration(edit rng, 1s, if rng.chance(0.5) { 3s } else { 1m })
  setup = Setup { ..random_cuts(arrivals, rough.faults(), edit rng), retention }

  var simulation = Simulation.new(arrivals, setup, rng), most_held = 0
  while not simulation.is_over() {
    next_at = simulation.agenda.peek()?.at else panic("there's always another tick")
    for at in simulation.cluster.log.size..logged_by(arrivals, next_at) {
      held = plain_held(simulation.cluster, arrivals[..at], retention, arrivals[at].at)
      most_held = max(most_held, held.size + 1)
    }

    simulation.step()
    cluster = simulation.cluster
    held = plain_held(cluster, arrivals[..cluster.log.size], retention, simulation.now)
    expect held.all(position => not cluster.dropped.has(position))
    expect held.size + cluster.dropped.count() == cluster.log.size
  }

  check_finished(simulation.cluster)
  expect simulation.sweeper?.usage.most_held == most_held
  expect simulation.sweeper?.usage.entry_count == arrivals.size
}

// Runs to the end, and returns how old each entry was when its consumer got past it.
fn Simulation.watch_ages(edit self) -> List<Duration> {
  var ages = List<Duration>(), needed = List.filled_by(@arrivals.size, at => Position(at))
  while not @is_over() {
    @step()
    for position in needed {
      if not would_be_read(@cluster, position) { ages.push(@now - @arrivals[position].at) }
    }

    needed.retain(position => would_be_read(@cluster, position))
  }

  ages
}

fn report_lines(outcome: Outcome) -> List<Text> {
  report.render(tiny_sale, :on_lag(1s), outcome, outcome.delays).lines().map(line => "{line}")
}

test "the report warns exactly when an entry was kept past the retention, through any faults" (
  seed: Int,
  rough: RoughFaults,
) {
  set_time_limit(120s)
  var rng = random.new(seed)
  arrivals = Sale { ..tiny_sale, calm: each(10s, 3m) }.arrivals(edit rng)
  setup = random_cuts(arrivals, rough.faults(), edit rng)
  var simulation = Simulation.new(arrivals, setup, rng)
  ages = simulation.watch_ages().sorted()

  // Most of these are exactly some entry's age, or just short of it.
  oldest = ages[ages.size - 1]
  for age in [1s, ages[ages.size / 2], oldest - 1us, oldest] {
    retention = Retention.of(age) else continue
    kept_count = ages.count(other => other > retention)
    outcome = simulate_sale(arrivals, Setup { ..setup, retention }, 1h, rng)
    expect outcome.log_usage?.overdue_count == kept_count
    if kept_count > 0 { expect outcome.log_usage?.greatest_overdue_age == oldest }

    lines = report_lines(outcome)
    expect lines[lines.size - 1].starts_with(
      if kept_count == 0 {
        "The log held at most "
      } else {
        "It kept {kept_count.with_noun("entry", "entries")} past --retention"
      }
    )
  }
}

test "a run goes the same however soon the log drops entries, and it hands out none of those" (
  seed: Int,
  rough: RoughFaults,
) {
  set_time_limit(120s)
  var rng = random.new(seed)
  arrivals = tiny_sale.arrivals(edit rng)
  setup = random_cuts(arrivals, rough.faults(), edit rng)

  var keeping = Simulation.new(arrivals, setup, rng)
  var dropping = Simulation.new(arrivals, Setup { ..setup, retention: 1s }, rng)
  while not keeping.is_over() {
    first_new_id = dropping.cluster.network.sent_count
    expect dropping.step() == keeping.step() and dropping.now == keeping.now
    check_handed_out(dropping.cluster, first_new_id)
  }

  expect dropping.is_over() and dropping.fault_counts == keeping.fault_counts
  expect keeping.cluster.dropped.is_empty()
}

fn with_retention(arrivals: [Arrival], retention: Retention) -> Simulation {
  Simulation.new(arrivals, Setup { ..no_cuts(), retention }, random.new(1))
}

test "an entry that's dropped just as another arrives goes first, even after a lull" {
  retention = each(5s, 8760h)
  (sooner_by, most_held) = each((0s, 1), (1us, 2))
  arrivals = [
    Arrival { at: 13ms, event: Event { order: 0, number: 1 } },
    Arrival { at: 13ms + retention - sooner_by, event: Event { order: 0, number: each(1, 2) } },
  ]
  var simulation = with_retention(arrivals, retention)
  while not simulation.is_over() { simulation.step() }

  expect simulation.sweeper?.usage.most_held == most_held
  expect simulation.sweeper?.usage.entry_count == 2
}

test "the log drops entries while it's down, but not one that it has yet to hand out" {
  arrivals = [
    Arrival { at: 0s, event: Event { order: 0, number: 1 } },
    Arrival { at: 2s, event: Event { order: 1, number: 1 } },
  ]
  var simulation = with_retention(arrivals, 5s)
  while simulation.now < 1s { simulation.step() }

  simulation.down_until[:log] = 30s
  while simulation.cluster.dropped.is_empty() { simulation.step() }
  expect simulation.now == 5s

  while simulation.now < 30s { simulation.step() }
  expect simulation.cluster.dropped.list() == [0]

  while not simulation.is_over() { simulation.step() }
  check_finished(simulation.cluster)
  expect simulation.cluster.dropped.list() == [0, 1]
}

// Runs to the end, and returns the greatest lag at any tenth of a second when it's looked at.
fn Simulation.watch_lag(edit self) -> Duration {
  var greatest = 0s
  while not @is_over() {
    is_tick = @agenda.peek()?.action == :tick
    @step()
    if is_tick {
      greatest = max(greatest, plain_lag(@cluster.live.window, @arrivals, @now))
    }
  }

  greatest
}

// Tries a limit of exactly the greatest lag that the sale has with no cuts, and one just over it.
// Returns whether the first was reached with no cut.
fn check_lag_sentence(arrivals: [Arrival], faults: Faults, rng: Rng) -> Bool {
  var uncut = Simulation.new(arrivals, no_cuts(faults), rng)
  greatest = MaxLag.of(uncut.watch_lag()) else return false

  under = simulate_sale(arrivals, cuts_on_lag(greatest + 1us, 1, faults), 1h, rng)
  expect report_lines(under)[1] == "The live lag never reached --max-lag, so the log wasn't split."

  reached = simulate_sale(arrivals, cuts_on_lag(greatest, 1, faults), 1h, rng)
  opening = if reached.cuts.is_empty() {
    "The live lag reached --max-lag only while the live lane was down, so the log wasn't split."
  } else {
    "The live lane made "
  }

  expect report_lines(reached)[1].starts_with(opening)
  reached.cuts.is_empty()
}

test "the report says that the lag never reached its limit exactly when that's so" (
  seed: Int,
  rough: RoughFaults,
) {
  set_time_limit(120s)
  var rng = random.new(seed)
  arrivals = Sale { ..tiny_sale, calm: each(10s, 10m) }.arrivals(edit rng)
  _ = check_lag_sentence(arrivals, rough.faults(), rng)
}

// Even with these faults, only about one run in 10,000 reaches its limit and makes no cut.
test "the report is right about the lag when late messages find the live lane just back" {
  set_time_limit(120s)
  arrivals = orders_at_once(1)
  faults = Faults { late_percent: 85, repeat_percent: 100, crashes: 1 }
  var uncut_count = 0
  for seed in 0..8000 {
    if check_lag_sentence(arrivals, faults, random.new(seed)) { uncut_count += 1 }
  }

  expect uncut_count > 0
}
