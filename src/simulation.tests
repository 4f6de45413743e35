import ./audit { check_finished, check_handed_out, check_safety }
import ./observer { plain_held, plain_lag, would_be_read }
import ./outcome { Outcome, simulate_sale }
import ./report
import ./sale { Sale, Span, logged_by }
import ./samples {
  RoughFaults, cuts_on_lag, is_about, no_cuts, one_cut, orders_at_once, random_cuts, tiny_sale,
  usual_faults,
}

// These let other modules' tests see what's private here.

pub fn is_turn_next(simulation: Simulation) -> Bool { simulation.agenda.peek()?.action == :turn }

test "a sale ends with every event applied and the lanes rejoined, through any faults" (
  seed: Int,
  share: SharePercent,
  rough: RoughFaults,
) {
  set_time_limit(120s)
  var rng = random.new(seed)
  arrivals = tiny_sale.arrivals(edit rng)
  setup = one_cut(2s, logged_by(arrivals, 2s), rng.between(1, 4), rough.faults())

  var simulation = Simulation.new(arrivals, Setup { ..setup, share }, rng)
  expect simulation.crash_points.size == rough.crashes
  while not simulation.is_over() {
    if simulation.step() is not none { check_safety(simulation.cluster) }
  }

  check_finished(simulation.cluster)
  expect simulation.cluster.log.size == arrivals.size
  expect simulation.crash_points.is_empty()
}

// Stops at the limit, so that a run that's far too long fails at once.
fn Simulation.is_over_within(edit self, step_limit: Size) -> Bool {
  for _ in 0..step_limit {
    if @is_over() { break }
    @step()
  }

  @is_over()
}

test "an order whose two events are a year apart takes few steps" {
  arrivals = [
    Arrival { at: 0s, event: Event { order: 0, number: 1 } },
    Arrival { at: 8760h, event: Event { order: 0, number: 2 } },
  ]
  var simulation = Simulation.new(arrivals, no_cuts(), random.new(1))
  expect simulation.is_over_within(1000)
}

// A run costs what its messages cost, and waiting for the next event sends none that matter.
test "the steps that a run takes depend on its events, and not on how long the sale lasts" (
  seed: Int,
  rush: Span,
  calm: Span,
  longest_gap: Span,
  split_at: Span,
) {
  set_time_limit(120s)
  var rng = random.new(seed)
  arrivals = Sale { ..tiny_sale, rush, calm, longest_gap }.arrivals(edit rng)
  faults = Faults { ..usual_faults, crashes: 3 }
  setup = one_cut(split_at, logged_by(arrivals, split_at), rng.between(1, 4), faults)

  var simulation = Simulation.new(arrivals, setup, rng)

  // Warming up after a lull takes about 540 steps: 300 ticks, and 120 polls with their answers.
  expect simulation.is_over_within(700 * arrivals.size)
  check_finished(simulation.cluster)
}

// Returns the total delay of 1,000 orders that come a minute apart.
fn total_delay_after_lulls(faults: Faults, may_jump: Bool) -> Duration {
  // The odd 13 ms keep the events out of step with the ticks.
  arrivals = List.filled_by(1000, order => Arrival {
    at: (1m + 13ms) * order,
    event: Event { order, number: 1 },
  })

  var simulation = Simulation.new(arrivals, no_cuts(faults), random.new(1)), total = 0s
  while simulation.cluster.store.orders.effects.size < arrivals.size {
    // The clock can't jump to an event that it hasn't been shown.
    if not may_jump {
      simulation.arrivals = arrivals[..logged_by(arrivals, simulation.now + 1s)]
    }

    if simulation.step() is some(event) { total += simulation.now - arrivals[event.order].at }
  }

  total
}

test "an event after a lull waits as long as it would if the clock hadn't jumped" {
  faults = each(Faults {}, Faults { late_percent: 100 })
  jumping = total_delay_after_lulls(faults, true)
  ticking = total_delay_after_lulls(faults, false)
  expect ticking * 95 <= jumping * 100 <= ticking * 105
}

test "the log holds exactly the entries that are young or still needed, through any faults" (
  seed: Int,
  rough: RoughFaults,
) {
  set_time_limit(120s)
  var rng = random.new(seed)
  arrivals = Sale { ..tiny_sale, calm: each(10s, 3m) }.arrivals(edit rng)
  retention = random_duration(edit rng, 1s, if rng.chance(0.5) { 3s } else { 1m })
  setup = Setup { ..random_cuts(arrivals, rough.faults(), edit rng), retention }

  var simulation = Simulation.new(arrivals, setup, rng), most_held = 0
  while not simulation.is_over() {
    next_at = simulation.agenda.peek()?.at else panic("there's always another tick")
    for at in simulation.cluster.log.size..logged_by(arrivals, next_at) {
      held = plain_held(simulation.cluster, arrivals[..at], retention, arrivals[at].at)
      most_held = max(most_held, held.size + 1)
    }

    simulation.step()
    cluster = simulation.cluster
    held = plain_held(cluster, arrivals[..cluster.log.size], retention, simulation.now)
    expect held.all(position => not cluster.dropped.has(position))
    expect held.size + cluster.dropped.count() == cluster.log.size
  }

  check_finished(simulation.cluster)
  expect simulation.sweeper?.usage.most_held == most_held
  expect simulation.sweeper?.usage.entry_count == arrivals.size
}

// Runs to the end, and returns how old each entry was when its consumer got past it.
fn Simulation.watch_ages(edit self) -> List<Duration> {
  var ages = List<Duration>(), needed = List.filled_by(@arrivals.size, at => Position(at))
  while not @is_over() {
    @step()
    for position in needed {
      if not would_be_read(@cluster, position) { ages.push(@now - @arrivals[position].at) }
    }

    needed.retain(position => would_be_read(@cluster, position))
  }

  ages
}

fn report_lines(outcome: Outcome) -> List<Text> {
  report.render(tiny_sale, :on_lag(1s), outcome, outcome.delays).lines().map(line => "{line}")
}

test "the report warns exactly when an entry was kept past the retention, through any faults" (
  seed: Int,
  rough: RoughFaults,
) {
  set_time_limit(120s)
  var rng = random.new(seed)
  arrivals = Sale { ..tiny_sale, calm: each(10s, 3m) }.arrivals(edit rng)
  setup = random_cuts(arrivals, rough.faults(), edit rng)
  var simulation = Simulation.new(arrivals, setup, rng)
  ages = simulation.watch_ages().sorted()

  // Most of these are exactly some entry's age, or just short of it.
  oldest = ages[ages.size - 1]
  for age in [1s, ages[ages.size / 2], oldest - 1us, oldest] {
    retention = Retention.of(age) else continue
    kept_count = ages.count(other => other > retention)
    outcome = simulate_sale(arrivals, Setup { ..setup, retention }, 1h, rng)
    expect outcome.log_usage?.overdue_count == kept_count
    if kept_count > 0 { expect outcome.log_usage?.greatest_overdue_age == oldest }

    lines = report_lines(outcome)
    expect lines[lines.size - 1].starts_with(
      if kept_count == 0 {
        "The log held at most "
      } else {
        "It kept {kept_count.with_noun("entry", "entries")} past --retention"
      }
    )
  }
}

test "a run goes the same however soon the log drops entries, and it hands out none of those" (
  seed: Int,
  rough: RoughFaults,
) {
  set_time_limit(120s)
  var rng = random.new(seed)
  arrivals = tiny_sale.arrivals(edit rng)
  setup = random_cuts(arrivals, rough.faults(), edit rng)

  var keeping = Simulation.new(arrivals, setup, rng)
  var dropping = Simulation.new(arrivals, Setup { ..setup, retention: 1s }, rng)
  while not keeping.is_over() {
    first_new_id = dropping.cluster.network.sent_count
    expect dropping.step() == keeping.step() and dropping.now == keeping.now
    check_handed_out(dropping.cluster, first_new_id)
  }

  expect dropping.is_over() and dropping.fault_counts == keeping.fault_counts
  expect keeping.cluster.dropped.is_empty()
}

fn with_retention(arrivals: [Arrival], retention: Retention) -> Simulation {
  Simulation.new(arrivals, Setup { ..no_cuts(), retention }, random.new(1))
}

test "an entry that's dropped just as another arrives goes first, even after a lull" {
  retention = each(5s, 8760h)
  (sooner_by, most_held) = each((0s, 1), (1us, 2))
  arrivals = [
    Arrival { at: 13ms, event: Event { order: 0, number: 1 } },
    Arrival { at: 13ms + retention - sooner_by, event: Event { order: 0, number: each(1, 2) } },
  ]
  var simulation = with_retention(arrivals, retention)
  while not simulation.is_over() { simulation.step() }

  expect simulation.sweeper?.usage.most_held == most_held
  expect simulation.sweeper?.usage.entry_count == 2
}

test "the log drops entries while it's down, but not one that it has yet to hand out" {
  arrivals = [
    Arrival { at: 0s, event: Event { order: 0, number: 1 } },
    Arrival { at: 2s, event: Event { order: 1, number: 1 } },
  ]
  var simulation = with_retention(arrivals, 5s)
  while simulation.now < 1s { simulation.step() }

  simulation.down_until[:log] = 30s
  while simulation.cluster.dropped.is_empty() { simulation.step() }
  expect simulation.now == 5s

  while simulation.now < 30s { simulation.step() }
  expect simulation.cluster.dropped.list() == [0]

  while not simulation.is_over() { simulation.step() }
  check_finished(simulation.cluster)
  expect simulation.cluster.dropped.list() == [0, 1]
}

// Runs to the end, and returns the greatest lag at any tenth of a second when it's looked at.
fn Simulation.watch_lag(edit self) -> Duration {
  var greatest = 0s
  while not @is_over() {
    is_tick = @agenda.peek()?.action == :tick
    @step()
    if is_tick {
      greatest = max(greatest, plain_lag(@cluster.live.window, @arrivals, @now))
    }
  }

  greatest
}

// Tries a limit of exactly the greatest lag that the sale has with no cuts, and one just over it.
// Returns whether the first was reached with no cut.
fn check_lag_sentence(arrivals: [Arrival], faults: Faults, rng: Rng) -> Bool {
  var uncut = Simulation.new(arrivals, no_cuts(faults), rng)
  greatest = MaxLag.of(uncut.watch_lag()) else return false

  under = simulate_sale(arrivals, cuts_on_lag(greatest + 1us, 1, faults), 1h, rng)
  expect report_lines(under)[1] == "The live lag never reached --max-lag, so the log wasn't split."

  reached = simulate_sale(arrivals, cuts_on_lag(greatest, 1, faults), 1h, rng)
  opening = if reached.cuts.is_empty() {
    "The live lag reached --max-lag only while the live lane was down, so the log wasn't split."
  } else {
    "The live lane made "
  }

  expect report_lines(reached)[1].starts_with(opening)
  reached.cuts.is_empty()
}

test "the report says that the lag never reached its limit exactly when that's so" (
  seed: Int,
  rough: RoughFaults,
) {
  set_time_limit(120s)
  var rng = random.new(seed)
  arrivals = Sale { ..tiny_sale, calm: each(10s, 10m) }.arrivals(edit rng)
  _ = check_lag_sentence(arrivals, rough.faults(), rng)
}

// Even with these faults, only about one run in 10,000 reaches its limit and makes no cut.
test "the report is right about the lag when late messages find the live lane just back" {
  set_time_limit(120s)
  arrivals = orders_at_once(1)
  faults = Faults { late_percent: 85, repeat_percent: 100, crashes: 1 }
  var uncut_count = 0
  for seed in 0..8000 {
    if check_lag_sentence(arrivals, faults, random.new(seed)) { uncut_count += 1 }
  }

  expect uncut_count > 0
}
