// Checks what the report says of the retention and of the lag against a plain observer of the run.
import random { Rng }
import ./log { Position }
import ./observer { plain_lag, would_be_read }
import ./outcome { Outcome, simulate_sale }
import ./report
import ./sale { Arrival, Sale }
import ./samples { RoughFaults, cuts_on_lag, no_cuts, orders_at_once, random_cuts, tiny_sale }
import ./simulation { Faults, MaxLag, Setup, Simulation, is_tick_next }
import ./sweeper { Retention }

fn report_lines(outcome: Outcome) -> List<Text> {
  report.render(tiny_sale, :on_lag(1s), outcome, outcome.delays).lines().map(line => "{line}")
}

// Runs to the end, and returns how old each entry was when its consumer got past it.
fn watch_ages(edit simulation: Simulation, arrivals: [Arrival]) -> List<Duration> {
  var ages = List<Duration>(), needed = List.filled_by(arrivals.size, at => Position(at))
  while not simulation.is_over() {
    simulation.step()
    for position in needed {
      if not would_be_read(simulation.cluster, position) {
        ages.push(simulation.now - arrivals[position].at)
      }
    }

    needed.retain(position => would_be_read(simulation.cluster, position))
  }

  ages
}

test "the report warns exactly when an entry was kept past the retention, through any faults" (
  seed: Int,
  rough: RoughFaults,
) {
  set_time_limit(120s)
  var rng = random.new(seed)
  arrivals = Sale { ..tiny_sale, calm: each(10s, 3m) }.arrivals(edit rng)
  setup = random_cuts(arrivals, rough.faults(), edit rng)
  var simulation = Simulation.new(arrivals, setup, rng)
  ages = watch_ages(edit simulation, arrivals).sorted()

  // Most of these are exactly some entry's age, or just short of it.
  oldest = ages[ages.size - 1]
  for age in [1s, ages[ages.size / 2], oldest - 1us, oldest] {
    retention = Retention.of(age) else continue
    kept_count = ages.count(other => other > retention)
    outcome = simulate_sale(arrivals, Setup { ..setup, retention }, 1h, rng)
    expect outcome.log_usage?.overdue_count == kept_count
    if kept_count > 0 { expect outcome.log_usage?.greatest_overdue_age == oldest }

    lines = report_lines(outcome)
    expect lines[lines.size - 1].starts_with(
      if kept_count == 0 {
        "The log held at most "
      } else {
        "It kept {kept_count.with_noun("entry", "entries")} past --retention"
      }
    )
  }
}

// Runs to the end, and returns the greatest lag at any tenth of a second when it's looked at.
fn watch_lag(edit simulation: Simulation, arrivals: [Arrival]) -> Duration {
  var greatest = 0s
  while not simulation.is_over() {
    is_tick = is_tick_next(simulation)
    simulation.step()
    if is_tick {
      greatest = max(greatest, plain_lag(simulation.cluster.live.window, arrivals, simulation.now))
    }
  }

  greatest
}

// Tries a limit of exactly the greatest lag that the sale has with no cuts, and one just over it.
// Returns whether the first was reached with no cut.
fn check_lag_sentence(arrivals: [Arrival], faults: Faults, rng: Rng) -> Bool {
  var uncut = Simulation.new(arrivals, no_cuts(faults), rng)
  greatest = MaxLag.of(watch_lag(edit uncut, arrivals)) else return false

  under = simulate_sale(arrivals, cuts_on_lag(greatest + 1us, 1, faults), 1h, rng)
  expect report_lines(under)[1] == "The live lag never reached --max-lag, so the log wasn't split."

  reached = simulate_sale(arrivals, cuts_on_lag(greatest, 1, faults), 1h, rng)
  opening = if reached.cuts.is_empty() {
    "The live lag reached --max-lag only while the live lane was down, so the log wasn't split."
  } else {
    "The live lane made "
  }

  expect report_lines(reached)[1].starts_with(opening)
  reached.cuts.is_empty()
}

test "the report says that the lag never reached its limit exactly when that's so" (
  seed: Int,
  rough: RoughFaults,
) {
  set_time_limit(120s)
  var rng = random.new(seed)
  arrivals = Sale { ..tiny_sale, calm: each(10s, 10m) }.arrivals(edit rng)
  _ = check_lag_sentence(arrivals, rough.faults(), rng)
}

// Even with these faults, only about one run in 10,000 reaches its limit and makes no cut.
test "the report is right about the lag when late messages find the live lane just back" {
  set_time_limit(120s)
  arrivals = orders_at_once(1)
  faults = Faults { late_percent: 85, repeat_percent: 100, crashes: 1 }
  var uncut_count = 0
  for seed in 0..8000 {
    if check_lag_sentence(arrivals, faults, random.new(seed)) { uncut_count += 1 }
  }

  expect uncut_count > 0
}
