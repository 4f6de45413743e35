import random
import ./audit { check_finished, check_handed_out }
import ./events { Event }
import ./observer { plain_held }
import ./sale { Sale, logged_by, random_duration }
import ./samples { RoughFaults, no_cuts, random_cuts, tiny_sale }
import ./simulation { Setup, Simulation, keep_down, next_step_at }

test "the log holds exactly the entries that are young or still needed, through any faults" (
  seed: Int,
  rough: RoughFaults,
) {
  set_time_limit(120s)
  var rng = random.new(seed)
  arrivals = Sale { ..tiny_sale, calm: each(10s, 3m) }.arrivals(edit rng)
  retention = random_duration(edit rng, 1s, if rng.chance(0.5) { 3s } else { 1m })
  setup = Setup { ..random_cuts(arrivals, rough.faults(), edit rng), retention }

  var simulation = Simulation.new(arrivals, setup, rng), most_held = 0
  while not simulation.is_over() {
    next_at = next_step_at(simulation)
    for at in simulation.cluster.log.size..logged_by(arrivals, next_at) {
      held = plain_held(simulation.cluster, arrivals[..at], retention, arrivals[at].at)
      most_held = max(most_held, held.size + 1)
    }

    simulation.step()
    cluster = simulation.cluster
    held = plain_held(cluster, arrivals[..cluster.log.size], retention, simulation.now)
    expect held.all(position => not cluster.dropped.has(position))
    expect held.size + cluster.dropped.count() == cluster.log.size
  }

  check_finished(simulation.cluster)
  expect simulation.sweeper?.usage.most_held == most_held
  expect simulation.sweeper?.usage.entry_count == arrivals.size
}

test "a run goes the same however soon the log drops entries, and it hands out none of those" (
  seed: Int,
  rough: RoughFaults,
) {
  set_time_limit(120s)
  var rng = random.new(seed)
  arrivals = tiny_sale.arrivals(edit rng)
  setup = random_cuts(arrivals, rough.faults(), edit rng)

  var keeping = Simulation.new(arrivals, setup, rng)
  var dropping = Simulation.new(arrivals, Setup { ..setup, retention: 1s }, rng)
  while not keeping.is_over() {
    first_new_id = dropping.cluster.network.sent_count
    expect dropping.step() == keeping.step() and dropping.now == keeping.now
    check_handed_out(dropping.cluster, first_new_id)
  }

  expect dropping.is_over() and dropping.fault_counts == keeping.fault_counts
  expect keeping.cluster.dropped.is_empty()
}

fn with_retention(arrivals: [Arrival], retention: Retention) -> Simulation {
  Simulation.new(arrivals, Setup { ..no_cuts(), retention }, random.new(1))
}

test "an entry that's dropped just as another arrives goes first, even after a lull" {
  retention = each(5s, 8760h)
  (sooner_by, most_held) = each((0s, 1), (1us, 2))
  arrivals = [
    Arrival { at: 13ms, event: Event { order: 0, number: 1 } },
    Arrival { at: 13ms + retention - sooner_by, event: Event { order: 0, number: each(1, 2) } },
  ]
  var simulation = with_retention(arrivals, retention)
  while not simulation.is_over() { simulation.step() }

  expect simulation.sweeper?.usage.most_held == most_held
  expect simulation.sweeper?.usage.entry_count == 2
}

test "the log drops entries while it's down, but not one that it has yet to hand out" {
  arrivals = [
    Arrival { at: 0s, event: Event { order: 0, number: 1 } },
    Arrival { at: 2s, event: Event { order: 1, number: 1 } },
  ]
  var simulation = with_retention(arrivals, 5s)
  while simulation.now < 1s { simulation.step() }

  keep_down(edit simulation, :log, 30s)
  while simulation.cluster.dropped.is_empty() { simulation.step() }
  expect simulation.now == 5s

  while simulation.now < 30s { simulation.step() }
  expect simulation.cluster.dropped.list() == [0]

  while not simulation.is_over() { simulation.step() }
  check_finished(simulation.cluster)
  expect simulation.cluster.dropped.list() == [0, 1]
}
