// How the store's turns come out in whole runs. share.tests and store.tests try them one at a time.
import random
import ./events { Event }
import ./log { LaneCount }
import ./samples {
  RoughFaults, cuts_on_lag, is_about, one_cut, orders_at_once, tiny_sale, usual_faults,
}
import ./share { SharePercent }
import ./simulation { Capacity, Faults, Setup, Simulation, is_turn_next }

// Orders below 1,000 are the backlog. Both sides have far more work than the store can take.
test "in a swamped store, catch-up work gets its share of the effects, and the live lane the rest" {
  share = each(1, 25, 50, 90, 99)
  arrivals = orders_at_once(2000)
  setup = Setup { ..one_cut(0s, 1000, 2), share }

  var simulation = Simulation.new(arrivals, setup, random.new(1))
  while simulation.cluster.store.orders.effects.size < 600 { simulation.step() }

  effects = simulation.cluster.store.orders.effects
  expect effects[100..].count(event => event.order < 1000) == 5 * share
  expect simulation.now >= 59.9s
}

// Returns the backlog's events among the first 2,000 effects, while both sides have plenty to do.
fn backlog_effects(
  capacity: Capacity,
  share: SharePercent,
  lane_count: LaneCount,
  faults: Faults,
) -> List<Event> {
  arrivals = orders_at_once(6000)
  setup = Setup { ..one_cut(0s, 3000, lane_count, faults), capacity, share }
  var simulation = Simulation.new(arrivals, setup, random.new(1))
  while simulation.cluster.store.orders.effects.size < 2000 { simulation.step() }

  simulation.cluster.store.orders.effects.filter(event => event.order < 3000)
}

test "on a faulty network, enough workers still turn their share of turns into effects" {
  (capacity, lane_count) = each((10, 3), (50, 8))
  share = each(1, 25, 50, 75, 99)
  count = backlog_effects(capacity, share, lane_count, usual_faults).size

  // They get more when the live lane can't use the rest. It can when that's 5 events a second.
  expect count >= 20 * (share - 1)
  if capacity * (100 - share) <= 500 { expect is_about(share, count, 2000) }
}

test "the share decides nothing when the store has room for all that both sides can send" {
  count = backlog_effects(1000, each(1, 99), 3, Faults {}).size
  expect is_about(75, count, 2000)  // They're three of the four consumers.
}

test "in a swamped store, the workers get equal parts of catch-up work's share" {
  effects = backlog_effects(10, 50, 4, each(Faults {}, usual_faults))
  for lane in 0..4 {
    expect is_about(25, effects.count(event => event.order % 4 == lane), effects.size)
  }
}

test "every turn makes an event take effect, however often the log is cut, through any faults" (
  seed: Int,
  share: SharePercent,
  rough: RoughFaults,
) {
  set_time_limit(120s)
  var rng = random.new(seed)
  arrivals = tiny_sale.arrivals(edit rng)

  // The store is slow, so requests are still queued when the log is cut.
  setup = Setup { ..cuts_on_lag(1s, rng.between(1, 4), rough.faults()), capacity: 2, share }
  var simulation = Simulation.new(arrivals, setup, rng)
  while not simulation.is_over() {
    is_turn = is_turn_next(simulation)
    expect (simulation.step() is not none) == is_turn
  }
}
