import ./audit { check_finished, check_safety }
import ./sale { Sale, logged_by }

const tiny_sale = Sale {
  rush: 1s,
  rush_orders: 15,
  calm: 10s,
  calm_orders: 5,
  events_per_order: 3,
  longest_gap: 3s,
  repeat_percent: 10,
}

type Rough = Int where 0 <= it <= 40

test "a sale ends with every event applied and the lanes rejoined, through any faults" (
  seed: Int,
  share: SharePercent,
  loss_percent: Rough,
  repeat_percent: Rough,
  late_percent: Rough,
  crashes: Rough,
) {
  set_time_limit(120s)
  var rng = random.new(seed)
  arrivals = tiny_sale.arrivals(edit rng)
  plan = Plan { at: 2s, cut: logged_by(arrivals, 2s), lane_count: rng.between(1, 4) }
  faults = Faults { loss_percent, repeat_percent, late_percent, crashes }

  var simulation = Simulation.new(arrivals, Setup { capacity: 10, share, faults, plan }, rng)
  while not simulation.is_over() {
    if simulation.step() is not none { check_safety(simulation.cluster) }
  }

  check_finished(simulation.cluster)
  expect simulation.cluster.log.size == arrivals.size
  expect simulation.fault_counts.crashes == crashes
}

// Orders below 1,000 are the backlog. Both sides have far more work than the store can take.
test "in a swamped store, catch-up work gets its share of the effects, and the live lane the rest" {
  share = each(1, 25, 50, 90, 99)
  arrivals = List.filled_by(2000, order => Arrival { at: 0s, event: Event { order, number: 1 } })
  plan = Plan { at: 0s, cut: 1000, lane_count: 2 }
  setup = Setup { capacity: 10, share, faults: Faults {}, plan }

  var simulation = Simulation.new(arrivals, setup, random.new(1))
  while simulation.cluster.store.orders.effects.size < 600 { simulation.step() }

  effects = simulation.cluster.store.orders.effects
  expect effects[100..].count(event => event.order < 1000) == 5 * share
  expect simulation.now >= 59.9s
}

test "a node that has crashed does nothing until it's back" {
  arrivals = [Arrival { at: 0s, event: Event { order: 0, number: 1 } }]
  setup = Setup { capacity: 10, share: 50, faults: Faults {}, plan: none }
  var simulation = Simulation.new(arrivals, setup, random.new(1))
  simulation.down_until[each(Node.log, Node.store, Node.consumer(:live))] = 20s

  while simulation.step() is none {}
  expect 20s <= simulation.now <= 22s
}

test "when every message is repeated, each is sent exactly twice" {
  var rng = random.new(1)
  arrivals = tiny_sale.arrivals(edit rng)
  setup = Setup { capacity: 10, share: 50, faults: Faults { repeat_percent: 100 }, plan: none }
  var simulation = Simulation.new(arrivals, setup, rng)
  while not simulation.is_over() { simulation.step() }

  check_finished(simulation.cluster)
  expect simulation.cluster.network.sent_count == 2 * simulation.fault_counts.repeated
}
