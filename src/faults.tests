import ./audit { check_finished }
import ./messages { Message }
import ./samples { is_about, no_cuts, one_cut, orders_at_once, tiny_sale }

test "a node that has crashed does nothing until it's back" {
  arrivals = [Arrival { at: 0s, event: Event { order: 0, number: 1 } }]
  var simulation = Simulation.new(arrivals, no_cuts(), random.new(1))
  simulation.down_until[each(Node.log, Node.store, Node.consumer(:live))] = 20s

  while simulation.step() is none {}
  expect 20s <= simulation.now <= 22s
}

// Each order has one event, and half of them are left to two workers, so every node stays busy.
fn busy_simulation(arrivals: [Arrival], faults: Faults, seed: Int) -> Simulation {
  Simulation.new(arrivals, one_cut(0s, arrivals.size / 2, 2, faults), random.new(seed))
}

fn has_work_in_hand(cluster: Cluster, node: Node) -> Bool {
  match node {
    :log => false
    :store => cluster.store.waits(:live) or cluster.store.waits(:catch_up)
    :consumer(:live) => not cluster.live.window.slots.is_empty()
    :consumer(:worker(lane)) => not cluster.workers[lane].window.slots.is_empty()
  }
}

fn sender(message: Message) -> Node {
  match message {
    :batch(_, _) => :log
    :verdict(_, _, _) => :store
    :fetch(consumer, _) | :apply(consumer, _) => :consumer(consumer)
    :check(_) | :assign(_) | :parked(_, _) | :close(_, _) => :consumer(:live)
    :join(lane) | :report(lane, _) => :consumer(:worker(lane))
  }
}

test "every crash that's counted takes a node down for 1 to 30 seconds, and any node may be hit" {
  arrivals = orders_at_once(100)
  var crashed = Set<Node>(), downtimes = List<Duration>()
  for seed in 0..60 {
    // With one crash in a run, the node has had time to pick up work that it can forget.
    var simulation = busy_simulation(arrivals, Faults { crashes: 1 }, seed)
    while simulation.fault_counts.crashes == 0 {
      expect simulation.down_until.is_empty() and not simulation.is_over()
      simulation.step()
    }

    expect simulation.down_until.size == 1
    for node, back_at in simulation.down_until {
      expect not has_work_in_hand(simulation.cluster, node)
      _ = crashed.add(node)
      downtimes.push(back_at - simulation.now)
    }
  }

  expect crashed
    == Set.of([Node.log, :store, :consumer(:live), :consumer(:worker(0)), :consumer(:worker(1))])
  expect downtimes.all(downtime => 1s <= downtime <= 30s)
  expect downtimes.any(downtime => downtime < 5s) and downtimes.any(downtime => downtime > 25s)
}

test "a node that's down takes nothing in hand and sends nothing" (seed: Int) {
  set_time_limit(120s)
  arrivals = orders_at_once(40)
  var simulation = busy_simulation(arrivals, Faults { crashes: 8 }, seed)
  while not simulation.is_over() {
    down_until = simulation.down_until
    first_new_id = simulation.cluster.network.sent_count
    simulation.step()

    for node, back_at in down_until {
      if simulation.now >= back_at { continue }
      expect not has_work_in_hand(simulation.cluster, node)
      for id in first_new_id..simulation.cluster.network.sent_count {
        expect sender(simulation.cluster.network.in_flight[id]) != node
      }
    }
  }

  counts = simulation.fault_counts
  expect simulation.crash_points.is_empty() and 1 <= counts.crashes <= 8
  expect counts == FaultCounts { crashes: counts.crashes }
}

type ManyCrashes = Int where 0 <= it <= 300

test "the crashes that are counted are the times that a running node went down" (
  seed: Int,
  crashes: ManyCrashes,
) {
  set_time_limit(120s)
  arrivals = orders_at_once(12)
  var simulation = busy_simulation(arrivals, Faults { crashes }, seed), went_down = 0
  while not simulation.is_over() {
    earlier = simulation.down_until
    simulation.step()

    for node, back_at in simulation.down_until {
      was_down = earlier.get(node) is some(until) and simulation.now < until
      if not was_down and simulation.now < back_at { went_down += 1 }
    }

    expect simulation.fault_counts.crashes == went_down
  }
}

test "a crash of a node that's down starts its downtime again, and isn't counted" (seed: Int) {
  arrivals = orders_at_once(2)
  var simulation = busy_simulation(arrivals, Faults {}, seed)
  for node in [Node.log, :store, :consumer(:live)] { simulation.down_until[node] = 1ms }

  simulation.crash_any_node()
  expect simulation.down_until.count((_, back_at) => 1s <= back_at <= 30s) == 1
  expect simulation.fault_counts.crashes == 0
}

test "crashes are spread over the events that take effect" {
  arrivals = orders_at_once(100)
  var simulation = busy_simulation(arrivals, Faults { crashes: 400 }, 1)
  for quarter in 1..=4 {
    while simulation.cluster.store.orders.effects.size < 25 * quarter { simulation.step() }
    tried = 400 - simulation.crash_points.size
    expect (tried - 100 * quarter).abs() <= 30
  }
}

test "when every message is repeated, each is sent exactly twice" {
  var rng = random.new(1)
  arrivals = tiny_sale.arrivals(edit rng)
  var simulation = Simulation.new(arrivals, no_cuts(Faults { repeat_percent: 100 }), rng)
  while not simulation.is_over() { simulation.step() }

  check_finished(simulation.cluster)
  expect simulation.cluster.network.sent_count == 2 * simulation.fault_counts.repeated
}

// Runs to the end, and returns how long each message was to take, or none if it was lost at once.
fn Simulation.watch_messages(edit self) -> List<Duration?> {
  var fates = List<Duration?>()
  while not @is_over() {
    @step()
    for id in fates.size..@cluster.network.sent_count {
      booked = @agenda.unordered().first_where(entry => entry.action == :deliver(id))
      expect @cluster.network.in_flight.has(id) == (booked is not none)
      fates.push(booked.map(entry => entry.at - @now))
    }
  }

  fates
}

test "with no faults, every message is sent once and takes 20 to 80 ms" {
  arrivals = orders_at_once(200)
  var simulation = busy_simulation(arrivals, Faults {}, 1)
  delays = simulation.watch_messages().map(fate => fate else panic("a message was lost"))

  expect simulation.fault_counts == FaultCounts {}
  expect delays.all(delay => 20ms <= delay <= 80ms)
  expect delays.any(delay => delay < 21ms) and delays.any(delay => delay > 79ms)
}

test "messages are lost, repeated and late as often as was asked, and as was counted" {
  arrivals = orders_at_once(1000)
  faults = Faults { loss_percent: 10, repeat_percent: 30, late_percent: 20 }
  var simulation = busy_simulation(arrivals, faults, 1)
  fates = simulation.watch_messages()
  delays = fates.filter_map(fate => fate)
  counts = simulation.fault_counts

  expect counts.lost == fates.size - delays.size and is_about(10, counts.lost, fates.size)
  expect is_about(30, counts.repeated, fates.size - counts.repeated)
  expect is_about(20, counts.late, delays.size)

  // A holdup is from 0 to 10s, so about 3 in 1,000 are too short to be seen.
  seen_late = delays.count(delay => delay > 80ms)
  expect seen_late <= counts.late and 100 * seen_late >= 99 * counts.late
  expect delays.all(delay => delay <= 10.08s) and delays.any(delay => delay > 9.9s)
}
