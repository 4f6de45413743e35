// Drives a small cluster with no regard for timing: any message in flight may be the next to
// arrive, however old it is, and any node may crash between any two steps.
import random { Rng }
import ./audit { check_finished, check_handed_out, check_safety }
import ./cluster { Cluster }
import ./events { Event }
import ./messages { Consumer, Node }

const order_count = 6
const events_per_order = 4

type Adversary {
  rng: Rng,
  cluster: Cluster,
  now: Duration = 0s,
  held: Set<Size> = Set(),  // Messages that it saves up, to deliver when they're out of date.
}

fn Adversary.consumers(self) -> List<Consumer> {
  List.filled(1, Consumer.live) + List.filled_by(@cluster.workers.size, n => Consumer.worker(n))
}

// Logs an order's next event, or repeats one of its earlier ones.
fn Adversary.append(edit self) {
  order = @rng.below(order_count)
  logged = Set.of(@cluster.log.filter(event => event.order == order)).size
  is_repeat = logged == events_per_order or (logged > 0 and @rng.chance(0.2))
  number = if is_repeat { @rng.between(1, logged) } else { logged + 1 }
  @cluster.append(Event { order, number })
}

fn Adversary.move_message(edit self) {
  id = @rng.choice(@cluster.network.in_flight.keys()) else return
  if @held.has(id) and @rng.chance(0.95) { return }
  match @rng.below(10) {
    0 => @cluster.lose(id)
    1 => @cluster.repeat(id)
    2 => _ = @held.add(id)
    else => {
      first_new_id = @cluster.network.sent_count
      @cluster.deliver(id, @now)
      check_handed_out(@cluster, first_new_id)
    }
  }
}

fn Adversary.step(edit self) {
  consumer = @rng.choice(@consumers()) else panic("there's always a live lane")
  match @rng.below(100) {
    0..=1 => @append()
    2 => @cluster.crash(if @rng.chance(0.3) { Node.store } else { Node.consumer(consumer) })
    3..=10 => {
      @now += 300ms
      @cluster.wake(consumer, @now)
    }
    11..=20 => @cluster.take_turn()
    else => @move_message()
  }
}

// Cuts at the end of the log, or just short of it.
fn Adversary.cut_again(edit self) {
  size = @cluster.log.size
  @cluster.split(@rng.between(max(size - 2, 0), size), @cluster.workers.size)
}

// With no more faults, the cluster has to finish.
fn Adversary.relent(edit self) {
  for _ in 0..300 {
    if @cluster.is_caught_up() { break }
    @now += 1s
    for consumer in @consumers() { @cluster.wake(consumer, @now) }
    for id in @cluster.network.in_flight.keys().sorted() { @cluster.deliver(id, @now) }
    @cluster.take_turn()
    check_safety(@cluster)
  }

  expect @cluster.is_caught_up()
}

// After the first cut, each step has this chance of another. If it drops entries, it tries them all
// after every step.
fn play(seed: Int, cut_chance: F64, drops_entries: Bool = false) -> Cluster {
  var rng = random.new(seed)
  cluster = Cluster.new(rng.between(1, 99))
  split_step = rng.below(200)
  var adversary = Adversary { rng, cluster }
  for _ in 0..adversary.rng.below(16) { adversary.append() }

  for step in 0..1500 {
    if step == split_step {
      cut = adversary.rng.between(0, adversary.cluster.log.size)
      adversary.cluster.split(cut, adversary.rng.between(1, 3))
    }

    if cut_chance > 0.0
        and not adversary.cluster.workers.is_empty()
        and adversary.rng.chance(cut_chance) {
      adversary.cut_again()
    }

    adversary.step()
    if drops_entries {
      for position in 0..adversary.cluster.log.size { _ = adversary.cluster.drop(position) }
    }

    check_safety(adversary.cluster)
  }

  adversary.relent()
  check_finished(adversary.cluster)
  adversary.cluster
}

test "the rules hold whatever the network does and whoever crashes" (seed: Int) {
  set_time_limit(120s)
  _ = play(seed, 0.0)
}

test "the adversary often gets as far as parking" {
  set_time_limit(120s)
  runs = List.filled_by(200, seed => play(seed, 0.0))
  expect runs.count(cluster => cluster.live.lanes.any(lane => not lane.parked.is_empty())) >= 50
}

test "the rules hold through any number of cuts" (seed: Int) {
  set_time_limit(120s)
  _ = play(seed, each(0.005, 0.05))
}

test "the adversary often reopens a lane, and often parks in more than one round" {
  set_time_limit(120s)
  runs = List.filled_by(200, seed => play(seed, 0.005).live.lanes)
  expect runs.count(lanes => lanes.any(lane => lane.opened_in > 0)) >= 50
  expect runs.count(
    lanes => lanes.any(lane => lane.parked_ends.any(end => 0 < end < lane.parked.size))
  ) >= 50
}

test "dropping every entry as soon as the log will changes nothing for any other node" (seed: Int) {
  set_time_limit(120s)
  cut_chance = each(0.0, 0.02)
  dropping = play(seed, cut_chance, drops_entries: true)
  keeping = play(seed, cut_chance)
  expect dropping.store == keeping.store and dropping.live == keeping.live
  expect dropping.workers == keeping.workers
  expect dropping.network.sent_count == keeping.network.sent_count
}
