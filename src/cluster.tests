import ./messages { Message }

// Drives a cluster by hand. In each second, every message in flight arrives and the store takes a
// turn.
type Rig { cluster: Cluster, now: Duration = 0s }

fn event(order: Size, number: Int) -> Event { Event { order, number } }

fn rig_with(events: [Event]) -> Rig {
  var cluster = Cluster.new(50)
  for logged in events { cluster.append(logged) }
  Rig { cluster }
}

// Messages that `is_held` chooses stay in flight.
fn Rig.run_for(edit self, seconds: Size, is_held: fn(Message) -> Bool) {
  for _ in 0..seconds {
    @now += 1s
    @cluster.wake(:live, @now)
    for lane in 0..@cluster.workers.size { @cluster.wake(:worker(lane), @now) }
    for id in @cluster.network.in_flight.keys().sorted() {
      if not is_held(@cluster.network.in_flight[id]) { @cluster.deliver(id, @now) }
    }

    @cluster.take_turn()
  }
}

fn Rig.effects(self) -> [Event] { @cluster.store.orders.effects }

test "one consumer applies the log, and skips its repeats" {
  var rig = rig_with([event(0, 1), event(0, 2), event(0, 1), event(1, 1), event(0, 3)])
  rig.run_for(30, _ => false)
  expect rig.effects() == [event(0, 1), event(1, 1), event(0, 2), event(0, 3)]
  expect rig.cluster.live.window.checkpoint() == 5
}

test "a crash between an effect and its answer doesn't repeat the effect" {
  var rig = rig_with([event(0, 1), event(0, 2)])
  rig.run_for(10, message => message is :verdict(_, _, _))
  expect rig.effects() == [event(0, 1)]

  for id in rig.cluster.network.in_flight.keys() { rig.cluster.lose(id) }
  rig.cluster.crash(:consumer(:live))
  rig.run_for(30, _ => false)
  expect rig.effects() == [event(0, 1), event(0, 2)]
}

test "a crash loses what that node had in hand, and nothing else" {
  node = each(Node.log, Node.store, Node.consumer(:live), Node.consumer(:worker(1)))
  var rig = rig_with(List.filled_by(60, order => event(order, 1)))
  rig.cluster.split(40, 2)
  rig.run_for(8, _ => false)
  before = rig.cluster
  expect before.store.waits(:live) and before.store.waits(:catch_up)

  rig.cluster.crash(node)
  after = rig.cluster
  expect after.log == before.log and after.store.orders == before.store.orders
  expect after.store.waits(:live) == (node != :store)
  expect after.store.waits(:catch_up) == (node != :store)
  expect after.live.window.slots.is_empty() == (node == :consumer(:live))
  expect after.live.window.checkpoint() == before.live.window.checkpoint()
  expect after.workers[1].window.slots.is_empty() == (node == :consumer(:worker(1)))
  expect after.workers[1].window.checkpoint() == before.workers[1].window.checkpoint()
  expect after.workers[0] == before.workers[0]
}

test "a new order goes past a stuck worker, and an old order's event waits for it" {
  var rig = rig_with([event(0, 1), event(0, 2), event(1, 1), event(1, 2)])
  rig.cluster.split(1, 1)
  rig.run_for(30, message => message.recipient() == :consumer(:worker(0)))
  expect rig.effects() == [event(1, 1), event(1, 2)]
  expect rig.cluster.live.lanes[0].parked == [event(0, 2)]
  expect not rig.cluster.is_caught_up()

  rig.run_for(100, _ => false)
  expect rig.effects()[2..] == [event(0, 1), event(0, 2)]
  expect rig.cluster.live.lanes[0].is_closed and rig.cluster.is_caught_up()
}

test "after the lanes rejoin, the live lane carries an old order's events itself" {
  var rig = rig_with([event(0, 1), event(1, 1)])
  rig.cluster.split(2, 3)
  rig.run_for(30, _ => false)
  expect rig.cluster.is_caught_up()

  rig.cluster.append(event(0, 2))
  rig.run_for(30, _ => false)
  expect rig.effects().last() == event(0, 2)
  expect rig.cluster.live.lanes.all(lane => lane.is_closed and lane.parked.is_empty())
}

test "a lane does a backlog, what was parked before the next cut, and then the next backlog" {
  var rig = rig_with([event(0, 1), event(0, 2)])
  rig.cluster.split(1, 1)
  rig.run_for(10, message => message.recipient() == :consumer(:worker(0)))

  for logged in [event(1, 1), event(0, 3), event(1, 2)] { rig.cluster.append(logged) }
  rig.cluster.split(4, 1)
  rig.run_for(10, message => message.recipient() == :consumer(:worker(0)))
  expect rig.cluster.live.lanes[0].parked == [event(0, 2), event(1, 2)]

  rig.run_for(200, _ => false)
  expect rig.effects() == rig.cluster.log and rig.cluster.is_caught_up()
}

test "a cut reopens the lanes after they have rejoined" {
  var rig = rig_with([])
  for number in 1..=3 {
    for order in 0..2 { rig.cluster.append(event(order, number)) }
    rig.cluster.split(2 * number, 3)
    expect rig.cluster.live.lanes.count(lane => not lane.is_closed) == 3

    rig.run_for(30, _ => false)
    expect rig.cluster.is_caught_up() and rig.effects().size == 2 * number
  }
}

test "word that a lane closed doesn't retire the worker that a later cut gave it" {
  var rig = rig_with([event(0, 1)])
  rig.cluster.split(1, 1)
  rig.run_for(30, message => message is :close(_, _))
  expect rig.cluster.live.lanes[0].is_closed and rig.cluster.workers[0].stage == :parked

  rig.cluster.append(event(0, 2))
  rig.cluster.split(2, 1)
  rig.run_for(1, message => message is not :close(_, _))
  expect rig.cluster.workers[0].stage == :joining

  rig.run_for(30, _ => false)
  expect rig.effects() == rig.cluster.log and rig.cluster.is_caught_up()
}

// Tries to drop every entry, and returns the positions that the log still holds.
fn Rig.drop_all(edit self) -> List<Position> {
  var held = List<Position>()
  for position in 0..@cluster.log.size {
    if @cluster.drop(position) is :kept_for(_) { held.push(position) }
    expect @cluster.dropped.has(position) != held.has(position)
  }

  held
}

test "the log keeps an entry that's in hand, since a crash would have it read again" {
  var rig = rig_with([event(0, 1), event(1, 1)])
  expect rig.drop_all() == [0, 1] and rig.cluster.drop(0) == :kept_for(:live)

  rig.run_for(10, message => message is :apply(_, _))
  expect rig.cluster.live.window.slots.size == 2 and rig.drop_all() == [0, 1]

  for id in rig.cluster.network.in_flight.keys() { rig.cluster.lose(id) }
  rig.cluster.crash(:consumer(:live))
  rig.run_for(30, _ => false)
  expect rig.effects() == rig.cluster.log and rig.drop_all().is_empty()
}

test "the log keeps a stuck worker's backlog, but not another lane's or what was parked" {
  var rig = rig_with([event(0, 1), event(1, 1), event(2, 1), event(0, 2), event(3, 1)])
  rig.cluster.split(3, 2)
  rig.run_for(30, message => message.recipient() == :consumer(:worker(0)))
  expect rig.cluster.live.lanes[0].parked == [event(0, 2)] and rig.drop_all() == [0, 2]
  expect rig.cluster.drop(2) == :kept_for(:worker(0))

  rig.run_for(100, _ => false)
  expect rig.cluster.is_caught_up() and rig.effects().size == 5 and rig.drop_all().is_empty()
}

test "a late request for a dropped entry is answered without it" {
  var rig = rig_with([event(0, 1)])
  rig.cluster.wake(:live, 0s)
  rig.cluster.repeat(0)
  rig.cluster.deliver(0, 0s)
  rig.run_for(30, message => message is :fetch(_, _))
  expect rig.drop_all().is_empty()

  answer_id = rig.cluster.network.sent_count
  rig.cluster.deliver(1, rig.now)
  expect rig.cluster.network.in_flight[answer_id] is :batch(:live, batch) and batch.entries == []
}
