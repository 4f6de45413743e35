import ./messages { Message }

// Drives a cluster by hand. Each round is a second, in which every message in flight arrives.
type Rig { cluster: Cluster, now: Duration = 0s }

fn event(order: Size, number: Int) -> Event { Event { order, number } }

fn rig_with(events: [Event]) -> Rig {
  var cluster = Cluster.new(50)
  for logged in events { cluster.append(logged) }
  Rig { cluster }
}

// Messages that `is_held` chooses stay in flight.
fn Rig.run(edit self, rounds: Size, is_held: fn(Message) -> Bool) {
  for _ in 0..rounds {
    @now += 1s
    @cluster.wake(:live, @now)
    for id in @cluster.network.in_flight.keys().sorted() {
      if not is_held(@cluster.network.in_flight[id]) { @cluster.deliver(id, @now) }
    }

    @cluster.take_turn()
  }
}

fn Rig.effects(self) -> [Event] { @cluster.store.orders.effects }

test "one consumer applies the log, and skips its repeats" {
  var rig = rig_with([event(0, 1), event(0, 2), event(0, 1), event(1, 1), event(0, 3)])
  rig.run(30, _ => false)
  expect rig.effects() == [event(0, 1), event(1, 1), event(0, 2), event(0, 3)]
  expect rig.cluster.live.window.checkpoint() == 5
}

test "a crash between an effect and its answer doesn't repeat the effect" {
  var rig = rig_with([event(0, 1), event(0, 2)])
  rig.run(10, message => message is :verdict(_, _, _))
  expect rig.effects() == [event(0, 1)]

  for id in rig.cluster.network.in_flight.keys() { rig.cluster.lose(id) }
  rig.cluster.crash(:consumer(:live))
  rig.run(30, _ => false)
  expect rig.effects() == [event(0, 1), event(0, 2)]
}
