// All of the nodes, and the network between them. Each method is one thing that can happen next,
// and they can be called in any order. Nodes learn about each other only from messages.
import ./events { Event }
import ./live { Live }
import ./log { read_batch }
import ./messages { Consumer, Node }
import ./network { MessageId, Network }
import ./share { SharePercent }
import ./store { Store }

pub type Cluster {
  pub readonly log: List<Event> = [],
  pub readonly store: Store,
  pub readonly live: Live = Live.new(),
  pub readonly network: Network = Network.new(),
}

pub fn Cluster.new(share: SharePercent) -> Cluster { Cluster { store: Store.new(share) } }

pub fn Cluster.append(edit self, event: Event) { @log.push(event) }

// Lets a consumer send whatever is due.
pub fn Cluster.wake(edit self, consumer: Consumer, now: Duration) {
  if consumer is :live { @network.send_all(@live.wake(now)) }
}

pub fn Cluster.take_turn(edit self) {
  if @store.take_turn() is some(verdict) { @network.send(verdict) }
}

pub fn Cluster.deliver(edit self, id: MessageId, now: Duration) {
  message = @network.remove(id)
  match message {
    :fetch(consumer, fetch) => @network.send(:batch(consumer, read_batch(@log, fetch)))
    :batch(_, batch) => @live.on_batch(batch, now)
    :check(event) => @network.send(@store.verdict(:live, event))
    :apply(consumer, event) => {
      if @store.submit(consumer, event) is some(verdict) { @network.send(verdict) }
    }
    :verdict(_, event, status) => @live.on_verdict(event, status)
    :join(lane) => if @live.on_join(lane) is some(answer) { @network.send(answer) }
    :report(lane, report) => @network.send(@live.on_report(lane, report))
    :assign(_) | :parked(_, _) | :close(_) => panic("there are no workers yet")
  }

  if message.recipient() is :consumer(consumer) { @wake(consumer, now) }
}

pub fn Cluster.lose(edit self, id: MessageId) { _ = @network.remove(id) }

// Sends a second copy of a message, with an id of its own.
pub fn Cluster.repeat(edit self, id: MessageId) { @network.send(@network.in_flight[id]) }

// The node forgets all that it hadn't saved.
pub fn Cluster.crash(edit self, node: Node) {
  match node {
    :log => {}
    :store => @store.crash()
    :consumer(_) => @live.crash()
  }
}
