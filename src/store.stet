// The order store: the one node where events take effect. It applies one event in each turn, and
// its turns are what the lanes compete for.
must only panic explicitly

part serving, waiting

import ./events { Event }
import ./messages { Consumer, Message }
import ./orders { Orders, is_predecessor_done }
import ./request_queue { RequestQueue }
import ./share { Share, SharePercent, Side }

type Queues { live: RequestQueue = RequestQueue.new(), catch_up: RequestQueue = RequestQueue.new() }

fn Queues.of(self, side: Side) -> edit RequestQueue {
  if side is :live { @live } else { @catch_up }
}

fn side_of(consumer: Consumer) -> Side {
  if consumer is :live { :live } else { :catch_up }
}

pub type Store {
  pub readonly orders: Orders = Orders.new(),
  pub readonly share: Share,
  queues: Queues = Queues {},  // A crash loses these.
}
  claim every side: Side { holds_only_own(@queues.of(side), side) }

  // A turn is never spent on refusing a request, or on an event that has taken effect.
  claim every side: Side { holds_only_ready(@queues.of(side), @orders.effects) }

  // Only a turn moves the share's counts, and nothing changes its percentage.
  claim every method except [take_turn] { @share == old @share }
  claim every method { @share.percent == old @share.percent }

pub fn Store.new(percent: SharePercent) -> Store { Store { share: Share.new(percent) } }

pub fn Store.waits(self, side: Side) -> Bool { not @queues.of(side).is_empty() }

pub fn Store.has_requests(self) -> Bool { @waits(:live) or @waits(:catch_up) }

// Tells the consumer where the event stands. That only reads, so it takes no turn.
pub fn Store.verdict(self, consumer: Consumer, event: Event) -> Message {
  :verdict(consumer, event, @orders.status(event))
}

// Queues an event that's next in its order. Any other is answered at once.
pub fn Store.submit(edit self, consumer: Consumer, event: Event) -> Message? {
  claim if (old @orders).status(event) is :ready {
    @queues.of(side_of(consumer)).has(consumer, event)
  }

  if @orders.status(event) is not :ready { return @verdict(consumer, event) }

  @queues.of(side_of(consumer)).add(consumer, event)
  none
}

// Applies one waiting event, and answers every request for it, starting with the one whose turn it
// was.
pub fn Store.take_turn(edit self) -> List<Message> {
  // What it promises: a turn that's wanted makes an event take effect, and counts against the share
  // if both sides want it. The requests for that event leave with their answers, and no others do.
  claim @orders.effects.size == old @orders.effects.size + Int((old self).has_requests())
  claim result.is_empty() == not (old self).has_requests()
  claim counts_turn(old self, @share, result)
  claim every side: Side {
    is_served((old @queues).of(side), @queues.of(side), @orders, result)
  }

  // What only the proofs of Cluster and of waiting.stet need.
  claim makes_nothing_up(old self, self)
  claim every side: Side {
    keeps_order((old @queues).of(side), @queues.of(side), @orders.effects)
      and @queues.of(side).places.size + Int(served_side(result) == side)
        <= (old @queues).of(side).places.size
  }

  side = @share.pick(@waits(:live), @waits(:catch_up)) else return []
  event = @queues.of(side).places[0]
  @orders.apply(event)
  prove @orders.effects == old @orders.effects + [event]

  senders = @queues.of(side).remove(event) + @queues.of(side.other()).remove(event)
  proof effect_keeps_queue_sound(old @queues.live, @queues.live, old @orders.effects, event)
  proof effect_keeps_queue_sound(old @queues.catch_up, @queues.catch_up, old @orders.effects, event)
  senders.map(consumer => Message.verdict(consumer, event, :done))
}

// The share is saved with the orders, or frequent crashes could starve catch-up work.
pub fn Store.crash(edit self) {
  claim identical(@orders, old @orders)

  @queues = Queues {}
}
