// The order store: the one node where events take effect. It applies one event in each turn, and
// its turns are what the lanes compete for.
must only panic explicitly

part waiting

import ./events { Event }
import ./messages { Consumer, Message }
import ./orders { Orders, is_predecessor_done }
import ./request_queue { RequestQueue }
import ./share { Share, SharePercent }

pub type Store {
  pub readonly orders: Orders = Orders.new(),
  pub readonly share: Share,

  // A crash loses the queues.
  live_queue: RequestQueue = RequestQueue.new(),
  catch_up_queue: RequestQueue = RequestQueue.new(),
}
  claim every _, senders in @live_queue.senders {
    every sender in senders { sender is :live }
  }
  claim every _, senders in @catch_up_queue.senders {
    every sender in senders { sender is :worker(_) }
  }

  // A turn is never spent on refusing a request, or on an event that has taken effect.
  claim holds_only_ready(@live_queue, @orders.effects)
  claim holds_only_ready(@catch_up_queue, @orders.effects)

  // Only a turn moves the share's counts, and nothing changes its percentage.
  claim every method except [take_turn] { @share == old @share }
  claim every method { @share.percent == old @share.percent }

// A place is kept only for an event that's next in its order, or else has taken effect.
spec fn holds_only_ready(queue: RequestQueue, effects: [Event]) -> Bool {
  (every event, _ in queue.senders {
    is_predecessor_done(effects, event) and not effects.has(event)
  }) and every event in queue.places { queue.senders.has(event) or effects.has(event) }
}

proof fn effect_keeps_ready(
  before: RequestQueue,
  after: RequestQueue,
  effects: [Event],
  event: Event,
) {
  require holds_only_ready(before, effects), after.is_without(before, event)
  claim holds_only_ready(after, effects + [event])
}

pub fn Store.new(percent: SharePercent) -> Store { Store { share: Share.new(percent) } }

// Every event that has taken effect, or is queued to, is one of these.
pub spec fn Store.holds_only(self, events: [Event]) -> Bool {
  (every event in @orders.effects { events.has(event) })
    and (every event, _ in @live_queue.senders { events.has(event) })
    and every event, _ in @catch_up_queue.senders { events.has(event) }
}

// Every worker that has a request queued is one of the first `count`.
pub spec fn Store.serves_only_workers(self, count: Int) -> Bool {
  every _, senders in @catch_up_queue.senders {
    every sender in senders {
      if sender is :worker(lane) { lane < count }
    }
  }
}

pub fn Store.live_waits(self) -> Bool { not @live_queue.is_empty() }

pub fn Store.catch_up_waits(self) -> Bool { not @catch_up_queue.is_empty() }

// Tells the consumer where the event stands. That only reads, so it takes no turn.
pub fn Store.verdict(self, consumer: Consumer, event: Event) -> Message {
  :verdict(consumer, event, @orders.status(event))
}

// Queues an event that's next in its order. Any other is answered at once.
pub fn Store.submit(edit self, consumer: Consumer, event: Event) -> Message? {
  claim if (old @orders).status(event) is :ready {
    (if consumer is :live { @live_queue } else { @catch_up_queue }).has(consumer, event)
  }

  if @orders.status(event) is not :ready { return @verdict(consumer, event) }

  edit queue = if consumer is :live { @live_queue } else { @catch_up_queue }
  queue.add(consumer, event)
  none
}

// Each request has been answered and has left if its event has taken effect, and otherwise stays.
spec fn is_served(
  before: RequestQueue,
  after: RequestQueue,
  orders: Orders,
  answers: [Message],
) -> Bool {
  every event, senders in before.senders {
    if orders.effects.has(event) {
      not after.senders.has(event)
        and every sender in senders { answers.has(:verdict(sender, event, :done)) }
    } else {
      after.senders.get(event) == senders
    }
  }
}

// Applies one waiting event, and answers every request for it, starting with the one whose turn it
// was.
pub fn Store.take_turn(edit self) -> List<Message> {
  // A turn that either side wants makes an event take effect.
  claim @orders.effects.size
    == old @orders.effects.size
      + if (old self).live_waits() or (old self).catch_up_waits() { 1 } else { 0 }

  // A turn is used whenever there's work, and every turn that both sides want is counted against
  // the share, for the side that was really served.
  claim result.is_empty() == not ((old self).live_waits() or (old self).catch_up_waits())
  claim @share.contested_turns
    == old @share.contested_turns
      + if (old self).live_waits() and (old self).catch_up_waits() { 1 } else { 0 }
  claim @share.catch_up_turns
    == old @share.catch_up_turns
      + if (old self).live_waits() and result.first() is some(:verdict(:worker(_), _, _)) {
        1
      } else {
        0
      }

  // A request leaves its queue just when its event takes effect, and then its sender is told.
  claim is_served(old @live_queue, @live_queue, @orders, result)
  claim is_served(old @catch_up_queue, @catch_up_queue, @orders, result)

  // It makes up no event and no request.
  claim every event, senders in @catch_up_queue.senders {
    (old @catch_up_queue).senders.get(event) == senders
  }

  claim every events: List<Event> {
    if (old self).holds_only(events) { @holds_only(events) }
  }

  // The queue whose turn it was moves up.
  claim if result.first() is some(:verdict(consumer, _, _)) {
    if consumer is :live {
      @live_queue.places.size < old @live_queue.places.size
    } else {
      @catch_up_queue.places.size < old @catch_up_queue.places.size
    }
  }

  side = @share.pick(@live_waits(), @catch_up_waits()) else return []
  event = if side is :live { @live_queue.places[0] } else { @catch_up_queue.places[0] }
  @orders.apply(event)
  prove @orders.effects == old @orders.effects + [event]

  live_senders = @live_queue.remove(event)
  workers = @catch_up_queue.remove(event)
  proof effect_keeps_ready(old @live_queue, @live_queue, old @orders.effects, event)
  proof effect_keeps_ready(old @catch_up_queue, @catch_up_queue, old @orders.effects, event)

  senders = if side is :live { live_senders + workers } else { workers + live_senders }
  senders.map(consumer => Message.verdict(consumer, event, :done))
}

// The share is saved with the orders, or frequent crashes could starve catch-up work.
pub fn Store.crash(edit self) {
  claim identical(@orders, old @orders)

  @live_queue = RequestQueue.new()
  @catch_up_queue = RequestQueue.new()
}
