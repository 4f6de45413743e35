// The order store: the one node where events take effect. It applies one event in each turn, and
// its turns are what the lanes compete for.
must only panic explicitly

part waiting

import ./events { Event }
import ./messages { Consumer, Message }
import ./orders { Orders }
import ./share { Share, SharePercent }

data Request { consumer: Consumer, event: Event }

pub type Store {
  pub readonly orders: Orders = Orders.new(),
  pub readonly share: Share,

  // A crash loses the queues.
  live_queue: List<Request> = [],
  catch_up_queue: List<Request> = [],
}
  claim every request in @live_queue { request.consumer is :live }
  claim every request in @catch_up_queue { request.consumer is :worker(_) }

  // A turn is never spent on refusing a request, or on an event that has taken effect.
  claim every request in @live_queue { @orders.status(request.event) is :ready }
  claim every request in @catch_up_queue { @orders.status(request.event) is :ready }

  // Only a turn moves the share's counts, and nothing changes its percentage.
  claim every method except [take_turn] { @share == old @share }
  claim every method { @share.percent == old @share.percent }

pub fn Store.new(percent: SharePercent) -> Store { Store { share: Share.new(percent) } }

// Every event that has taken effect, or is queued to, is one of these.
pub spec fn Store.holds_only(self, events: [Event]) -> Bool {
  (every event in @orders.effects { events.has(event) })
    and (every request in @live_queue { events.has(request.event) })
    and every request in @catch_up_queue { events.has(request.event) }
}

// Every worker that has a request queued is one of the first `count`.
pub spec fn Store.serves_only_workers(self, count: Int) -> Bool {
  every request in @catch_up_queue {
    if request.consumer is :worker(lane) { lane < count }
  }
}

pub fn Store.live_waits(self) -> Bool { not @live_queue.is_empty() }

pub fn Store.catch_up_waits(self) -> Bool { not @catch_up_queue.is_empty() }

// Tells the consumer where the event stands. That only reads, so it takes no turn.
pub fn Store.verdict(self, consumer: Consumer, event: Event) -> Message {
  :verdict(consumer, event, @orders.status(event))
}

// Queues an event that's next in its order. Any other is answered at once.
pub fn Store.submit(edit self, consumer: Consumer, event: Event) -> Message? {
  claim if (old @orders).status(event) is :ready {
    (if consumer is :live { @live_queue } else { @catch_up_queue }).has(Request { consumer, event })
  }

  if @orders.status(event) is not :ready { return @verdict(consumer, event) }

  edit queue = if consumer is :live { @live_queue } else { @catch_up_queue }
  _ = queue.push_unique(Request { consumer, event })
  none
}

// Applies one waiting event, and answers every request for it, starting with the one whose turn it
// was.
pub fn Store.take_turn(edit self) -> List<Message> {
  // A turn that either side wants makes an event take effect.
  claim @orders.effects.size
    == old @orders.effects.size
      + if (old self).live_waits() or (old self).catch_up_waits() { 1 } else { 0 }

  // A turn is used whenever there's work, and every turn that both sides want is counted against
  // the share, for the side that was really served.
  claim result.is_empty() == not ((old self).live_waits() or (old self).catch_up_waits())
  claim @share.contested_turns
    == old @share.contested_turns
      + if (old self).live_waits() and (old self).catch_up_waits() { 1 } else { 0 }
  claim @share.catch_up_turns
    == old @share.catch_up_turns
      + if (old self).live_waits() and result.first() is some(:verdict(:worker(_), _, _)) {
        1
      } else {
        0
      }

  side = @share.pick(@live_waits(), @catch_up_waits()) else return []
  event = if side is :live { @live_queue[0].event } else { @catch_up_queue[0].event }
  @orders.apply(event)

  senders = match side {
    :live => remove_event(edit @live_queue, event) + remove_event(edit @catch_up_queue, event)
    :catch_up => remove_event(edit @catch_up_queue, event) + remove_event(edit @live_queue, event)
  }

  senders.map(consumer => Message.verdict(consumer, event, :done))
}

// Returns who had asked for it.
fn remove_event(edit queue: List<Request>, event: Event) -> List<Consumer> {
  senders = queue.filter(request => request.event == event).map(request => request.consumer)
  queue.retain(request => request.event != event)
  senders
}

// The share is saved with the orders, or frequent crashes could starve catch-up work.
pub fn Store.crash(edit self) {
  claim identical(@orders, old @orders)

  @live_queue.clear()
  @catch_up_queue.clear()
}
