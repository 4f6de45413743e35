// The record of what has taken effect. Every lane's work ends here.
must only panic explicitly

import ./events { Event, OrderId, Status }

pub type Orders {
  pub readonly effects: List<Event> = [],  // In the order that they took effect.
  done_counts: Map<OrderId, Size> = Map(),
}
  // An order's first effect is its event 1, its second is its event 2, and so on.
  claim every at, event in @effects { event.number == count_for(@effects[..at], event.order) + 1 }
  claim every event in @effects { @effects.count_of(event) == 1 }

  // The counts are a summary of the effects.
  claim every order: OrderId {
    (@done_counts.get(order) else 0) == count_for(@effects, order)
  }
  claim every event: Event {
    @effects.has(event) == (event.number <= (@done_counts.get(event.order) else 0))
  }

pub spec fn count_for(effects: [Event], order: OrderId) -> Int {
  effects.count(event => event.order == order)
}

pub spec fn is_predecessor_done(effects: [Event], event: Event) -> Bool {
  event.number == 1 or effects.has(Event { order: event.order, number: event.number - 1 })
}

pub fn Orders.new() -> Orders {
  claim result.effects.is_empty()

  Orders {}
}

// Returns how many of the order's events have taken effect.
pub fn Orders.done_count(self, order: OrderId) -> Size {
  claim result == count_for(@effects, order)

  @done_counts.get(order) else 0
}

pub fn Orders.status(self, event: Event) -> Status {
  claim (result is :done) == @effects.has(event)
  claim (result is :ready) == (is_predecessor_done(@effects, event) and not @effects.has(event))

  done_count = @done_count(event.order)
  if event.number <= done_count { return :done }
  if event.number == done_count + 1 { :ready } else { :early }
}

// Makes the event take effect if it's next in its order, and otherwise does nothing.
pub fn Orders.apply(edit self, event: Event) {
  claim @effects
    == if (old self).status(event) is :ready { old @effects + [event] } else { old @effects }

  if @status(event) is not :ready { return }
  @done_counts[event.order] = event.number
  @effects.push(event)
}
