// The events that the log carries.

pub type OrderId = Size

// An order's events are numbered from 1.
pub type EventNumber = Int where it >= 1

pub data Event { order: OrderId, number: EventNumber }

// This is the event just before `later` in the same order.
pub spec fn Event.precedes(self, later: Event) -> Bool {
  @order == later.order and @number == later.number - 1
}

// Where an event stands in its order's sequence.
pub type Status =
  | done   // It has taken effect.
  | ready  // Its predecessor has taken effect, or it has none, so it's next.
  | early  // Its predecessor hasn't taken effect.
