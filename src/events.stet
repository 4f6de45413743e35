// The events that the log carries.

pub type OrderId = Size

// An order's events are numbered from 1.
pub type EventNumber = Int where it >= 1

pub data Event { order: OrderId, number: EventNumber }

// Where an event stands in its order's sequence.
pub type Status =
  | done   // It has taken effect.
  | ready  // Its predecessor has taken effect, or it has none, so it's next.
  | early  // Its predecessor hasn't taken effect.
