// Why an order is never parked unless a cut skipped one of its entries. None of this runs.
//
// The live lane asks about an event only when it has settled every earlier entry of that order. So
// the event's predecessor has taken effect, or was left in a backlog, or was parked itself, which
// leads back to a backlog too. Only an order with a backlog can be told that it's early.
import ./events { Event, OrderId }
import ./log { is_in_sequence }
import ./messages { Message }
import ./orders { is_predecessor_done }
import ./safety { Facts, is_live_sound, is_skipped }
import ./window { Window }

// The live lane skipped one of this order's entries at a cut.
pub spec fn has_backlog(facts: Facts, order: OrderId) -> Bool {
  any position, event in facts.log {
    is_skipped(facts, position, facts.backlogs.size) and event.order == order
  }
}

spec fn is_safe_to_check(facts: Facts, event: Event) -> Bool {
  is_predecessor_done(facts.effects, event) or has_backlog(facts, event.order)
}

// The message can't get a new order parked.
pub spec fn spares_new_orders(message: Message, facts: Facts) -> Bool {
  match message {
    :check(event) => is_safe_to_check(facts, event)
    :verdict(:live, event, :early) => has_backlog(facts, event.order)
    else => true
  }
}

pub spec fn are_parked_orders_old(facts: Facts) -> Bool {
  every lane in facts.lanes {
    every event in lane.parked { has_backlog(facts, event.order) }
  }
}

pub proof fn oldest_is_safe_to_check(window: Window, facts: Facts) {
  require window.quotes(facts.log), is_live_sound(window, facts)
  claim if is_in_sequence(facts.log) and are_parked_orders_old(facts) {
    every event: Event {
      if window.is_working_on(event) { is_safe_to_check(facts, event) }
    }
  }
}
