// The terms that the store's claims use. None of this runs, and none of it may call `side_of`,
// which it checks.
part of store

// Every request in the queue came from this side.
spec fn holds_only_own(queue: RequestQueue, side: Side) -> Bool {
  every _, senders in queue.senders {
    every sender in senders { (sender is :live) == (side is :live) }
  }
}

// A place is kept only for an event that's next in its order, or else has taken effect.
spec fn holds_only_ready(queue: RequestQueue, effects: [Event]) -> Bool {
  (every event, _ in queue.senders {
    is_predecessor_done(effects, event) and not effects.has(event)
  }) and every event in queue.places { queue.senders.has(event) or effects.has(event) }
}

// Each event in the earlier queue has taken effect, or has moved up as far as the queue has shrunk.
spec fn keeps_order(before: RequestQueue, after: RequestQueue, effects: [Event]) -> Bool {
  gone = max(before.places.size - after.places.size, 0)
  every at, event in before.places {
    if at < gone { effects.has(event) } else { after.places.get(at - gone) == event }
  }
}

proof fn effect_keeps_queue_sound(
  before: RequestQueue,
  after: RequestQueue,
  effects: [Event],
  event: Event,
) {
  require holds_only_ready(before, effects), after.is_without(before, event)
  claim holds_only_ready(after, effects + [event])
  claim keeps_order(before, after, effects + [event])
}

// Every event that has taken effect, or is queued to, is one of these.
pub spec fn Store.holds_only(self, events: [Event]) -> Bool {
  (every event in @orders.effects { events.has(event) }) and every side: Side {
    every event, _ in @queues.of(side).senders { events.has(event) }
  }
}

// Every worker that has a request queued is one of the first `count`.
pub spec fn Store.serves_only_workers(self, count: Int) -> Bool {
  every _, senders in @queues.catch_up.senders {
    every sender in senders {
      if sender is :worker(lane) { lane < count }
    }
  }
}

// A turn's first answer goes to the side that it served.
spec fn served_side(answers: [Message]) -> Side? {
  some(:verdict(consumer, _, _)) = answers.first() else return none
  if consumer is :worker(_) { :catch_up } else { :live }
}

// A turn is counted just when both sides wanted it, and for the side that was really served.
spec fn counts_turn(before: Store, share: Share, answers: [Message]) -> Bool {
  is_contested = before.waits(:live) and before.waits(:catch_up)
  is_for_catch_up = before.waits(:live) and served_side(answers) == :catch_up
  share.contested_turns == before.share.contested_turns + Int(is_contested)
    and share.catch_up_turns == before.share.catch_up_turns + Int(is_for_catch_up)
}

// Each request has been answered and has left if its event has taken effect, and otherwise stays.
spec fn is_served(
  before: RequestQueue,
  after: RequestQueue,
  orders: Orders,
  answers: [Message],
) -> Bool {
  every event, senders in before.senders {
    if orders.effects.has(event) {
      not after.senders.has(event)
        and every sender in senders { answers.has(:verdict(sender, event, :done)) }
    } else {
      after.senders.get(event) == senders
    }
  }
}

// The store has no worker's request and no event that it didn't have before.
spec fn makes_nothing_up(before: Store, after: Store) -> Bool {
  (every event, senders in after.queues.catch_up.senders {
    before.queues.catch_up.senders.get(event) == senders
  })
    and every events: List<Event> {
      if before.holds_only(events) { after.holds_only(events) }
    }
}
