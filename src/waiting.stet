// Why no request waits for ever at the store. The share is for catch-up work as a whole, and this
// carries it on to each request. Only proofs and tests call these functions.
part of store

// What may happen at a store that doesn't crash.
pub type Step = turn | submit(Consumer, Event)

// Each event in the earlier queue has taken effect, or has moved up as far as the queue has shrunk.
spec fn keeps_order(before: RequestQueue, after: RequestQueue, effects: [Event]) -> Bool {
  gone = max(before.places.size - after.places.size, 0)
  every at, event in before.places {
    if at < gone { effects.has(event) } else { after.places.get(at - gone) == event }
  }
}

fn take_step(edit store: Store, step: Step) {
  claim keeps_order(old store.live_queue, store.live_queue, store.orders.effects)
  claim keeps_order(old store.catch_up_queue, store.catch_up_queue, store.orders.effects)

  // In a turn, each side that's waiting either moves up or comes nearer to doing so.
  claim store.share.percent == old store.share.percent
  claim if step is not :turn { store.share == old store.share }
  claim if step is :turn and (old store).catch_up_waits() {
    moved = old store.catch_up_queue.places.size - store.catch_up_queue.places.size
    moved >= 0 and moved * 100 + store.share.credit - old store.share.credit >= store.share.percent
  }

  claim if step is :turn and (old store).live_waits() {
    moved = old store.live_queue.places.size - store.live_queue.places.size
    moved >= 0
      and moved * 100 - store.share.credit + old store.share.credit >= 100 - store.share.percent
  }

  match step {
    :turn => _ = store.take_turn()
    :submit(consumer, event) => _ = store.submit(consumer, event)
  }
}

// Cluster's claims use this to say that these steps, and crashes, are all that reach its store.
pub spec fn Store.after(self, step: Step) -> Store {
  var store = self
  take_step(edit store, step)
  store
}

// A worker's request that's nth in the queue takes effect within n * 100 / share turns, whatever
// else is submitted meanwhile.
pub fn serve_catch_up_request(edit store: Store, at: Size, steps: [Step]) {
  require at < store.catch_up_queue.places.size
  claim if steps.count_of(:turn) * store.share.percent >= (at + 1) * 100 {
    store.orders.effects.has((old store.catch_up_queue.places)[at])
  }

  spec event = store.catch_up_queue.places[at]
  spec percent = store.share.percent
  spec var ahead: Int = at
  for taken, step in steps {
    // Each turn either moves the request up or adds to the credit, and so brings it nearer.
    invariant store.share.percent == percent
    invariant store.orders.effects.has(event)
      or (0 <= ahead < store.catch_up_queue.places.size
        and store.catch_up_queue.places[ahead] == event
        and ahead * 100 - store.share.credit <= at * 100 - steps[..taken].count_of(:turn) * percent)

    spec size_before = store.catch_up_queue.places.size
    take_step(edit store, step)
    spec ahead -= max(size_before - store.catch_up_queue.places.size, 0)
  }
}

// The same holds for the live lane, with the rest of the turns.
pub fn serve_live_request(edit store: Store, at: Size, steps: [Step]) {
  require at < store.live_queue.places.size
  claim if steps.count_of(:turn) * (100 - store.share.percent) >= (at + 1) * 100 {
    store.orders.effects.has((old store.live_queue.places)[at])
  }

  spec event = store.live_queue.places[at]
  spec percent = store.share.percent
  spec var ahead: Int = at
  for taken, step in steps {
    invariant store.share.percent == percent
    invariant store.orders.effects.has(event)
      or (0 <= ahead < store.live_queue.places.size
        and store.live_queue.places[ahead] == event
        and ahead * 100 + store.share.credit
          < (at + 1) * 100 - steps[..taken].count_of(:turn) * (100 - percent))

    spec size_before = store.live_queue.places.size
    take_step(edit store, step)
    spec ahead -= max(size_before - store.live_queue.places.size, 0)
  }
}
