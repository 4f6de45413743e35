// Why no request waits for ever at the store. The share is for each side as a whole, and this
// carries it on to each request. Only proofs and tests call these functions.
part of store

// What may happen at a store that doesn't crash.
pub type Step = turn | submit(Consumer, Event)

fn take_step(edit store: Store, step: Step) {
  claim every side: Side {
    keeps_order((old store).queues.of(side), store.queues.of(side), store.orders.effects)
  }

  // In a turn, each side that's waiting either moves up or comes nearer to doing so.
  claim store.share.percent == old store.share.percent
  claim if step is not :turn { store.share == old store.share }
  claim every side: Side {
    if step is :turn and (old store).waits(side) {
      moved = (old store).queues.of(side).places.size - store.queues.of(side).places.size
      gained = store.share.credit_for(side) - (old store.share).credit_for(side)
      moved >= 0 and moved * 100 + gained >= store.share.percent_for(side)
    }
  }

  match step {
    :turn => _ = store.take_turn()
    :submit(consumer, event) => _ = store.submit(consumer, event)
  }
}

// Cluster's claims use this to say that these steps, and crashes, are all that reach its store.
pub spec fn Store.after(self, step: Step) -> Store {
  var store = self
  take_step(edit store, step)
  store
}

// A request that's nth in its side's queue takes effect within n * 100 / p turns, where p is that
// side's percentage, whatever else is submitted meanwhile.
pub fn serve_request(edit store: Store, side: Side, at: Size, steps: [Step]) {
  require at < store.queues.of(side).places.size
  claim if steps.count_of(:turn) * store.share.percent_for(side) >= (at + 1) * 100 {
    store.orders.effects.has((old store).queues.of(side).places[at])
  }

  spec event = store.queues.of(side).places[at]
  spec percent = store.share.percent_for(side)
  spec var ahead: Int = at
  for taken, step in steps {
    // Each turn either moves the request up or adds to the credit, and so brings it nearer.
    invariant store.share.percent_for(side) == percent
    invariant store.orders.effects.has(event)
      or (0 <= ahead < store.queues.of(side).places.size
        and store.queues.of(side).places[ahead] == event
        and ahead * 100 - store.share.credit_for(side)
          <= at * 100 - steps[..taken].count_of(:turn) * percent)

    spec size_before = store.queues.of(side).places.size
    take_step(edit store, step)
    spec ahead -= max(size_before - store.queues.of(side).places.size, 0)
  }
}
