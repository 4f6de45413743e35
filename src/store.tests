fn first_of(order: Size) -> Event { Event { order, number: 1 } }

test "an event takes effect in a turn, and a repeat is answered without one" {
  var store = Store.new(50)
  expect store.submit(:live, first_of(1)) is none
  expect store.submit(:live, first_of(1)) is none
  expect store.orders.effects.is_empty()

  expect store.take_turn() == [Message.verdict(:live, first_of(1), :done)]
  expect store.take_turn().is_empty()
  expect store.submit(:live, first_of(1)) == Message.verdict(:live, first_of(1), :done)
  expect store.orders.effects == [first_of(1)]
}

test "an early event is refused" {
  second = Event { order: 1, number: 2 }
  var store = Store.new(50)
  expect store.submit(:worker(0), second) == Message.verdict(:worker(0), second, :early)
  expect store.take_turn().is_empty()
}

test "an event that two lanes submit at once takes one turn, and both are told that it's done" {
  var store = Store.new(50)
  _ = store.submit(:live, first_of(1))
  _ = store.submit(:worker(0), first_of(1))

  expect store.take_turn()
    == [Message.verdict(:live, first_of(1), :done), :verdict(:worker(0), first_of(1), :done)]
  expect store.orders.effects == [first_of(1)]
}

test "a request whose event has taken effect doesn't make its side want a turn" {
  var store = Store.new(50)
  _ = store.submit(:live, first_of(1))
  _ = store.submit(:worker(0), first_of(1))

  _ = store.take_turn()
  expect not store.waits(:live) and not store.waits(:catch_up)
}

test "catch-up work keeps its share though the store crashes after every turn" {
  var store = Store.new(10)
  for turn in 0..100 {
    _ = store.submit(:live, first_of(turn))
    _ = store.submit(:worker(0), first_of(1000 + turn))
    _ = store.take_turn()
    store.crash()
  }

  expect store.take_turn().is_empty()
  expect store.orders.effects.count(event => event.order >= 1000) == 10
}

test "each side's requests are served oldest first, and asking again keeps a request's place" {
  var store = Store.new(50)
  for order in [0, 1, 2, 0] { _ = store.submit(:worker(order), first_of(order)) }
  for order in [10, 11, 12, 10] { _ = store.submit(:live, first_of(order)) }
  while not store.take_turn().is_empty() {}

  expect store.orders.effects.map(event => event.order) == [10, 0, 11, 1, 12, 2]
}

test "a worker's request gets its turn, though another worker and the live lane flood the store" {
  var store = Store.new(10)
  for order in 0..3 { _ = store.submit(:worker(order), first_of(order)) }

  var flood = List<Step>()
  for turn in 0..30 {
    flood.push(:submit(:live, first_of(100 + turn)))
    flood.push(:submit(:worker(0), first_of(200 + turn)))
    flood.push(:turn)
  }

  serve_request(edit store, :catch_up, 2, flood)
  expect store.orders.effects.last() == first_of(2)
}

// There are few events and workers, so that requests often meet.
type Few = Int where 0 <= it <= 3
type Call = turn | crash | submit(worker: Few?, order: Few, earlier_events: Few)

test "the store does what one plain list of its requests would" (
  percent: SharePercent,
  calls: List<Call>,
) {
  var store = Store.new(percent), share = Share.new(percent)
  var requests = List<(Consumer, Event)>(), effects = List<Event>()
  for call in calls + List.filled(16, Call.turn) {
    oldest_live = requests.find_where(request => request.0 is :live)
    oldest_catch_up = requests.find_where(request => request.0 is not :live)
    expect store.waits(:live) == (oldest_live is not none)
    expect store.waits(:catch_up) == (oldest_catch_up is not none)

    match call {
      :submit(worker, order, earlier_events) => {
        consumer = if worker is some(lane) { Consumer.worker(lane) } else { Consumer.live }
        event = Event { order, number: earlier_events + 1 }
        is_next = effects.count(effect => effect.order == order) == earlier_events
        expect (store.submit(consumer, event) is none) == is_next
        if is_next { _ = requests.push_unique((consumer, event)) }
      }
      :turn => {
        answers = store.take_turn()
        side = share.pick(oldest_live is not none, oldest_catch_up is not none)
        oldest = (if side == :live { oldest_live } else { oldest_catch_up }) else {
          expect answers.is_empty()
          continue
        }

        event = requests[oldest].1
        answered = requests.filter(request => request.1 == event)
        expect answers.size == answered.size
        for (consumer, _) in answered { expect answers.has(:verdict(consumer, event, :done)) }
        requests.retain(request => request.1 != event)
        effects.push(event)
      }
      :crash => {
        store.crash()
        requests.clear()
      }
    }

    expect store.orders.effects == effects and store.share == share
  }
}

test "requests that were answered from the middle of their queue take no turn" {
  var store = Store.new(99)
  for order in 0..5 { _ = store.submit(:live, first_of(order)) }
  for order in [3, 2] { _ = store.submit(:worker(0), first_of(order)) }
  for _ in 0..5 { _ = store.take_turn() }

  expect store.orders.effects.map(event => event.order) == [0, 3, 2, 1, 4]
  expect not store.waits(:live)
}
