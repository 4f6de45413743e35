test "a repeat and an early event have no effect" {
  first = Event { order: 7, number: 1 }
  second = Event { order: 7, number: 2 }
  var orders = Orders.new()

  orders.apply(second)
  expect orders.status(first) == :ready and orders.status(second) == :early

  for event in [first, first, second, first] { orders.apply(event) }
  expect orders.effects == [first, second]
  expect orders.status(second) == :done
}

type Few = Int where 1 <= it <= 3

test "each order's effects count up from 1, whatever is offered" (offers: List<(Few, Few)>) {
  var orders = Orders.new()
  for (order, number) in offers { orders.apply(Event { order, number }) }

  for order in 1..=3 {
    for at, event in orders.effects.filter(effect => effect.order == order) {
      expect event.number == at + 1
    }
  }
}
