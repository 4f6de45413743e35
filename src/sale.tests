const small_sale = Sale {
  rush: 1m,
  rush_orders: 30,
  calm: 10m,
  calm_orders: 10,
  events_per_order: 3,
  longest_gap: 5s,
  repeat_percent: 0,
}

test "the rush's orders are placed in the rush, and the rest after it" (seed: Int) {
  var rng = random.new(seed)
  arrivals = small_sale.arrivals(edit rng)
  expect logged_by(arrivals, 11m + 10s) == 120

  in_rush = arrivals[..logged_by(arrivals, 1m)]
  expect in_rush.count(arrival => arrival.event.number == 1) == 30
}

test "each order's events first arrive in sequence, even all at once" (
  seed: Int,
  repeat_percent: Percent,
) {
  var rng = random.new(seed)
  sale = Sale { ..small_sale, longest_gap: each(0s, 5s), repeat_percent }
  arrivals = sale.arrivals(edit rng)
  expect arrivals.map(arrival => arrival.at).is_sorted()

  var highest = List.filled(40, 0)
  for arrival in arrivals {
    edit seen = highest[arrival.event.order]
    expect arrival.event.number <= seen + 1
    seen = max(seen, arrival.event.number)
  }

  expect highest.all(number => number == 3)
}
