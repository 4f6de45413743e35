const small_sale = Sale {
  rush: 1m,
  rush_orders: 30,
  calm: 10m,
  calm_orders: 10,
  events_per_order: 3,
  longest_gap: 5s,
  repeat_percent: 0,
}

test "the rush's orders are placed in the rush, and the rest after it" (seed: Int) {
  var rng = random.new(seed)
  arrivals = small_sale.arrivals(edit rng)
  expect logged_by(arrivals, 11m + 10s) == 120

  in_rush = arrivals[..logged_by(arrivals, 1m)]
  expect in_rush.count(arrival => arrival.event.number == 1) == 30
}

test "each order's events first arrive in sequence, even all at once" (
  seed: Int,
  repeat_percent: Percent,
) {
  var rng = random.new(seed)
  sale = Sale { ..small_sale, longest_gap: each(0s, 5s), repeat_percent }
  arrivals = sale.arrivals(edit rng)
  expect arrivals.map(arrival => arrival.at).is_sorted()

  var highest = List.filled(40, 0)
  for arrival in arrivals {
    edit seen = highest[arrival.event.order]
    expect arrival.event.number <= seen + 1
    seen = max(seen, arrival.event.number)
  }

  expect highest.all(number => number == 3)
}

test "a sale fills the times that it's given, and repeats as many events as it's told to" {
  var rng = random.new(1)
  sale = Sale { ..small_sale, rush_orders: 500, calm_orders: 500, repeat_percent: 20 }
  var first_times = Map<Event, Duration>(), resends = List<Duration>()
  for arrival in sale.arrivals(edit rng) {
    if first_times.get(arrival.event) is some(first_at) {
      resends.push(arrival.at - first_at)
    } else {
      first_times[arrival.event] = arrival.at
    }
  }

  placed = List.filled_by(1000, order => first_times[Event { order, number: 1 }])
  gaps = List.filled_by(1000, order => first_times[Event { order, number: 2 }] - placed[order])
  expect fills(placed[..500], 0s, 1m) and fills(placed[500..], 1m, 11m)
  expect fills(gaps, 0s, 5s) and fills(resends, 0s, 10s)
  expect first_times.size == 3000 and 540 <= resends.size <= 660
}

// All of the times are in the range, and some are near each end of it.
fn fills(times: [Duration], low: Duration, high: Duration) -> Bool {
  margin = (high - low) / 20
  times.all(time => low <= time <= high)
    and times.any(time => time < low + margin)
    and times.any(time => time > high - margin)
}
