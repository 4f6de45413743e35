test "percentiles are by nearest rank" {
  expect summarize([[]]) is none
  expect summarize([[3s]]) == Summary { event_count: 1, median: 3s, p99: 3s, worst: 3s }
  expect summarize([List.filled_by(200, n => (n + 1) * 1s)[..]])
    == Summary { event_count: 200, median: 100s, p99: 198s, worst: 200s }
}

test "an old order's later events are old too, and a repeat isn't counted" {
  placed = Event { order: 0, number: 1 }
  paid = Event { order: 0, number: 2 }
  fresh = Event { order: 1, number: 1 }
  arrivals = [
    Arrival { at: 0s, event: placed },
    Arrival { at: 10s, event: fresh },
    Arrival { at: 20s, event: paid },
    Arrival { at: 30s, event: placed },
  ]
  effect_times = Map.of_pairs([(fresh, 11s), (placed, 60s), (paid, 61s)])

  expect measure(arrivals, 1, effect_times) == Delays {
    old_orders: Summary { event_count: 2, median: 41s, p99: 60s, worst: 60s },
    new_orders: Summary { event_count: 1, median: 1s, p99: 1s, worst: 1s },
    all_orders: Summary { event_count: 3, median: 41s, p99: 60s, worst: 60s },
  }
}

test "two groups are summarized as if they were merged" (first: List<u8>, second: List<u8>) {
  a = first.sorted().map(n => Int(n) * 1s)
  b = second.sorted().map(n => Int(n) * 1s)
  merged = (a + b).sorted()
  expect summarize([a[..], b[..]]) == merged.last().map(worst => Summary {
    event_count: merged.size,
    median: merged[(merged.size - 1) / 2],
    p99: merged[merged.size - merged.size / 100 - 1],
    worst,
  })
}
