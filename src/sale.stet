// Makes up a holiday sale: a rush of orders, and then a calmer stretch. Times are counted from the
// start of the sale.
import random { Rng }
import ./events { Event, OrderId }
import ./log { Position }

pub type Span = Duration where 0s <= it <= 8760h, "must be from 0s to 8760h, which is a year"
pub type Percent = Int where 0 <= it <= 100
pub type OrderCount = Int where 0 <= it <= 10_000_000
pub type EventsPerOrder = Int where 1 <= it <= 100

// A run holds all of a sale's events in memory.
pub const max_events = 20_000_000

// How long a shop may take to send an event again.
const longest_resend = 10s

pub data Sale {
  rush: Span,
  rush_orders: OrderCount,
  calm: Span,
  calm_orders: OrderCount,
  events_per_order: EventsPerOrder,
  longest_gap: Span,        // Between an order's events.
  repeat_percent: Percent,  // How many events are logged twice.
}

// Repeats don't count.
pub fn Sale.event_count(self) -> Size { (@rush_orders + @calm_orders) * @events_per_order }

pub data Arrival { at: Duration, event: Event }

spec fn is_predecessor(earlier: Arrival, later: Arrival) -> Bool {
  earlier.event.precedes(later.event) and earlier.at <= later.at
}

// Each event is listed somewhere after its predecessor, and arrives no sooner.
pub spec fn arrive_in_sequence(arrivals: [Arrival]) -> Bool {
  every position, arrival in arrivals {
    arrival.event.number == 1
      or any at, earlier in arrivals { at < position and is_predecessor(earlier, arrival) }
  }
}

// None is before the start of the sale, or before one that's listed earlier.
pub spec fn are_oldest_first(arrivals: [Arrival]) -> Bool {
  every position, arrival in arrivals {
    0s <= arrival.at and every earlier in 0..position { arrivals[earlier].at <= arrival.at }
  }
}

pub fn random_duration(edit rng: Rng, shortest: Span, longest: Span) -> Duration {
  require shortest <= longest
  claim shortest <= result <= longest

  rng.between(shortest.micros(), longest.micros()) * 1us
}

// Returns what the log will hold, and when each event reaches it.
pub fn Sale.arrivals(self, edit rng: Rng) -> List<Arrival> {
  proved require @event_count() <= max_events
  claim arrive_in_sequence(result) and are_oldest_first(result)

  // Each event is logged once or twice, so the limit on events limits the log.
  claim @event_count() <= result.size <= 2 * @event_count()

  var arrivals = List<Arrival>()
  for order in 0..@rush_orders + @calm_orders {
    invariant order * @events_per_order <= arrivals.size <= 2 * order * @events_per_order

    placed_at = if order < @rush_orders {
      random_duration(edit rng, 0s, @rush)
    } else {
      @rush + random_duration(edit rng, 0s, @calm)
    }

    @add_order(edit arrivals, order, placed_at, edit rng)
  }

  // The sort is stable, so an order's events stay in sequence even if their times are equal.
  spec unsorted = arrivals
  arrivals.sort_by_int(arrival => arrival.at.micros())
  proof sorting_keeps_sequence(arrivals, unsorted)
  arrivals
}

spec fn is_sooner(a: Arrival, b: Arrival) -> Bool { a.at.micros() < b.at.micros() }

proof fn sorting_keeps_sequence(sorted: [Arrival], unsorted: [Arrival]) {
  require arrive_in_sequence(unsorted)
  require sorted.sorted((a, b) => is_sooner(a, b)),
    keeps_ties(sorted, unsorted, (a, b) => is_sooner(a, b))
  claim arrive_in_sequence(sorted)
}

fn Sale.add_order(
  self,
  edit arrivals: List<Arrival>,
  order: OrderId,
  placed_at: Duration,
  edit rng: Rng,
) {
  claim if arrive_in_sequence(old arrivals) { arrive_in_sequence(arrivals) }
  claim every arrival in arrivals { (old arrivals).has(arrival) or placed_at <= arrival.at }
  claim @events_per_order <= arrivals.size - (old arrivals).size <= 2 * @events_per_order

  var at = placed_at
  for number in 1..=@events_per_order {
    invariant placed_at <= at
    invariant number == 1 or any earlier in arrivals {
      earlier.event.order == order and earlier.event.number == number - 1 and earlier.at <= at
    }

    event = Event { order, number }
    arrivals.push(Arrival { at, event })
    if rng.below(100) < @repeat_percent {
      arrivals.push(Arrival { at: at + random_duration(edit rng, 0s, longest_resend), event })
    }

    at += random_duration(edit rng, 0s, @longest_gap)
  }
}

// Returns the size of the log at this time.
pub fn logged_by(arrivals: [Arrival], time: Duration) -> Position {
  arrivals.partition_point(arrival => arrival.at <= time)
}
