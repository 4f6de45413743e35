// How long events waited, from first reaching the log until they took effect.
import ./events { Event, OrderId }
import ./log { Position }
import ./sale { Arrival }

pub data Summary { event_count: Size, median: Duration, p99: Duration, worst: Duration }

// An order is old if it was placed before the cut, and then all of its events count as old. A group
// with no orders has no summary.
pub data Delays { old_orders: Summary?, new_orders: Summary? }

pub fn measure(arrivals: [Arrival], cut: Position, effect_times: Map<Event, Duration>) -> Delays {
  old_orders: Set<OrderId> = Set.of(arrivals[..cut].map(arrival => arrival.event.order))
  var seen = Set<Event>(), old_delays = List<Duration>(), new_delays = List<Duration>()
  for arrival in arrivals {
    if not seen.add(arrival.event) { continue }
    effect_time = effect_times.get(arrival.event) else panic("a run applies every logged event")
    edit delays = if old_orders.has(arrival.event.order) { old_delays } else { new_delays }
    delays.push(effect_time - arrival.at)
  }

  Delays { old_orders: summarize(old_delays), new_orders: summarize(new_delays) }
}

fn summarize(take delays: List<Duration>) -> Summary? {
  delays.sort_by_int(delay => delay.micros())
  worst = try delays.last()
  Summary {
    event_count: delays.size,
    median: percentile(delays, 50),
    p99: percentile(delays, 99),
    worst,
  }
}

// Returns the shortest delay that at least this percentage of them are within.
fn percentile(sorted: [Duration], percent: Int) -> Duration {
  sorted[(sorted.size * percent).ceil_div(100) - 1]
}
