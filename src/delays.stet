// How long events waited, from first reaching the log until they took effect.
import bitset { BitSet }
import ./events { Event, OrderId }
import ./log { Position }
import ./sale { Arrival }

pub data Summary { event_count: Size, median: Duration, p99: Duration, worst: Duration }

// An order is old if it was placed before the cut, and then all of its events count as old. A group
// with no orders has no summary.
pub data Delays { old_orders: Summary?, new_orders: Summary?, all_orders: Summary? }

pub fn measure(arrivals: [Arrival], cut: Position, effect_times: Map<Event, Duration>) -> Delays {
  old_orders: Set<OrderId> = Set.of(arrivals[..cut].map(arrival => arrival.event.order))
  var seen = BitSet.new(), old_delays = List<Duration>(), new_delays = List<Duration>()
  for arrival in arrivals {
    effect = effect_times.position(arrival.event) else panic("a run applies every logged event")
    if not seen.add(effect) { continue }
    edit delays = if old_orders.has(arrival.event.order) { old_delays } else { new_delays }
    delays.push(effect_times.value_at(effect) - arrival.at)
  }

  old_delays.sort_by_int(delay => delay.micros())
  new_delays.sort_by_int(delay => delay.micros())
  Delays {
    old_orders: summarize([old_delays[..]]),
    new_orders: summarize([new_delays[..]]),
    all_orders: summarize([old_delays[..], new_delays[..]]),
  }
}

// Each group is sorted. They're summarized as one, without the time or memory to merge them.
fn summarize(groups: [[Duration]]) -> Summary? {
  Summary {
    event_count: groups.sum(group => group.size),
    median: try percentile(groups, 50),
    p99: try percentile(groups, 99),
    worst: try percentile(groups, 100),
  }
}

// Returns the shortest delay that at least this percentage of them are within, if there are any.
fn percentile(groups: [[Duration]], percent: Int) -> Duration? {
  rank = (groups.sum(group => group.size) * percent).ceil_div(100)
  candidates = groups.filter_map(group => {
    group.get(group.partition_point(delay => count_within(groups, delay) < rank))
  })

  candidates.min()
}

fn count_within(groups: [[Duration]], limit: Duration) -> Int {
  groups.sum(group => group.partition_point(delay => delay <= limit))
}
