// How the simulator crashes nodes, and delays, loses and repeats messages.
part of simulation

const shortest_delay = 20ms
const longest_delay = 80ms
const longest_holdup = 10s
const shortest_downtime = 1s
const longest_downtime = 30s

// At 100%, nothing would ever get through.
pub type LossPercent = Int where 0 <= it <= 99

pub type CrashCount = Int where 0 <= it <= 1_000_000

pub data Faults {
  loss_percent: LossPercent = 0,
  repeat_percent: Percent = 0,
  late_percent: Percent = 0,
  crashes: CrashCount = 0,
}

pub data FaultCounts { lost: Size = 0, repeated: Size = 0, late: Size = 0, crashes: Size = 0 }

// How many nodes are down at this time.
spec fn down_count(down_until: Map<Node, Duration>, time: Duration) -> Int {
  down_until.values().count(back_at => time < back_at)
}

fn Simulation.is_up(self, node: Node) -> Bool {
  back_at = @down_until.get(node) else return true
  @now >= back_at
}

// Hitting a node that's already down only starts its downtime again.
fn Simulation.crash_any_node(edit self) {
  var nodes: List<Node> = [:log, :store]
  for consumer in @running_consumers() { nodes.push(:consumer(consumer)) }

  node = nodes[@rng.below(nodes.size)]
  if @is_up(node) { @fault_counts.crashes += 1 }
  @cluster.crash(node)
  @down_until[node] = @now + random_duration(edit @rng, shortest_downtime, longest_downtime)
}

fn Simulation.happens(edit self, percent: Percent) -> Bool { @rng.below(100) < percent }

// Decides the fate of each message that has just been sent. A second copy may be lost or late, but
// isn't copied again.
fn Simulation.route_new_messages(edit self) {
  originals_end = @cluster.network.sent_count
  while @routed_count < @cluster.network.sent_count {
    id = @routed_count
    @routed_count += 1
    if id < originals_end and @happens(@setup.faults.repeat_percent) {
      @cluster.repeat(id)
      @fault_counts.repeated += 1
    }

    if @happens(@setup.faults.loss_percent) {
      @cluster.lose(id)
      @fault_counts.lost += 1
      continue
    }

    var delay = random_duration(edit @rng, shortest_delay, longest_delay)
    if @happens(@setup.faults.late_percent) {
      delay += random_duration(edit @rng, 0s, longest_holdup)
      @fault_counts.late += 1
    }

    @book(@now + delay, :deliver(id))
  }
}
