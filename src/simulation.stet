// Drives a cluster through a sale on a simulated clock, over a network that delays, loses and
// repeats messages, while nodes crash. The same seed gives the same run.
part cut_rule, faults, lagging

import random { Rng }
import ./cluster { Cluster }
import ./events { Event }
import ./log { LaneCount, Position, is_in_sequence }
import ./messages { Consumer, Node }
import ./network { MessageId }
import ./sale { Arrival, Percent, are_oldest_first, arrive_in_sequence, random_duration }
import ./share { SharePercent }
import ./sweeper { Retention, Sweeper }

// How often consumers look at their timers.
const tick_interval = 100ms

// How long before the end of a lull the ticks resume, so that the next event finds the live lane
// polling the log as usual. That takes longer than a poll and its answer can both be held up for.
const warm_up = 3 * longest_holdup

// Events a second. The clock counts microseconds.
pub type Capacity = Int where 1 <= it <= 1_000_000

pub data Setup {
  capacity: Capacity,
  share: SharePercent,
  faults: Faults,
  lane_count: LaneCount,  // How many catch-up lanes share a cut's backlog.
  cut_rule: CutRule?,     // With none, the live lane is the only lane.
  retention: Retention? = none,
}

type Action = tick | turn | deliver(MessageId)

data Appointment { at: Duration, action: Action }

fn is_sooner(a: Appointment, b: Appointment) -> Bool { a.at < b.at }

pub type Simulation {
  pub readonly cluster: Cluster,
  pub readonly now: Duration = 0s,
  pub readonly fault_counts: FaultCounts = FaultCounts {},
  pub readonly sweeper: Sweeper?,
  pub readonly has_reached_max_lag: Bool = false,  // At any tick, even with the live lane down.
  arrivals: [Arrival],
  setup: Setup,
  rng: Rng,
  agenda: Heap<Appointment> = Heap(),
  is_plan_done: Bool = false,
  routed_count: Size = 0,  // Messages with lower ids have been lost or put on the agenda.
  next_turn_at: Duration = 0s,
  is_turn_booked: Bool = false,

  // A node crashes when this many events have taken effect, so crashes fall where the work is.
  // The next is last.
  crash_points: List<Size>,
  down_until: Map<Node, Duration> = Map(),
}
  // The arrivals so far have been logged, and nothing else.
  claim @cluster.log.size <= @arrivals.size
  claim every position, event in @cluster.log { @arrivals[position].event == event }

  // So it's in sequence, which some of Cluster's claims ask for.
  claim arrive_in_sequence(@arrivals)
  claim is_in_sequence(@cluster.log)

  // The clock passes nothing that's booked. lagging.stet builds on that.
  claim are_oldest_first(@arrivals)
  claim is_heap(@agenda.items(), is_sooner)
  claim every appointment in @agenda.items() { @now <= appointment.at }
  claim every method { @setup == old @setup and @arrivals == old @arrivals }
  claim every method except [step] { @now == old @now }
  claim every method except [step, tick] {
    if (old self).will_tick_in_time() { @will_tick_in_time() }
  }

  // No entry is dropped before it has been in the log for the retention, and none without one.
  claim every position: Int {
    if @cluster.dropped.has(position) { @is_old_enough(position) }
  }
  claim @sweeper?.retention == @setup.retention
  claim if @sweeper is some(sweeper) {
    every position in 0..sweeper.next { @is_old_enough(position) }
  }

  // The count of crashes grows by the number of running nodes that go down. That leaves out the
  // clock's last instant, after 36,000 years, when a downtime would end as it began.
  claim every method {
    if @now < @now + shortest_downtime {
      @fault_counts.crashes - old @fault_counts.crashes
        == down_count(@down_until, @now) - down_count(old @down_until, @now)
    }
  }

// This is in microseconds, since arithmetic on a Duration is clamped.
spec fn Simulation.is_old_enough(self, position: Int) -> Bool {
  retention = @setup.retention else return false
  arrival = @arrivals.get(position) else return false
  arrival.at.micros() + retention.micros() <= @now.micros()
}

pub fn Simulation.new(arrivals: [Arrival], setup: Setup, take rng: Rng) -> Simulation {
  proved require arrive_in_sequence(arrivals), are_oldest_first(arrivals)
  claim result.will_tick_in_time()

  event_count = Set.of(arrivals.map(arrival => arrival.event)).size
  var crash_points = List<Size>()
  if event_count > 0 {
    for _ in 0..setup.faults.crashes { crash_points.push(rng.between(1, event_count)) }
  }

  var simulation = Simulation {
    cluster: Cluster.new(setup.share),
    sweeper: setup.retention.map(retention => Sweeper.new(retention)),
    arrivals,
    setup,
    rng,
    crash_points: crash_points.sorted().reversed(),
  }

  simulation.book(0s, :tick)
  simulation
}

pub fn Simulation.is_over(self) -> Bool {
  claim if result {
    every arrival in @arrivals { @cluster.store.orders.effects.has(arrival.event) }
  }

  @cluster.log.size == @arrivals.size and @cluster.is_caught_up()
}

// Moves the clock to the next thing that happens, and makes it happen. Returns the event that took
// effect, if one did. It's inline because calling it slows every run.
pub inline fn Simulation.step(edit self) -> ignorable Event? {
  proved require @will_tick_in_time()
  claim @will_tick_in_time()

  // The lag is within its limit until the step, when it's at its worst, and after it.
  claim (old self).is_within_lag_at(@now) and @is_within_lag_at(@now)

  appointment = @agenda.pop(is_sooner) else panic("there's always another tick")
  @now = appointment.at
  while @arrivals.get(@cluster.log.size) is some(arrival) and arrival.at <= @now {
    @cluster.append(arrival.event)
  }

  // The log drops entries even while it's down.
  if edit @sweeper is some(sweeper) { sweeper.follow_clock(edit @cluster, @arrivals, @now) }

  effect_count = @cluster.store.orders.effects.size
  match appointment.action {
    :tick => @tick()
    :turn => @take_turn()
    :deliver(id) => @deliver(id)
  }

  @route_new_messages()
  @book_turn()
  @cluster.store.orders.effects.get(effect_count)
}

fn Simulation.book(edit self, at: Duration, action: Action) {
  proved require @now <= at

  @agenda.push(Appointment { at, action }, is_sooner)
}

fn Simulation.running_consumers(self) -> List<Consumer> {
  var consumers: List<Consumer> = [:live]
  for worker in @cluster.workers {
    if worker.stage is not :retired { consumers.push(:worker(worker.lane)) }
  }

  consumers
}

fn Simulation.tick(edit self) {
  proved require if @arrivals.get(@cluster.log.size) is some(arrival) { @now < arrival.at }
  claim @will_tick_in_time()

  @cut_if_due()
  for consumer in @running_consumers() {
    if @is_up(:consumer(consumer)) { @cluster.wake(consumer, @now) }
  }

  @book(@next_tick_at(), :tick)
}

// A cluster that has caught up stays so until the next event arrives, and only polls the log. So
// the clock jumps over the lull.
fn Simulation.next_tick_at(self) -> Duration {
  usual = @now + tick_interval
  arrival = @arrivals.get(@cluster.log.size) else return usual
  if not @cluster.is_caught_up() { return usual }
  max(usual, (arrival.at - warm_up).round_down(tick_interval))
}

fn Simulation.deliver(edit self, id: MessageId) {
  recipient = @cluster.network.in_flight[id].recipient()
  if @is_up(recipient) { @cluster.deliver(id, @now) } else { @cluster.lose(id) }

  if edit @sweeper is some(sweeper) and recipient is :consumer(consumer) {
    sweeper.follow_consumer(edit @cluster, @arrivals, @now, consumer)
  }
}

fn Simulation.book_turn(edit self) {
  if @is_turn_booked or not @cluster.store.has_requests() { return }

  @is_turn_booked = true
  @book(max(@now, @next_turn_at), :turn)
}

fn Simulation.take_turn(edit self) {
  @cluster.take_turn()
  @is_turn_booked = false
  @next_turn_at = @now + 1s / @setup.capacity

  while @crash_points.last() == @cluster.store.orders.effects.size {
    @crash_points.pop()
    @crash_any_node()
  }
}
