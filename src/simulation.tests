// That a run ends, and that the clock's jumps don't skew it. The other tests of whole runs are in
// faults.tests, cut_rule.tests, sharing.tests, sweeper.tests and sentences.tests.
import ./audit { check_finished, check_safety }
import ./sale { Sale, Span, logged_by }
import ./samples { RoughFaults, no_cuts, one_cut, tiny_sale, usual_faults }

// These let other modules' tests see what's private here.

pub fn is_turn_next(simulation: Simulation) -> Bool { simulation.agenda.peek()?.action == :turn }

pub fn is_tick_next(simulation: Simulation) -> Bool { simulation.agenda.peek()?.action == :tick }

pub fn next_step_at(simulation: Simulation) -> Duration {
  simulation.agenda.peek()?.at else panic("there's always another tick")
}

pub fn keep_down(edit simulation: Simulation, node: Node, back_at: Duration) {
  simulation.down_until[node] = back_at
}

test "a sale ends with every event applied and the lanes rejoined, through any faults" (
  seed: Int,
  share: SharePercent,
  rough: RoughFaults,
) {
  set_time_limit(120s)
  var rng = random.new(seed)
  arrivals = tiny_sale.arrivals(edit rng)
  setup = one_cut(2s, logged_by(arrivals, 2s), rng.between(1, 4), rough.faults())

  var simulation = Simulation.new(arrivals, Setup { ..setup, share }, rng)
  expect simulation.crash_points.size == rough.crashes
  while not simulation.is_over() {
    if simulation.step() is not none { check_safety(simulation.cluster) }
  }

  check_finished(simulation.cluster)
  expect simulation.cluster.log.size == arrivals.size
  expect simulation.crash_points.is_empty()
}

// Stops at the limit, so that a run that's far too long fails at once.
fn Simulation.is_over_within(edit self, step_limit: Size) -> Bool {
  for _ in 0..step_limit {
    if @is_over() { break }
    @step()
  }

  @is_over()
}

test "an order whose two events are a year apart takes few steps" {
  arrivals = [
    Arrival { at: 0s, event: Event { order: 0, number: 1 } },
    Arrival { at: 8760h, event: Event { order: 0, number: 2 } },
  ]
  var simulation = Simulation.new(arrivals, no_cuts(), random.new(1))
  expect simulation.is_over_within(1000)
}

// A run costs what its messages cost, and waiting for the next event sends none that matter.
test "the steps that a run takes depend on its events, and not on how long the sale lasts" (
  seed: Int,
  rush: Span,
  calm: Span,
  longest_gap: Span,
  split_at: Span,
) {
  set_time_limit(120s)
  var rng = random.new(seed)
  arrivals = Sale { ..tiny_sale, rush, calm, longest_gap }.arrivals(edit rng)
  faults = Faults { ..usual_faults, crashes: 3 }
  setup = one_cut(split_at, logged_by(arrivals, split_at), rng.between(1, 4), faults)

  var simulation = Simulation.new(arrivals, setup, rng)

  // Warming up after a lull takes about 540 steps: 300 ticks, and 120 polls with their answers.
  expect simulation.is_over_within(700 * arrivals.size)
  check_finished(simulation.cluster)
}

// Returns the total delay of 1,000 orders that come a minute apart.
fn total_delay_after_lulls(faults: Faults, may_jump: Bool) -> Duration {
  // The odd 13 ms keep the events out of step with the ticks.
  arrivals = List.filled_by(1000, order => Arrival {
    at: (1m + 13ms) * order,
    event: Event { order, number: 1 },
  })

  var simulation = Simulation.new(arrivals, no_cuts(faults), random.new(1)), total = 0s
  while simulation.cluster.store.orders.effects.size < arrivals.size {
    // The clock can't jump to an event that it hasn't been shown.
    if not may_jump {
      simulation.arrivals = arrivals[..logged_by(arrivals, simulation.now + 1s)]
    }

    if simulation.step() is some(event) { total += simulation.now - arrivals[event.order].at }
  }

  total
}

test "an event after a lull waits as long as it would if the clock hadn't jumped" {
  faults = each(Faults {}, Faults { late_percent: 100 })
  jumping = total_delay_after_lulls(faults, true)
  ticking = total_delay_after_lulls(faults, false)
  expect ticking * 95 <= jumping * 100 <= ticking * 105
}
