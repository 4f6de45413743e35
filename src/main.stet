// The command: simulates one sale twice, with the split and without it, and prints the delays.
import cli
import random
import system { unquoted_line }
import ./log { LaneCount, Position }
import ./outcome { one_lane_delays, simulate_sale }
import ./report
import ./sale { Arrival, EventsPerOrder, OrderCount, Percent, Sale, Span, logged_by, max_events }
import ./share { SharePercent }
import ./simulation { Capacity, CrashCount, CutRule, Faults, LossPercent, MaxLag, Plan, Setup }
import ./sweeper { Retention }
import ./timeline { Interval, TooManyRows, max_rows }

const default_split_at = 3h

// Simulates a swamped order log that is split into a live lane and catch-up lanes.
data Options {
  seed: Int = 1,                     // the same seed gives the same run
  rush: Span = 1h,                   // how long the opening rush lasts
  rush_orders: OrderCount = 80_000,  // orders placed in the rush
  calm: Span = 7h,                   // how long the sale goes on after the rush
  calm_orders: OrderCount = 80_000,  // orders placed after the rush
  events: EventsPerOrder = 4,        // events in each order
  gap: Span = 30m,                   // the longest time between an order's events
  capacity: Capacity = 50,           // events a second that the order store can apply
  split_at: Span?,                   // when to cut the log (10800s by default)
  cut: Position?,                    // where to cut it, if not after its newest event
  max_lag: MaxLag?,                  // instead, cut whenever the live lane is this far behind
  workers: LaneCount = 3,            // catch-up lanes, with a worker for each
  share: SharePercent = 50,          // catch-up work's percent of the turns that both sides want
  retention: Retention?,             // drop log entries this old, once no consumer needs them
  loss: LossPercent = 1,             // percent of messages that are lost
  repeats: Percent = 2,              // percent of messages and of logged events that are repeated
  late: Percent = 1,                 // percent of messages that are held up for up to 10s
  crashes: CrashCount = 20,          // crashes to try; the report may count fewer if a node is down
  every: Interval = 30m,             // time between the timeline's rows
}
  where max_lag is none or (split_at is none and cut is none),
    "--max-lag can't be given with --split-at or --cut"

Options is cli.Cli

type TooManyEvents { event_count: Size }
type CutPastEnd { log_size: Size }

fn choose_cut_rule(options: Options, arrivals: [Arrival]) -> CutRule {
  if options.max_lag is some(max_lag) { return :on_lag(max_lag) }

  at = options.split_at else default_split_at
  log_size = logged_by(arrivals, at)
  cut = options.cut else log_size
  if cut > log_size { fail CutPastEnd { log_size } }
  :planned(Plan { at, cut })
}

fn run(options: Options) -> Text {
  claim (fails TooManyEvents)
    == ((options.rush_orders + options.calm_orders) * options.events > 20_000_000)

  sale = Sale {
    rush: options.rush,
    rush_orders: options.rush_orders,
    calm: options.calm,
    calm_orders: options.calm_orders,
    events_per_order: options.events,
    longest_gap: options.gap,
    repeat_percent: options.repeats,
  }

  event_count = sale.event_count()
  if event_count > max_events { fail TooManyEvents { event_count } }

  var rng = random.new(options.seed)
  arrivals = sale.arrivals(edit rng)

  faults = Faults {
    loss_percent: options.loss,
    repeat_percent: options.repeats,
    late_percent: options.late,
    crashes: options.crashes,
  }

  cut_rule = choose_cut_rule(options, arrivals)
  setup = Setup {
    capacity: options.capacity,
    share: options.share,
    faults,
    lane_count: options.workers,
    cut_rule,
    retention: options.retention,
  }

  split = simulate_sale(arrivals, setup, options.every, rng)
  one_lane = one_lane_delays(arrivals, setup, split.dividing_cut, rng)
  report.render(sale, cut_rule, split, one_lane)
}

fn main() -> u8 {
  options = cli.read<Options>("lanes") catch e { return cli.report(e) }
  text = run(options) catch e {
    message = match e {
      TooManyEvents(large) => "the sale has {large.event_count.with_commas()} events, "
        + "and the limit is {max_events.with_commas()}"
      CutPastEnd(cut) => "--cut is past the log's end, which is {cut.log_size} at --split-at"
      TooManyRows(_) => {
        too_short = if options.max_lag is none { "--every" } else { "--every or --max-lag" }
        "the timeline needs more than the limit of {max_rows.with_commas()} rows, "
          + "so make {too_short} longer"
      }
    }

    return cli.report(cli.invalid("lanes", unquoted_line(message)))
  }

  Console.print(text.trim_end())
  0
}
