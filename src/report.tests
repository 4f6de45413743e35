// No two figures here are the same, so one that's printed in another's place is seen.
import ./log { Backlog }
import ./share { Share }
import ./simulation { FaultCounts, Plan }
import ./timeline { Cut }

const sample_sale = Sale {
  rush: 1h,
  rush_orders: 1200,
  calm: 7h,
  calm_orders: 34,
  events_per_order: 4,
  longest_gap: 30m,
  repeat_percent: 2,
}

fn share_after(percent: Int, contested_turns: Size) -> Share {
  var share = Share.new(percent)
  for _ in 0..contested_turns { _ = share.pick(true, true) }
  share
}

fn split_run() -> Outcome {
  Outcome {
    delays: Delays {
      new_orders: Summary { event_count: 1900, median: 0.7s, p99: 14.3s, worst: 25.4s },
      old_orders: Summary { event_count: 3036, median: 5m + 6s, p99: 17m + 8s, worst: 29m + 1s },
      all_orders: Summary { event_count: 4935, median: 2m + 2s, p99: 16m + 9s, worst: 28m + 7s },
    },
    dividing_cut: 3778,
    snapshots: [
      Snapshot { at: 1h, live_lag: 31m + 51s },
      Snapshot {
        at: 2h + 3s,
        live_lag: 2.7s,
        backlog_count: 2400,
        parked_count: 600,
        open_lanes: 3,
      },
      Snapshot { at: 3h + 4m, live_lag: 0.9s, backlog_count: 0, parked_count: 5, open_lanes: 1 },
    ],
    effect_count: 4936,
    cuts: [Cut { at: 2h + 3s, backlog: Backlog { start: 1111, cut: 3777, lane_count: 3 } }],
    share: share_after(30, 4000),
    fault_counts: FaultCounts { lost: 1001, repeated: 2002, late: 3003, crashes: 20 },
  }
}

const one_lane = Delays {
  new_orders: Summary { event_count: 1901, median: 3h + 38m, p99: 4h + 5m, worst: 4h + 7m },
  old_orders: Summary { event_count: 3037, median: 2h + 33m, p99: 4h + 16m, worst: 4h + 19m },
  all_orders: Summary { event_count: 4937, median: 2h + 51m, p99: 4h + 12m, worst: 4h + 18m },
}

const planned = CutRule.planned(Plan { at: 2h, cut: 3779 })
const on_lag = CutRule.on_lag(7m)

test "each figure is printed in its own place, from the run that it describes" {
  expect render(sample_sale, planned, split_run(), one_lane) == """
    1,234 orders: 4,936 events took effect, each once and in sequence.
    The live lane skipped from position 1,111 to the cut at 3,777, and left that to 3 catch-up workers.
    Catch-up work got 1,200 of the 4,000 turns that both sides wanted. Its share is 30%.

       Time  live lag  lanes     backlog #  parked +
    1:00:00   31m 51s  live              0         0
    2:00:03      2.7s  live + 3      2,400       600  ########################++++++
    3:04:00      0.9s  live + 1          0         5  +

    Delays                events  median      99%    worst
    New orders, split      1,900    0.7s    14.3s    25.4s
    New orders, one lane   1,901  3h 38m   4h 05m   4h 07m
    Old orders, split      3,036  5m 06s  17m 08s  29m 01s
    Old orders, one lane   3,037  2h 33m   4h 16m   4h 19m

    Faults: 20 crashes, and 1,001 lost, 2,002 repeated and 3,003 late messages.

    """
}

test "a run that cut on its lag lists its cuts, adds up their entries, and ends with all orders" {
  second = Cut { at: 12h + 7s, backlog: Backlog { start: 9000, cut: 10_500, lane_count: 3 } }
  split = Outcome { ..split_run(), cuts: split_run().cuts + [second] }
  expect render(sample_sale, on_lag, split, one_lane) == """
    1,234 orders: 4,936 events took effect, each once and in sequence.
    The live lane made 2 cuts, and left 4,166 entries to 3 catch-up workers.
    Catch-up work got 1,200 of the 4,000 turns that both sides wanted. Its share is 30%.

    Cut      time   from      to
      1   2:00:03  1,111   3,777
      2  12:00:07  9,000  10,500

       Time  live lag  lanes     backlog #  parked +
    1:00:00   31m 51s  live              0         0
    2:00:03      2.7s  live + 3      2,400       600  ########################++++++
    3:04:00      0.9s  live + 1          0         5  +

    Delays                events  median      99%    worst
    New orders, split      1,900    0.7s    14.3s    25.4s
    New orders, one lane   1,901  3h 38m   4h 05m   4h 07m
    Old orders, split      3,036  5m 06s  17m 08s  29m 01s
    Old orders, one lane   3,037  2h 33m   4h 16m   4h 19m
    All orders, split      4,935  2m 02s  16m 09s  28m 07s
    All orders, one lane   4,937  2h 51m   4h 12m   4h 18m

    Faults: 20 crashes, and 1,001 lost, 2,002 repeated and 3,003 late messages.

    """
}

const sample_usage = LogUsage { entry_count: 5067, dropped_count: 4111, most_held: 2345 }

test "the log's size is the last line" {
  rule = each(planned, on_lag)
  split = Outcome { ..split_run(), log_usage: sample_usage }
  expect render(sample_sale, rule, split, one_lane)
    == render(sample_sale, rule, split_run(), one_lane)
      + "The log held at most 2,345 entries at once, of 5,067 in all.\n"
}

test "a warning follows the log's size" {
  sized = Outcome { ..split_run(), log_usage: sample_usage }
  overdue = LogUsage { ..sample_usage, overdue_count: 1789, greatest_overdue_age: 41m + 3s }
  split = Outcome { ..split_run(), log_usage: overdue }
  expect render(sample_sale, planned, split, one_lane)
    == render(sample_sale, planned, sized, one_lane)
      + "It kept 1,789 entries past --retention, up to an age of 41m 03s. "
      + "Dropping on time could lose events.\n"
}
