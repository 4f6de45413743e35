// These run the real main on a simulated machine.
import server/scenarios { CommandResult, run_command }

const small_sale =
  "--rush 1m --rush-orders 1500 --calm 10m --calm-orders 600 --gap 30s --split-at 2m"

fn with_tool(scene: fn()) { scenarios.run(main, autostart: false, scene) }

// Returns the number of events and the median delay in one row of the table of delays.
fn delay_row(output: Str, label: Str) -> (Text, Text) {
  row = output.lines().first_where(line => line.starts_with(label)) else panic("no such row")
  cells = row.split_text("  ").filter(cell => not cell.is_blank())
  (cells[1].trim(), cells[2].trim())
}

test "the split takes new orders' delays from minutes to under a second" with scenarios {
  with_tool(() => {
    output = run_command("{small_sale} --crashes 0").stdout
    expect output.starts_with("2,100 orders: 8,400 events took effect, each once and in sequence.")

    (split_count, split_median) = delay_row(output, "New orders, split")
    (single_count, single_median) = delay_row(output, "New orders, one lane")
    expect split_count == single_count
    expect split_median.starts_with("0.") and single_median.contains("m ")
  })
}

test "a seed repeats its run, and another seed doesn't" with scenarios {
  with_tool(() => {
    first = run_command("{small_sale} --seed 5")
    expect first.exit_code == 0 and first.stdout.contains("Faults: 19 crashes")
    expect run_command("{small_sale} --seed 5") == first
    expect run_command("{small_sale} --seed 6") != first
  })
}

test "the cut goes where it's asked, unless the consumer has passed it" with scenarios {
  with_tool(() => {
    expect run_command("{small_sale} --cut 5000").stdout.contains("to the cut at 5,000,")
    expect run_command("{small_sale} --cut 1").stdout.contains("the log wasn't split")
  })
}

test "a sale with no orders has no delays" with scenarios {
  with_tool(() => {
    expect run_command("--rush-orders 0 --calm-orders 0") == CommandResult {
      stdout: """
        0 orders: 0 events took effect, each once and in sequence.
        Nothing before the cut was waiting, so the log wasn't split.

           Time  live lag  lanes  backlog #  parked +
        0:00:00      0.0s  live           0         0

        Delays                events  median  99%  worst
        New orders, split          0       -    -      -
        New orders, one lane       0       -    -      -
        Old orders, split          0       -    -      -
        Old orders, one lane       0       -    -      -

        Faults: 0 crashes, and 0 lost, 0 repeated and 0 late messages.

        """,
    }
  })
}

test "a cut past the end of the log is refused" with scenarios {
  with_tool(() => {
    expect run_command("--rush-orders 3 --calm-orders 0 --events 1 --repeats 0 --cut 4")
      == CommandResult {
        exit_code: 2,
        stderr: "lanes: --cut is past the log's end, which is 3 at --split-at (see --help)\n",
      }
  })
}

fn sale_refusal(event_count: Str) -> CommandResult {
  CommandResult {
    exit_code: 2,
    stderr: "lanes: the sale has {event_count} events, and the limit is 20,000,000 (see --help)\n",
  }
}

test "a sale with one event too many is refused, before its cut is looked at" with scenarios {
  arguments = "--rush-orders 3333334 --calm-orders 3333333 --events 3 --repeats 0"
  with_tool(() => {
    expect run_command(arguments) == sale_refusal("20,000,001")
    expect run_command("{arguments} --cut 999999999") == sale_refusal("20,000,001")
  })
}

test "a sale that's far too large is refused at once" with scenarios {
  with_tool(() => {
    expect run_command("--rush-orders 10000000 --events 100") == sale_refusal("1,008,000,000")
    expect run_command("--rush-orders 10000000 --calm-orders 10000000 --events 100")
      == sale_refusal("2,000,000,000")
  })
}

test "a tiny sale with too long a timeline is refused" with scenarios {
  arguments = each(
    "--rush-orders 10 --calm-orders 1 --calm 8760h --every 1s",
    "--rush-orders 1 --calm-orders 0 --events 100 --gap 8760h --every 27m",
  )
  with_tool(() => {
    expect run_command(arguments) == CommandResult {
      exit_code: 2,
      stderr: "lanes: the timeline needs more than the limit of 1,000,000 rows, "
        + "so make --every longer (see --help)\n",
    }
  })
}

test "a long sale runs once --every is long enough" with scenarios {
  arguments = "--rush-orders 10 --calm-orders 1 --calm 8760h --every 500h --crashes 0"
  with_tool(() => {
    expect run_command(arguments) == CommandResult {
      stdout: """
        11 orders: 44 events took effect, each once and in sequence.
        Nothing before the cut was waiting, so the log wasn't split.

              Time  live lag  lanes  backlog #  parked +
           0:00:00      0.0s  live           0         0
         500:00:00      0.0s  live           0         0
        1000:00:00      0.0s  live           0         0
        1500:00:00      0.0s  live           0         0
        2000:00:00      0.0s  live           0         0
        2500:00:00      0.0s  live           0         0
        3000:00:00      0.0s  live           0         0
        3500:00:00      0.0s  live           0         0
        4000:00:00      0.0s  live           0         0

        Delays                events  median   99%  worst
        New orders, split          4    0.2s  0.7s   0.7s
        New orders, one lane       4    0.2s  0.7s   0.7s
        Old orders, split         40    0.3s  1.3s   1.3s
        Old orders, one lane      40    0.3s  1.3s   1.3s

        Faults: 0 crashes, and 108 lost, 201 repeated and 95 late messages.

        """,
    }
  })
}

test "options that could never finish are refused" with scenarios {
  arguments = each("--loss 100", "--capacity 0", "--workers 0", "--share 0")
  with_tool(() => {
    result = run_command(arguments)
    expect result.exit_code == 2 and result.stdout == ""
  })
}

// Every value differs from its default and from the others, so an option that's ignored, or passed
// in another's place, gives a different report.
test "every option reaches the run that it describes" with scenarios {
  given = Sale {
    rush: 7s,
    rush_orders: 150,
    calm: 50s,
    calm_orders: 60,
    events_per_order: 3,
    longest_gap: 11s,
    repeat_percent: 9,
  }

  faults = Faults { loss_percent: 4, repeat_percent: 9, late_percent: 6, crashes: 2 }
  cut_rule = CutRule.planned(Plan { at: 13s, cut: 310 })
  setup = Setup { capacity: 12, share: 35, faults, lane_count: 5, cut_rule }

  var rng = random.new(77)
  arrivals = given.arrivals(edit rng)
  expected = report.render(
    given,
    cut_rule,
    simulate_sale(arrivals, setup, 8s, rng),
    one_lane_delays(arrivals, setup, 310, rng),
  )
  expect expected.contains("to 5 catch-up workers") and expected.contains("Its share is 35%")

  arguments = "--seed 77 --rush 7s --rush-orders 150 --calm 50s --calm-orders 60 --events 3 "
    + "--gap 11s --capacity 12 --split-at 13s --cut 310 --workers 5 --share 35 --loss 4 "
    + "--repeats 9 --late 6 --crashes 2 --every 8s"
  with_tool(() => {
    expect run_command(arguments) == CommandResult { stdout: expected }
  })
}

test "the cut is after the newest event at --split-at, unless it's given" with scenarios {
  // The rush's ten events arrive at once, and the other orders over the next hour.
  arguments = "--rush 0s --rush-orders 10 --calm 1h --calm-orders 5 --events 1 --repeats 0"
  with_tool(() => {
    output = run_command("{arguments} --split-at 0s").stdout
    expect output.contains("from position 0 to the cut at 10,")
    expect delay_row(output, "Old orders, split").0 == "10"
    expect delay_row(output, "New orders, split").0 == "5"
  })
}

test "a million crashes at once bring down three nodes" with scenarios {
  arguments = "--rush-orders 1 --calm-orders 0 --events 1 --crashes 1000000"
  with_tool(() => {
    expect run_command(arguments) == CommandResult {
      stdout: """
        1 order: 1 event took effect, each once and in sequence.
        Nothing before the cut was waiting, so the log wasn't split.

           Time  live lag  lanes  backlog #  parked +
        0:00:00      0.0s  live           0         0
        0:30:00      0.0s  live           0         0

        Delays                events  median   99%  worst
        New orders, split          0       -     -      -
        New orders, one lane       0       -     -      -
        Old orders, split          1    0.6s  0.6s   0.6s
        Old orders, one lane       1    0.6s  0.6s   0.6s

        Faults: 3 crashes, and 3 lost, 6 repeated and 5 late messages.

        """,
    }
  })
}

test "a crash of a node that's down isn't counted, but still delays it" with scenarios {
  with_tool(() => {
    expect run_command("{small_sale} --crashes 500 --every 10m") == CommandResult {
      stdout: """
        2,100 orders: 8,400 events took effect, each once and in sequence.
        The live lane skipped from position 117 to the cut at 6,209, and left that to 3 catch-up workers.
        Catch-up work got 685 of the 1,370 turns that both sides wanted. Its share is 50%.

           Time  live lag  lanes     backlog #  parked +
        0:00:00      0.0s  live              0         0
        0:02:02    1m 57s  live              0         0
        0:02:02      2.2s  live + 3      5,973         0  ##############################
        0:10:00    6m 37s  live + 3      4,616       122  ########################+
        0:20:00   14m 40s  live + 3      3,185       122  ################+
        0:30:00   22m 52s  live + 3      1,760       122  #########+
        0:35:43   27m 56s  live + 2        733        82  ####+
        0:40:00   31m 00s  live + 2        262        82  ##+
        0:40:39   31m 34s  live + 1        210        43  ##+
        0:46:29   36m 19s  live              0         0
        0:50:00   38m 56s  live              0         0

        Delays                events   median      99%    worst
        New orders, split      2,196  20m 12s  39m 03s  39m 12s
        New orders, one lane   2,196   1h 52m   2h 03m   2h 03m
        Old orders, split      6,204  19m 52s  43m 00s  44m 04s
        Old orders, one lane   6,204  50m 28s   1h 39m   1h 43m

        Faults: 370 crashes, and 641 lost, 1,165 repeated and 590 late messages.

        """,
    }
  })
}

test "a single crash is counted" with scenarios {
  with_tool(() => {
    expect run_command("{small_sale} --crashes 1 --every 10m") == CommandResult {
      stdout: """
        2,100 orders: 8,400 events took effect, each once and in sequence.
        The live lane skipped from position 1,905 to the cut at 6,209, and left that to 3 catch-up workers.
        Catch-up work got 297 of the 595 turns that both sides wanted. Its share is 50%.

           Time  live lag  lanes     backlog #  parked +
        0:00:00      0.0s  live              0         0
        0:02:00    1m 22s  live              0         0
        0:02:00      0.0s  live + 3      4,219         0  ##############################
        0:03:37      0.0s  live + 2        149        74  ##+
        0:03:42      0.3s  live + 1         44        35  #+
        0:03:47      0.0s  live              0         0
        0:10:00      0.5s  live              0         0

        Delays                events  median     99%   worst
        New orders, split      2,196    0.3s    2.2s    4.0s
        New orders, one lane   2,196  1m 11s  4m 33s  4m 45s
        Old orders, split      6,204  1m 36s  2m 04s  2m 06s
        Old orders, one lane   6,204  2m 29s  4m 48s  4m 50s

        Faults: 1 crash, and 364 lost, 733 repeated and 400 late messages.

        """,
    }
  })
}

test "--help says that the report may count fewer crashes" with scenarios {
  with_tool(() => {
    lines = run_command("--help").stdout.lines()
    expect lines.any(line => line.contains("--crashes") and line.contains("may count fewer"))
  })
}

test "--max-lag is refused with --split-at or --cut, whatever their values" with scenarios {
  arguments = each(
    "--max-lag 5m --split-at 3h",
    "--cut 0 --max-lag 5m",
    "--split-at 0s --cut 1 --max-lag 5m --rush-orders 10000000",
  )
  with_tool(() => {
    expect run_command(arguments) == CommandResult {
      exit_code: 2,
      stderr: "lanes: --max-lag can't be given with --split-at or --cut (see --help)\n",
    }
  })
}

test "--max-lag is from 1s to 8760h" with scenarios {
  (inside, outside) = each(("1s", "999ms"), ("8760h", "31536001s"))
  with_tool(() => {
    expect run_command("--rush-orders 1 --calm-orders 0 --max-lag {inside}").exit_code == 0
    expect run_command("--max-lag {outside}") == CommandResult {
      exit_code: 2,
      stderr: "lanes: --max-lag: must be from 1s to 8760h, which is a year (see --help)\n",
    }
  })
}

test "the limits on events and rows hold with --max-lag" with scenarios {
  long_sale = "--rush-orders 10 --calm-orders 1 --calm 8760h --every 1s"
  with_tool(() => {
    expect run_command("--rush-orders 10000000 --max-lag 5m") == sale_refusal("40,320,000")
    expect run_command("{long_sale} --max-lag 5m") == CommandResult {
      exit_code: 2,
      stderr: "lanes: the timeline needs more than the limit of 1,000,000 rows, "
        + "so make --every or --max-lag longer (see --help)\n",
    }
  })
}

test "--help gives the time that --split-at has by default" with scenarios {
  with_tool(() => {
    expect run_command("--help").stdout
      .contains("the log ({default_split_at.seconds()}s by default)")
  })
}

test "a lag that never reaches the limit leaves the log whole" with scenarios {
  arguments = "--rush 1m --rush-orders 100 --calm 5m --calm-orders 100 --gap 30s --crashes 0 "
    + "--max-lag 50s --every 2m"
  with_tool(() => {
    expect run_command(arguments) == CommandResult {
      stdout: """
        200 orders: 800 events took effect, each once and in sequence.
        The live lag never reached --max-lag, so the log wasn't split.

           Time  live lag  lanes  backlog #  parked +
        0:00:00      0.0s  live           0         0
        0:02:00      0.0s  live           0         0
        0:04:00      0.0s  live           0         0
        0:06:00      0.0s  live           0         0

        Delays                events  median   99%  worst
        New orders, split        800    0.3s  1.5s   2.2s
        New orders, one lane     800    0.3s  1.5s   2.2s
        Old orders, split          0       -     -      -
        Old orders, one lane       0       -     -      -
        All orders, split        800    0.3s  1.5s   2.2s
        All orders, one lane     800    0.3s  1.5s   2.2s

        Faults: 0 crashes, and 80 lost, 138 repeated and 66 late messages.

        """,
    }
  })
}

test "a burst is cut when its lag reaches the limit" with scenarios {
  arguments = "--rush 0s --rush-orders 2000 --calm-orders 0 --events 2 --gap 0s --repeats 0 "
    + "--workers 2 --crashes 0 --max-lag 30s --every 1m"
  with_tool(() => {
    expect run_command(arguments) == CommandResult {
      stdout: """
        2,000 orders: 4,000 events took effect, each once and in sequence.
        The live lane made 1 cut, and left 3,495 entries to 2 catch-up workers.
        Catch-up work got 0 of the 0 turns that both sides wanted. Its share is 50%.

        Cut     time  from     to
          1  0:00:30   505  4,000

           Time  live lag  lanes     backlog #  parked +
        0:00:00      0.0s  live              0         0
        0:00:30     30.0s  live              0         0
        0:00:30      0.0s  live + 2      3,493         0  ##############################
        0:01:00      0.0s  live + 2      2,465         0  ######################
        0:02:00      0.0s  live + 2        623         0  ######
        0:02:18      0.0s  live + 1         18         0  #
        0:02:20      0.0s  live              0         0

        Delays                events  median     99%   worst
        New orders, split          0       -       -       -
        New orders, one lane       0       -       -       -
        Old orders, split      4,000  1m 14s  2m 17s  2m 20s
        Old orders, one lane   4,000  2m 09s  4m 28s  4m 31s
        All orders, split      4,000  1m 14s  2m 17s  2m 20s
        All orders, one lane   4,000  2m 09s  4m 28s  4m 31s

        Faults: 0 crashes, and 135 lost, 0 repeated and 153 late messages.

        """,
    }
  })
}

test "new orders go on past a cut that the lag set off" with scenarios {
  arguments = "--rush 10s --rush-orders 800 --calm 5m --calm-orders 300 --gap 5s --crashes 2 "
    + "--max-lag 40s --every 1m"
  with_tool(() => {
    expect run_command(arguments) == CommandResult {
      stdout: """
        1,100 orders: 4,400 events took effect, each once and in sequence.
        The live lane made 1 cut, and left 3,109 entries to 3 catch-up workers.
        Catch-up work got 238 of the 477 turns that both sides wanted. Its share is 50%.

        Cut     time  from     to
          1  0:00:42   266  3,375

           Time  live lag  lanes     backlog #  parked +
        0:00:00      0.0s  live              0         0
        0:00:42     40.0s  live              0         0
        0:00:42      0.0s  live + 3      3,045         0  ##############################
        0:01:00      0.3s  live + 3      2,422        16  ########################+
        0:01:57      0.0s  live + 2        107        15  ##+
        0:01:59      0.5s  live + 1         66         5  #+
        0:02:00      0.6s  live + 1         60         5  #+
        0:02:05      0.3s  live              0         0
        0:03:00      0.2s  live              0         0
        0:04:00      0.4s  live              0         0
        0:05:00      0.3s  live              0         0

        Delays                events  median     99%   worst
        New orders, split      1,072    0.3s    1.6s    3.2s
        New orders, one lane   1,072  2m 07s  3m 28s  3m 32s
        Old orders, split      3,328  1m 11s  1m 42s  1m 43s
        Old orders, one lane   3,328  2m 10s  3m 48s  3m 50s
        All orders, split      4,400   59.9s  1m 41s  1m 43s
        All orders, one lane   4,400  2m 09s  3m 48s  3m 50s

        Faults: 2 crashes, and 187 lost, 368 repeated and 180 late messages.

        """,
    }
  })
}

test "one entry that's slow to get through is cut" with scenarios {
  arguments = "--rush 0s --rush-orders 1 --calm-orders 0 --events 1 --workers 1 --loss 70 "
    + "--repeats 0 --crashes 0 --max-lag 2s --every 1m"
  with_tool(() => {
    expect run_command(arguments) == CommandResult {
      stdout: """
        1 order: 1 event took effect, each once and in sequence.
        The live lane made 1 cut, and left 1 entry to 1 catch-up worker.
        Catch-up work got 0 of the 0 turns that both sides wanted. Its share is 50%.

        Cut     time  from  to
          1  0:00:02     0   1

           Time  live lag  lanes     backlog #  parked +
        0:00:00      0.0s  live              0         0
        0:00:02      2.0s  live              0         0
        0:00:02      0.0s  live + 1          1         0  ##############################
        0:00:59      0.0s  live              0         0
        0:01:00      0.0s  live              0         0

        Delays                events  median    99%  worst
        New orders, split          0       -      -      -
        New orders, one lane       0       -      -      -
        Old orders, split          1   29.3s  29.3s  29.3s
        Old orders, one lane       1    5.2s   5.2s   5.2s
        All orders, split          1   29.3s  29.3s  29.3s
        All orders, one lane       1    5.2s   5.2s   5.2s

        Faults: 0 crashes, and 168 lost, 0 repeated and 0 late messages.

        """,
    }
  })
}

test "a live lane that's down at the limit cuts when it's back" with scenarios {
  arguments = "--seed 3 --rush 1m --rush-orders 100 --calm 2m --calm-orders 100 --gap 20s "
    + "--crashes 1 --max-lag 12s --every 30s"
  with_tool(() => {
    expect run_command(arguments) == CommandResult {
      stdout: """
        200 orders: 800 events took effect, each once and in sequence.
        The live lane made 1 cut, and left 110 entries to 3 catch-up workers.
        Catch-up work got 1 of the 3 turns that both sides wanted. Its share is 50%.

        Cut     time  from   to
          1  0:01:10   243  353

           Time  live lag  lanes     backlog #  parked +
        0:00:00      0.0s  live              0         0
        0:00:30      0.0s  live              0         0
        0:01:00      7.1s  live              0         0
        0:01:10     17.2s  live              0         0
        0:01:10      0.0s  live + 3        106         0  ##############################
        0:01:12      0.7s  live + 2         18         1  ######+
        0:01:13      0.0s  live + 1          3         2  #+
        0:01:14      1.0s  live              0         0
        0:01:30      1.3s  live              0         0
        0:02:00      1.2s  live              0         0
        0:02:30      0.1s  live              0         0
        0:03:00      0.6s  live              0         0
        0:03:30      0.1s  live              0         0

        Delays                events  median    99%  worst
        New orders, split        376    0.3s   2.0s   2.3s
        New orders, one lane     376    0.3s   3.1s   7.4s
        Old orders, split        424    0.3s  16.5s  17.7s
        Old orders, one lane     424    0.6s  16.8s  17.5s
        All orders, split        800    0.3s  16.2s  17.7s
        All orders, one lane     800    0.3s  16.7s  17.5s

        Faults: 1 crash, and 39 lost, 90 repeated and 50 late messages.

        """,
    }
  })
}

test "--retention is from 1s to 8760h" with scenarios {
  (inside, outside) = each(("1s", "999ms"), ("8760h", "8761h"), ("31536000s", "31536001s"))
  with_tool(() => {
    expect run_command("--rush-orders 1 --calm-orders 0 --retention {inside}").exit_code == 0
    expect run_command("--retention {outside}") == CommandResult {
      exit_code: 2,
      stderr: "lanes: --retention: must be from 1s to 8760h, which is a year (see --help)\n",
    }
  })
}

test "--help lists --retention" with scenarios {
  with_tool(() => {
    expect run_command("--help").stdout.contains("--retention TIME")
  })
}

test "a retention shorter than the lag loses no event, and adds only its lines" with scenarios {
  arguments = each(
    "{small_sale} --crashes 100",
    "{small_sale} --cut 5000",
    "--rush 9s --rush-orders 900 --calm-orders 0 --gap 9s --max-lag 5s",
  )
  with_tool(() => {
    added = retention_lines(arguments, "1s")
    expect added.lines() is [log_size, warning]
      and log_size.starts_with("The log held at most ")
      and warning.starts_with("It kept ")
  })
}

test "the log's size counts repeats" with scenarios {
  arguments = "--rush 1m --rush-orders 100 --calm 5m --calm-orders 100 --gap 30s --repeats 50 "
    + "--crashes 0 --every 2m --retention 1m"
  with_tool(() => {
    expect run_command(arguments) == CommandResult {
      stdout: """
        200 orders: 800 events took effect, each once and in sequence.
        Nothing before the cut was waiting, so the log wasn't split.

           Time  live lag  lanes  backlog #  parked +
        0:00:00      0.0s  live           0         0
        0:02:00      0.1s  live           0         0
        0:04:00      0.0s  live           0         0
        0:06:00      0.2s  live           0         0

        Delays                events  median   99%  worst
        New orders, split          0       -     -      -
        New orders, one lane       0       -     -      -
        Old orders, split        800    0.2s  1.3s   2.0s
        Old orders, one lane     800    0.2s  1.3s   2.0s

        Faults: 0 crashes, and 159 lost, 4,879 repeated and 157 late messages.
        The log held at most 476 entries at once, of 1,195 in all.

        """,
    }
  })
}

test "the log's size is reported with --max-lag" with scenarios {
  arguments = "--rush 3m --rush-orders 2000 --calm 40m --calm-orders 1000 --gap 20s --crashes 2 "
    + "--max-lag 45s --every 10m --retention 10m"
  with_tool(() => {
    expect run_command(arguments) == CommandResult {
      stdout: """
        3,000 orders: 12,000 events took effect, each once and in sequence.
        The live lane made 2 cuts, and left 4,186 entries to 3 catch-up workers.
        Catch-up work got 1,114 of the 2,228 turns that both sides wanted. Its share is 50%.

        Cut     time   from     to
          1  0:01:29  1,295  3,329
          2  0:02:45  4,718  6,870

           Time  live lag  lanes     backlog #  parked +
        0:00:00      0.0s  live              0         0
        0:01:29     45.0s  live              0         0
        0:01:29      0.0s  live + 3      1,995         0  ############################
        0:02:31     36.0s  live + 2         65       225  #++++
        0:02:32     36.9s  live + 1         49       205  #+++
        0:02:45     45.0s  live + 1          0        87  ++
        0:02:45      0.0s  live + 3      2,109        87  #############################++
        0:03:58     24.3s  live + 2          0        92  ++
        0:03:58     23.0s  live + 1          0        81  ++
        0:04:04      0.0s  live              0         0
        0:10:00      0.0s  live              0         0
        0:20:00      0.2s  live              0         0
        0:30:00      0.0s  live              0         0
        0:40:00      0.2s  live              0         0

        Delays                events  median     99%   worst
        New orders, split      4,572    0.3s   30.5s   32.0s
        New orders, one lane   4,572    0.3s  5m 38s  5m 39s
        Old orders, split      7,428   46.5s  1m 08s  1m 10s
        Old orders, one lane   7,428  2m 40s  5m 32s  5m 39s
        All orders, split     12,000   31.4s  1m 06s  1m 10s
        All orders, one lane  12,000  1m 38s  5m 37s  5m 39s

        Faults: 2 crashes, and 707 lost, 1,394 repeated and 725 late messages.
        The log held at most 8,823 entries at once, of 12,237 in all.

        """,
    }
  })
}

test "entries are dropped during a lull" with scenarios {
  arguments = "--rush-orders 1 --calm-orders 0 --events 8 --gap 10h --every 12h --retention 6h"
  with_tool(() => {
    expect run_command(arguments) == CommandResult {
      stdout: """
        1 order: 8 events took effect, each once and in sequence.
        Nothing before the cut was waiting, so the log wasn't split.

            Time  live lag  lanes  backlog #  parked +
         0:00:00      0.0s  live           0         0
        12:00:00      0.0s  live           0         0
        24:00:00      0.0s  live           0         0
        36:00:00      0.0s  live           0         0

        Delays                events  median   99%  worst
        New orders, split          0       -     -      -
        New orders, one lane       0       -     -      -
        Old orders, split          8    0.2s  0.4s   0.4s
        Old orders, one lane       8    0.2s  0.4s   0.4s

        Faults: 16 crashes, and 22 lost, 47 repeated and 23 late messages.
        The log held at most 2 entries at once, of 8 in all.

        """,
    }
  })
}

test "a log that held one entry says so" with scenarios {
  arguments = "--rush 0s --rush-orders 1 --calm-orders 0 --events 1 --repeats 0 --crashes 0 "
    + "--retention 8760h"
  with_tool(() => {
    expect run_command(arguments) == CommandResult {
      stdout: """
        1 order: 1 event took effect, each once and in sequence.
        Nothing before the cut was waiting, so the log wasn't split.

           Time  live lag  lanes  backlog #  parked +
        0:00:00      0.0s  live           0         0

        Delays                events  median   99%  worst
        New orders, split          0       -     -      -
        New orders, one lane       0       -     -      -
        Old orders, split          1    0.1s  0.1s   0.1s
        Old orders, one lane       1    0.1s  0.1s   0.1s

        Faults: 0 crashes, and 0 lost, 0 repeated and 0 late messages.
        The log held at most 1 entry at once, of 1 in all.

        """,
    }
  })
}

test "an empty log held no entries" with scenarios {
  arguments = "--rush-orders 0 --calm-orders 0 --retention 1s"
  with_tool(() => {
    expect run_command(arguments) == CommandResult {
      stdout: """
        0 orders: 0 events took effect, each once and in sequence.
        Nothing before the cut was waiting, so the log wasn't split.

           Time  live lag  lanes  backlog #  parked +
        0:00:00      0.0s  live           0         0

        Delays                events  median  99%  worst
        New orders, split          0       -    -      -
        New orders, one lane       0       -    -      -
        Old orders, split          0       -    -      -
        Old orders, one lane       0       -    -      -

        Faults: 0 crashes, and 0 lost, 0 repeated and 0 late messages.
        The log held at most 0 entries at once, of 0 in all.

        """,
    }
  })
}

// Returns what --retention adds to the end of the report.
fn retention_lines(arguments: Str, retention: Str) -> Text {
  dropping = run_command("{arguments} --retention {retention}")
  expect dropping.exit_code == 0
  dropping.stdout.strip_prefix(run_command(arguments).stdout) else panic("the report changed")
}

test "the report warns of entries that were kept past --retention" with scenarios {
  arguments = "--rush 3m --rush-orders 2000 --calm 40m --calm-orders 1000 --gap 20s --crashes 2 "
    + "--max-lag 45s --every 10m"
  with_tool(() => {
    expect retention_lines(arguments, "30s") == """
      The log held at most 2,290 entries at once, of 12,237 in all.
      It kept 5,142 entries past --retention, up to an age of 1m 10s. Dropping on time could lose events.

      """
  })
}

test "an entry that's kept through a crash counts, but a lull keeps none" with scenarios {
  arguments = "--rush-orders 1 --calm-orders 0 --events 8 --gap 10h --every 12h"
  with_tool(() => {
    expect retention_lines(arguments, "10s") == """
      The log held at most 1 entry at once, of 8 in all.
      It kept 5 entries past --retention, up to an age of 28.6s. Dropping on time could lose events.

      """
  })
}

test "an entry that was exactly as old as the retention wasn't kept past it" with scenarios {
  arguments =
    "--rush 0s --rush-orders 1 --calm-orders 0 --events 1 --repeats 0 --crashes 0 --loss 50"
  with_tool(() => {
    size_line = "The log held at most 1 entry at once, of 1 in all.\n"
    expect retention_lines(arguments, "2213084us") == size_line
    expect retention_lines(arguments, "2213083us")
      == size_line
        + "It kept 1 entry past --retention, up to an age of 2.2s. "
        + "Dropping on time could lose events.\n"
  })
}

test "a lag that reached the limit only while the live lane was down isn't denied" with scenarios {
  arguments = "--seed 436203 --rush 0s --rush-orders 1 --calm-orders 0 --events 1 --loss 0 "
    + "--late 70 --repeats 100 --crashes 1"
  options = each("--every 1s", "--every 1m")
  with_tool(() => {
    // The lag climbs past 19s, and nothing else in the report depends on the limit.
    under_limit = run_command("{arguments} {options} --max-lag 20s").stdout
    expect under_limit.lines()[1]
      == "The live lag never reached --max-lag, so the log wasn't split."
    expect run_command("{arguments} {options} --max-lag 3s") == CommandResult {
      stdout: under_limit.replace(
        "never reached --max-lag",
        "reached --max-lag only while the live lane was down",
      ),
    }

    expect retention_lines("{arguments} --max-lag 3s", "5s") == """
      The log held at most 2 entries at once, of 2 in all.
      It kept 2 entries past --retention, up to an age of 19.4s. Dropping on time could lose events.

      """
  })
}

test "a cut short of the log's end leaves the live lane some lag" with scenarios {
  arguments =
    "{small_sale} --cut 5000 --workers 1 --share 90 --crashes 2 --every 5m " + "--retention 1m"
  with_tool(() => {
    expect run_command(arguments) == CommandResult {
      stdout: """
        2,100 orders: 8,400 events took effect, each once and in sequence.
        The live lane skipped from position 1,908 to the cut at 5,000, and left that to 1 catch-up worker.
        Catch-up work got 577 of the 642 turns that both sides wanted. Its share is 90%.

           Time  live lag  lanes     backlog #  parked +
        0:00:00      0.0s  live              0         0
        0:02:00    1m 22s  live              0         0
        0:02:00     43.0s  live + 1      3,028         0  ##############################
        0:05:00      1.1s  live + 1          0     1,137  ++++++++++++
        0:05:55      0.1s  live              0         0
        0:10:00      0.1s  live              0         0

        Delays                events  median     99%   worst
        New orders, split      2,352    0.4s  1m 30s  1m 31s
        New orders, one lane   2,352  1m 35s  4m 48s  4m 51s
        Old orders, split      6,048  2m 31s  4m 04s  4m 05s
        Old orders, one lane   6,048  2m 32s  4m 48s  4m 51s

        Faults: 2 crashes, and 381 lost, 761 repeated and 418 late messages.
        The log held at most 4,417 entries at once, of 8,560 in all.
        It kept 4,200 entries past --retention, up to an age of 3m 42s. Dropping on time could lose events.

        """,
    }
  })
}

test "a cut that the live lane has passed still divides old orders from new" with scenarios {
  arguments = "{small_sale} --cut 1000 --crashes 0 --every 5m"
  with_tool(() => {
    expect run_command(arguments) == CommandResult {
      stdout: """
        2,100 orders: 8,400 events took effect, each once and in sequence.
        Nothing before the cut was waiting, so the log wasn't split.

           Time  live lag  lanes  backlog #  parked +
        0:00:00      0.0s  live           0         0
        0:05:00    3m 47s  live           0         0
        0:10:00      0.1s  live           0         0

        Delays                events  median     99%   worst
        New orders, split      5,992  2m 37s  4m 39s  4m 42s
        New orders, one lane   5,992  2m 37s  4m 39s  4m 42s
        Old orders, split      2,408   49.7s  4m 17s  4m 36s
        Old orders, one lane   2,408   49.7s  4m 17s  4m 36s

        Faults: 0 crashes, and 421 lost, 844 repeated and 450 late messages.

        """,
    }
  })
}

test "a cut at the very start has its own rows" with scenarios {
  arguments = "--rush 0s --rush-orders 10 --calm 1h --calm-orders 5 --events 1 --repeats 0 "
    + "--split-at 0s --workers 2 --crashes 0"
  with_tool(() => {
    expect run_command(arguments) == CommandResult {
      stdout: """
        15 orders: 15 events took effect, each once and in sequence.
        The live lane skipped from position 0 to the cut at 10, and left that to 2 catch-up workers.
        Catch-up work got 0 of the 0 turns that both sides wanted. Its share is 50%.

           Time  live lag  lanes     backlog #  parked +
        0:00:00      0.0s  live              0         0
        0:00:00      0.0s  live              0         0
        0:00:00      0.0s  live + 2         10         0  ##############################
        0:00:00      0.0s  live + 1          0         0
        0:00:00      0.0s  live              0         0

        Delays                events  median   99%  worst
        New orders, split          5    0.2s  0.3s   0.3s
        New orders, one lane       5    0.2s  0.3s   0.3s
        Old orders, split         10    0.3s  0.4s   0.4s
        Old orders, one lane      10    0.2s  0.4s   0.4s

        Faults: 0 crashes, and 10 lost, 0 repeated and 11 late messages.

        """,
    }
  })
}

test "a second cut adds to the work of lanes that are open" with scenarios {
  arguments = "--rush 5s --rush-orders 12 --calm 1m --calm-orders 6 --events 2 --gap 3s "
    + "--capacity 1 --workers 2 --share 60 --crashes 0 --max-lag 2s --every 1m"
  with_tool(() => {
    expect run_command(arguments) == CommandResult {
      stdout: """
        18 orders: 36 events took effect, each once and in sequence.
        The live lane made 2 cuts, and left 16 entries to 2 catch-up workers.
        Catch-up work got 9 of the 16 turns that both sides wanted. Its share is 60%.

        Cut     time  from  to
          1  0:00:03     3  10
          2  0:00:05    10  19

           Time  live lag  lanes     backlog #  parked +
        0:00:00      0.0s  live              0         0
        0:00:03      2.0s  live              0         0
        0:00:03      0.0s  live + 2          7         0  ##############
        0:00:05      2.0s  live + 2          4         2  ########++++
        0:00:05      0.0s  live + 2         13         2  ##########################++++
        0:00:21      0.0s  live + 1          0         2  ++++
        0:00:24      0.0s  live              0         0
        0:01:00      0.0s  live              0         0

        Delays                events  median    99%  worst
        New orders, split         12    0.3s   1.6s   1.6s
        New orders, one lane      12    0.3s   2.6s   2.6s
        Old orders, split         24    7.9s  18.7s  18.7s
        Old orders, one lane      24    7.7s  16.2s  16.2s
        All orders, split         36    2.9s  18.7s  18.7s
        All orders, one lane      36    3.8s  16.2s  16.2s

        Faults: 0 crashes, and 10 lost, 18 repeated and 12 late messages.

        """,
    }
  })
}

test "a later cut reopens the lanes, and the log keeps what they need" with scenarios {
  arguments = "--rush 5s --rush-orders 12 --calm 1m --calm-orders 6 --events 2 --gap 3s "
    + "--capacity 1 --workers 2 --share 60 --crashes 1 --max-lag 4s --every 1m "
    + "--retention 5s"
  with_tool(() => {
    expect run_command(arguments) == CommandResult {
      stdout: """
        18 orders: 36 events took effect, each once and in sequence.
        The live lane made 3 cuts, and left 22 entries to 2 catch-up workers.
        Catch-up work got 10 of the 17 turns that both sides wanted. Its share is 60%.

        Cut     time  from  to
          1  0:00:05     6  22
          2  0:00:38    27  30
          3  0:00:44    30  33

           Time  live lag  lanes     backlog #  parked +
        0:00:00      0.0s  live              0         0
        0:00:05      4.0s  live              0         0
        0:00:05      0.0s  live + 2         15         0  ##############################
        0:00:21      0.0s  live + 1          0         2  ++++
        0:00:24      0.0s  live              0         0
        0:00:38      4.0s  live              0         0
        0:00:38      0.0s  live + 2          3         0  ######
        0:00:44      4.0s  live + 2          3         0  ######
        0:00:44      0.0s  live + 2          6         0  ############
        0:00:54      0.0s  live + 1          1         0  ##
        0:00:55      0.6s  live              0         0
        0:01:00      0.0s  live              0         0

        Delays                events  median    99%  worst
        New orders, split          4    1.5s   3.9s   3.9s
        New orders, one lane       4    6.3s   8.9s   8.9s
        Old orders, split         32    9.4s  17.1s  17.1s
        Old orders, one lane      32    9.5s  24.8s  24.8s
        All orders, split         36    8.8s  17.1s  17.1s
        All orders, one lane      36    8.6s  24.8s  24.8s

        Faults: 1 crash, and 8 lost, 17 repeated and 11 late messages.
        The log held at most 21 entries at once, of 38 in all.
        It kept 21 entries past --retention, up to an age of 15.0s. Dropping on time could lose events.

        """,
    }
  })
}

test "a share that leaves the live lane nothing is refused" with scenarios {
  with_tool(() => {
    expect run_command("--share 100")
      == CommandResult { exit_code: 2, stderr: "lanes: --share must be 1 to 99 (see --help)\n" }
  })
}
