// These run the real main on a simulated machine.
import server/scenarios { CommandResult, run_command }

const small_sale =
  "--rush 1m --rush-orders 1500 --calm 10m --calm-orders 600 --gap 30s --split-at 2m"

fn with_tool(scene: fn()) { scenarios.run(main, autostart: false, scene) }

// Returns the number of events and the median delay in one row of the table of delays.
fn delay_row(output: Str, label: Str) -> (Text, Text) {
  row = output.lines().first_where(line => line.starts_with(label)) else panic("no such row")
  cells = row.split_text("  ").filter(cell => not cell.is_blank())
  (cells[1].trim(), cells[2].trim())
}

test "the split takes new orders' delays from minutes to under a second" with scenarios {
  with_tool(() => {
    output = run_command("{small_sale} --crashes 0").stdout
    expect output.starts_with("2,100 orders: 8,400 events took effect, each once and in sequence.")

    (split_count, split_median) = delay_row(output, "New orders, split")
    (single_count, single_median) = delay_row(output, "New orders, one lane")
    expect split_count == single_count
    expect split_median.starts_with("0.") and single_median.contains("m ")
  })
}

test "a seed repeats its run, and another seed doesn't" with scenarios {
  with_tool(() => {
    first = run_command("{small_sale} --seed 5")
    expect first.exit_code == 0 and first.stdout.contains("Faults: 20 crashes")
    expect run_command("{small_sale} --seed 5") == first
    expect run_command("{small_sale} --seed 6") != first
  })
}

test "the cut goes where it's asked, unless the consumer has passed it" with scenarios {
  with_tool(() => {
    expect run_command("{small_sale} --cut 5000").stdout.contains("to the cut at 5,000,")
    expect run_command("{small_sale} --cut 1").stdout.contains("the log wasn't split")
  })
}

test "a sale with no orders has no delays" with scenarios {
  with_tool(() => {
    expect run_command("--rush-orders 0 --calm-orders 0") == CommandResult {
      stdout: """
        0 orders: 0 events took effect, each once and in sequence.
        Nothing before the cut was waiting, so the log wasn't split.

           Time  live lag  lanes  backlog #  parked +
        0:00:00      0.0s  live           0         0

        Delays                events  median  99%  worst
        New orders, split          0       -    -      -
        New orders, one lane       0       -    -      -
        Old orders, split          0       -    -      -
        Old orders, one lane       0       -    -      -

        Faults: 0 crashes, and 0 lost, 0 repeated and 0 late messages.

        """,
    }
  })
}

test "a cut past the end of the log is refused" with scenarios {
  with_tool(() => {
    expect run_command("--rush-orders 3 --calm-orders 0 --events 1 --repeats 0 --cut 4")
      == CommandResult {
        exit_code: 2,
        stderr: "lanes: --cut is past the log's end, which is 3 at --split-at (see --help)\n",
      }
  })
}

test "options that could never finish are refused" with scenarios {
  arguments = each("--loss 100", "--capacity 0", "--workers 0", "--share 0")
  with_tool(() => {
    result = run_command(arguments)
    expect result.exit_code == 2 and result.stdout == ""
  })
}
