// Words and lays out what the command prints.
import unicode
import ./delays { Delays, Summary }
import ./log_usage { LogUsage }
import ./outcome { Outcome }
import ./sale { Sale }
import ./simulation { CutRule }
import ./timeline { Cut, Snapshot }

const bar_width = 30

// `split` is the run that followed the rule, and `one_lane` is of the same sale with no cuts.
pub fn render(sale: Sale, rule: CutRule, split: Outcome, one_lane: Delays) -> Text {
  var sections: List<Text> = [describe_sale(sale, rule, split)]
  if rule is :on_lag(_) and not split.cuts.is_empty() { sections.push(cut_table(split.cuts)) }
  sections.push(timeline_table(split.snapshots))
  sections.push(delay_table(rule, split.delays, one_lane))
  sections.push(describe_faults(split) + (split.log_usage.map(describe_log_usage) else ""))
  sections.join("\n")
}

fn clock_time(time: Duration) -> Text {
  seconds = time.seconds()
  "{seconds / 3600}:{(seconds / 60 % 60).zero_pad(2)}:{(seconds % 60).zero_pad(2)}"
}

// Keeps the two largest units, and rounds down.
fn short_duration(duration: Duration) -> Text {
  seconds = duration.seconds()
  if duration < 1m { return "{seconds}.{duration.ms() % 1000 / 100}s" }
  if duration < 1h { return "{seconds / 60}m {(seconds % 60).zero_pad(2)}s" }
  "{seconds / 3600}h {(seconds / 60 % 60).zero_pad(2)}m"
}

fn describe_sale(sale: Sale, rule: CutRule, split: Outcome) -> Text {
  orders = (sale.rush_orders + sale.calm_orders).with_noun("order", "orders")
  events = split.effect_count.with_noun("event", "events")
  opening = "{orders}: {events} took effect, each once and in sequence.\n"

  backlog = split.cuts.first()?.backlog
    else return opening + match rule {
      :planned(_) => "Nothing before the cut was waiting, so the log wasn't split.\n"
      :on_lag(_) if split.has_reached_max_lag =>
        "The live lag reached --max-lag only while the live lane was down, "
          + "so the log wasn't split.\n"
      :on_lag(_) => "The live lag never reached --max-lag, so the log wasn't split.\n"
    }

  handed_over = match rule {
    :planned(_) => "skipped from position {backlog.start.with_commas()} to the cut at "
      + "{backlog.cut.with_commas()}, and left that"
    :on_lag(_) => {
      cuts = split.cuts.size.with_noun("cut", "cuts")
      entry_count = split.cuts.sum(made => made.backlog.cut - made.backlog.start)
      "made {cuts}, and left {entry_count.with_noun("entry", "entries")}"
    }
  }

  workers = backlog.lane_count.with_noun("catch-up worker", "catch-up workers")
  contested = split.share.contested_turns.with_noun("turn", "turns")
  opening
    + "The live lane {handed_over} to {workers}.\n"
    + "Catch-up work got {split.share.catch_up_turns.with_commas()} of the {contested} "
    + "that both sides wanted. Its share is {split.share.percent}%.\n"
}

fn cut_table(cuts: [Cut]) -> Text {
  var rows: List<List<Text>> = [["Cut", "time", "from", "to"]]
  for index, made in cuts {
    rows.push([
      (index + 1).with_commas(),
      clock_time(made.at),
      made.backlog.start.with_commas(),
      made.backlog.cut.with_commas(),
    ])
  }

  unicode.format_table(rows, [:right, :right, :right, :right])
}

fn timeline_table(snapshots: [Snapshot]) -> Text {
  most = snapshots.map(snapshot => snapshot.backlog_count + snapshot.parked_count).max() else 0
  var rows: List<List<Text>> = [["Time", "live lag", "lanes", "backlog #", "parked +"]]
  for snapshot in snapshots {
    rows.push([
      clock_time(snapshot.at),
      short_duration(snapshot.live_lag),
      if snapshot.open_lanes == 0 { "live" } else { "live + {snapshot.open_lanes}" },
      snapshot.backlog_count.with_commas(),
      snapshot.parked_count.with_commas(),
      bar("#", snapshot.backlog_count, most) + bar("+", snapshot.parked_count, most),
    ])
  }

  unicode.format_table(rows, [:right, :right, :left, :right, :right])
}

// Rounds up, so that only nothing is drawn as nothing.
fn bar(mark: Str, count: Size, most: Size) -> Text {
  if count == 0 { "" } else { mark.repeat((count * bar_width).ceil_div(most)) }
}

fn delay_table(rule: CutRule, split: Delays, one_lane: Delays) -> Text {
  var rows: List<List<Text>> = [
    ["Delays", "events", "median", "99%", "worst"],
    delay_row("New orders, split", split.new_orders),
    delay_row("New orders, one lane", one_lane.new_orders),
    delay_row("Old orders, split", split.old_orders),
    delay_row("Old orders, one lane", one_lane.old_orders),
  ]

  // Old and new move with the last cut, so only these rows compare fairly between runs.
  if rule is :on_lag(_) {
    rows.push(delay_row("All orders, split", split.all_orders))
    rows.push(delay_row("All orders, one lane", one_lane.all_orders))
  }

  unicode.format_table(rows, [:left, :right, :right, :right, :right])
}

fn delay_row(label: Str, delays: Summary?) -> List<Text> {
  summary = delays else return [label, "0", "-", "-", "-"]
  [
    label,
    summary.event_count.with_commas(),
    short_duration(summary.median),
    short_duration(summary.p99),
    short_duration(summary.worst),
  ]
}

fn describe_faults(split: Outcome) -> Text {
  counts = split.fault_counts
  "Faults: {counts.crashes.with_noun("crash", "crashes")}, "
    + "and {counts.lost.with_commas()} lost, {counts.repeated.with_commas()} repeated "
    + "and {counts.late.with_commas()} late messages.\n"
}

fn describe_log_usage(usage: LogUsage) -> Text {
  size_line = "The log held at most {usage.most_held.with_noun("entry", "entries")} at once, "
    + "of {usage.entry_count.with_commas()} in all.\n"
  if usage.overdue_count == 0 { return size_line }

  size_line
    + "It kept {usage.overdue_count.with_noun("entry", "entries")} past --retention, "
    + "up to an age of {short_duration(usage.greatest_overdue_age)}. "
    + "Dropping on time could lose events.\n"
}

expect clock_time(26h + 5m + 9.9s) == "26:05:09"
expect short_duration(0s) == "0.0s"
expect short_duration(59_999ms) == "59.9s"
expect short_duration(1m) == "1m 00s"
expect short_duration(1h - 1us) == "59m 59s"
expect short_duration(26h + 5m + 59s) == "26h 05m"
