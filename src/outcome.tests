import ./sale { Sale, logged_by }
import ./simulation { Faults, Plan }

const swamped = Sale {
  rush: 10s,
  rush_orders: 400,
  calm: 3m,
  calm_orders: 100,
  events_per_order: 4,
  longest_gap: 20s,
  repeat_percent: 5,
}

test "the timeline shows the lanes open, shrink and close one by one" {
  var rng = random.new(each(1..=5))
  arrivals = swamped.arrivals(edit rng)
  plan = Plan { at: 20s, cut: logged_by(arrivals, 20s), lane_count: 3 }
  faults = Faults { loss_percent: 2, repeat_percent: 5, late_percent: 2, crashes: 2 }
  setup = Setup { capacity: 30, share: 50, faults, plan }
  snapshots = simulate_sale(arrivals, plan.cut, setup, 5s, rng).snapshots

  var open_lanes = snapshots.map(snapshot => snapshot.open_lanes)
  open_lanes.dedup()
  expect open_lanes == [0, 3, 2, 1, 0]

  while_split = snapshots.filter(snapshot => snapshot.open_lanes > 0)
  expect while_split[0].backlog_count > 0
  expect while_split.map(snapshot => snapshot.backlog_count).reversed().is_sorted()
  expect while_split.any(snapshot => snapshot.parked_count > 0)

  for snapshot in snapshots {
    if snapshot.open_lanes == 0 { expect snapshot.backlog_count + snapshot.parked_count == 0 }
  }
}
