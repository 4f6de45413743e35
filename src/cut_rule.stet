// When the simulator cuts the log.
part of simulation

pub type MaxLag = Duration where 1s <= it <= 8760h, "must be from 1s to 8760h, which is a year"

// The log has to reach `cut` by `at`.
pub data Plan { at: Duration, cut: Position }

pub type CutRule =
  | planned(Plan)   // Once, at a time and a position that were chosen beforehand.
  | on_lag(MaxLag)  // After the log's newest entry, whenever the live lane is this far behind.

// Returns how long the live lane's oldest unsettled entry has been in the log.
pub fn live_lag(cluster: Cluster, arrivals: [Arrival], now: Duration) -> Duration {
  oldest = cluster.live.window.checkpoint()
  if oldest < cluster.log.size { now - arrivals[oldest].at } else { 0s }
}

// It's the live lane that cuts, so a cut that's due has to wait until that is up.
fn Simulation.cut_if_due(edit self) {
  rule = @setup.cut_rule else return
  match rule {
    :planned(plan) => if not @is_plan_done and @now >= plan.at and @is_up(:consumer(:live)) {
      @cluster.split(plan.cut, @setup.lane_count)
      @is_plan_done = true
    }
    :on_lag(max_lag) => if live_lag(@cluster, @arrivals, @now) >= max_lag {
      @has_reached_max_lag = true
      if @is_up(:consumer(:live)) { @cluster.split(@cluster.log.size, @setup.lane_count) }
    }
  }
}
