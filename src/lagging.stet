// Why the live lane never lags by much more than its limit. None of this runs.
//
// The agenda always has a tick that comes soon enough, and the clock can't pass it. That tick cuts
// if it has to, and books another that comes soon enough. Times here are in microseconds, since
// arithmetic on a Duration is clamped.
part of simulation

// If the live lane will have been up for a tenth of a second at this time, no entry from its
// checkpoint on will be older than the limit plus that tenth.
pub spec fn Simulation.is_within_lag_at(self, time: Duration) -> Bool {
  some(:on_lag(max_lag)) = @setup.cut_rule else return true
  if @down_until.get(:consumer(:live)) is some(back_at)
      and time.micros() < back_at.micros() + 100_000 {
    return true
  }

  every position, arrival in @arrivals {
    if position >= @cluster.live.window.checkpoint() {
      time.micros() - arrival.at.micros() <= max_lag.micros() + 100_000
    }
  }
}

// A crash may change when the live lane is back, but it can't be back before the very next tick.
spec fn Simulation.is_soon_enough(self, tick_at: Duration) -> Bool {
  some(:on_lag(max_lag)) = @setup.cut_rule else return true
  oldest = @arrivals.get(@cluster.live.window.checkpoint()) else return true
  tick_at.micros() - oldest.at.micros() <= max_lag.micros() + 100_000
    or (tick_at.micros() <= @now.micros() + 100_000
      and @down_until.get(:consumer(:live)) is some(back_at)
      and tick_at.micros() < back_at.micros() + 100_000)
}

pub spec fn Simulation.will_tick_in_time(self) -> Bool {
  any appointment in @agenda.items() {
    appointment.action is :tick and @is_soon_enough(appointment.at)
  }
}
