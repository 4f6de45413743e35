// The small sales and setups that the simulation's tests share.
import random { Rng }
import ./events { Event }
import ./log { LaneCount, Position }
import ./sale { Arrival, Percent, Sale, logged_by, random_duration }
import ./simulation { Faults, MaxLag, Plan, Setup }

pub const tiny_sale = Sale {
  rush: 1s,
  rush_orders: 15,
  calm: 10s,
  calm_orders: 5,
  events_per_order: 3,
  longest_gap: 3s,
  repeat_percent: 10,
}

// Each order has one event.
pub fn orders_at_once(count: Size) -> List<Arrival> {
  List.filled_by(count, order => Arrival { at: 0s, event: Event { order, number: 1 } })
}

// The command's defaults, but for its crashes.
pub const usual_faults = Faults { loss_percent: 1, repeat_percent: 2, late_percent: 1 }

pub type Rough = Int where 0 <= it <= 40

// Faults for a test to generate, which are bad but still let a sale end soon.
pub data RoughFaults {
  loss_percent: Rough,
  repeat_percent: Rough,
  late_percent: Rough,
  crashes: Rough,
}

pub fn RoughFaults.faults(self) -> Faults {
  Faults {
    loss_percent: @loss_percent,
    repeat_percent: @repeat_percent,
    late_percent: @late_percent,
    crashes: @crashes,
  }
}

// The store is slow enough for a tiny sale to swamp it. The other setups build on this one.
pub fn no_cuts(faults: Faults = Faults {}) -> Setup {
  Setup { capacity: 10, share: 50, faults, lane_count: 1, cut_rule: none }
}

pub fn one_cut(
  at: Duration,
  cut: Position,
  lane_count: LaneCount,
  faults: Faults = Faults {},
) -> Setup {
  Setup { ..no_cuts(faults), lane_count, cut_rule: :planned(Plan { at, cut }) }
}

pub fn cuts_on_lag(max_lag: MaxLag, lane_count: LaneCount, faults: Faults = Faults {}) -> Setup {
  Setup { ..no_cuts(faults), lane_count, cut_rule: :on_lag(max_lag) }
}

// Cuts once, many times or never.
pub fn random_cuts(arrivals: [Arrival], faults: Faults, edit rng: Rng) -> Setup {
  lane_count = rng.between(1, 4)
  match rng.below(3) {
    0 => one_cut(2s, logged_by(arrivals, 2s), lane_count, faults)
    1 => cuts_on_lag(random_duration(edit rng, 1s, 4s), lane_count, faults)
    else => no_cuts(faults)
  }
}

// The part is this percentage of the whole, give or take two points.
pub fn is_about(percent: Percent, part: Size, whole: Size) -> Bool {
  (100 * part - percent * whole).abs() <= 2 * whole
}
