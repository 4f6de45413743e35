// Has the log drop each entry as soon as it's old enough and its consumer is past it. Either may
// come last, so the simulation calls the sweeper in two places:
// - `follow_clock`, when time has passed and before anything else happens. What that drops was
//   passed while it was young, so it's never overdue, however far the clock has jumped.
// - `follow_consumer`, when a consumer has had a message, since nothing else gets it past an entry.
//   What that drops was kept for the consumer until now.
//
// A cut needs no call. It only changes whom an entry is kept for, which `follow_clock` finds out
// before any worker has had a message.
import ./cluster { Cluster }
import ./log { LaneNumber, Position }
import ./log_usage { LogUsage }
import ./messages { Consumer }
import ./sale { Arrival }

pub type Retention = Duration where 1s <= it <= 8760h, "must be from 1s to 8760h, which is a year"

pub type Sweeper {
  pub readonly retention: Retention,
  pub readonly usage: LogUsage = LogUsage {},
  pub readonly next: Position = 0,  // Each entry before this was dropped, or is kept for a worker.
  kept: Map<LaneNumber, Deque<Position>> = Map(),  // Oldest first, as the worker reads them.
}
  claim every _, positions in @kept {
    every position in positions { position < @next }
  }

pub fn Sweeper.new(retention: Retention) -> Sweeper { Sweeper { retention } }

// Counts the entries that have arrived since the last call, and drops those that have come of age.
// It takes them in the order of their times, so as to find the most that the log held in between.
pub fn Sweeper.follow_clock(edit self, edit cluster: Cluster, arrivals: [Arrival], now: Duration) {
  claim every position in old @next..@next {
    position < arrivals.size and now - arrivals[position].at >= @retention
  }

  claim every position: Int {
    if cluster.dropped.has(position) {
      (old cluster.dropped).has(position) or 0 <= position < @next
    }
  }

  while arrivals.get(@usage.entry_count) is some(arrival) and arrival.at <= now {
    @drop_old_entries(edit cluster, arrivals, arrival.at)
    @usage.note_arrival()
  }

  @drop_old_entries(edit cluster, arrivals, now)
}

// Drops what was kept for this consumer, as far as it has got.
pub fn Sweeper.follow_consumer(
  edit self,
  edit cluster: Cluster,
  arrivals: [Arrival],
  now: Duration,
  consumer: Consumer,
) {
  match consumer {
    :live => while @is_next_old(arrivals, now) and cluster.drop(@next) is :dropped {
      @usage.note_release(now - arrivals[@next].at, @retention)
      @next += 1
    }
    :worker(lane) => {
      edit positions = @kept.get(lane) else return
      while positions.first() is some(position) and cluster.drop(position) is :dropped {
        @usage.note_release(now - arrivals[position].at, @retention)
        positions.pop_front()
      }
    }
  }
}

fn Sweeper.is_next_old(self, arrivals: [Arrival], time: Duration) -> Bool {
  @next < arrivals.size and time - arrivals[@next].at >= @retention
}

// It's inline because runs are slower otherwise, even those with no retention.
inline fn Sweeper.drop_old_entries(
  edit self,
  edit cluster: Cluster,
  arrivals: [Arrival],
  time: Duration,
) {
  while @is_next_old(arrivals, time) {
    match cluster.drop(@next) {
      :dropped => @usage.note_drop()
      :kept_for(:worker(lane)) => @kept.get_or_insert(lane, Deque()).push_back(@next)
      :kept_for(:live) => return  // It needs all the later ones too.
    }

    @next += 1
  }
}
