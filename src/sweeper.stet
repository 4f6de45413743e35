// Has the log drop each entry when it's old enough, or else as soon as its consumer is past it.
import ./cluster { Cluster }
import ./log { LaneNumber, Position }
import ./sale { Arrival }

pub type Retention = Duration where 1s <= it <= 8760h, "must be from 1s to 8760h, which is a year"

// Both figures include repeats.
pub data LogSize { most_held: Size = 0, entry_count: Size = 0 }

// The entries that were older than the retention when their consumers got past them.
pub data Overdue { entry_count: Size = 0, greatest_age: Duration = 0s }

pub type Sweeper {
  pub readonly retention: Retention,
  pub readonly log_size: LogSize = LogSize {},
  pub readonly overdue: Overdue = Overdue {},
  pub readonly next: Position = 0,  // Each entry before this was dropped, or is kept for a worker.
  dropped_count: Size = 0,
  live_checkpoint: Position = 0,                   // As it was at the last sweep.
  kept: Map<LaneNumber, Deque<Position>> = Map(),  // Oldest first, as the worker reads them.
}
  claim every _, positions in @kept {
    every position in positions { position < @next }
  }

pub fn Sweeper.new(retention: Retention) -> Sweeper { Sweeper { retention } }

// Counts an entry that's arriving. What's due by then has to have been dropped first.
pub fn Sweeper.note_arrival(edit self) {
  entry_count = @log_size.entry_count + 1
  most_held = max(@log_size.most_held, entry_count - @dropped_count)
  @log_size = LogSize { most_held, entry_count }
}

// Notes the age of an entry that its consumer has only just got past.
fn Sweeper.note_passed(edit self, age: Duration) {
  if age <= @retention { return }

  @overdue.entry_count += 1
  @overdue.greatest_age = max(@overdue.greatest_age, age)
}

// Goes through the entries that are old enough by this time, as far as the live lane has got. It
// has to be called as soon as the live lane gets further.
pub fn Sweeper.sweep(edit self, edit cluster: Cluster, arrivals: [Arrival], time: Duration) {
  end = cluster.live.window.checkpoint()
  while @next < end and time - arrivals[@next].at >= @retention {
    if cluster.drop(@next) {
      @dropped_count += 1

      // One that was passed before it came of age wasn't kept, even if a lull has made it older.
      if @next >= @live_checkpoint { @note_passed(time - arrivals[@next].at) }
    } else {
      backlog = cluster.live.backlogs.last() else panic("only a cut leaves an entry to a worker")
      @kept.get_or_insert(backlog.lane_of(cluster.log[@next].order), Deque()).push_back(@next)
    }

    @next += 1
  }

  @live_checkpoint = end
}

// Drops what was kept for this lane's worker, as far as that has got. It has to be called as soon
// as the worker gets further.
pub fn Sweeper.sweep_lane(
  edit self,
  edit cluster: Cluster,
  arrivals: [Arrival],
  now: Duration,
  lane: LaneNumber,
) {
  while @kept.get(lane)?.first() is some(position) and cluster.drop(position) {
    @kept[lane].pop_front()
    @dropped_count += 1
    @note_passed(now - arrivals[position].at)
  }
}
