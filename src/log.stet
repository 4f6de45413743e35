// The event log, and the batches that consumers read it in. It survives crashes, and an entry keeps
// its position when others are dropped. It may hold an event twice, but it first holds each order's
// events in sequence.
must only panic explicitly

import bitset { BitSet }
import ./events { Event, OrderId }

pub type Position = Size

// Each event comes somewhere after its predecessor.
pub spec fn is_in_sequence(log: [Event]) -> Bool {
  every position, event in log {
    event.number == 1 or any at, earlier in log { at < position and earlier.precedes(event) }
  }
}

pub data Entry { position: Position, event: Event }

// Catch-up lanes are numbered from 0, and each has one worker.
pub type LaneNumber = Size
pub type LaneCount = Int where 1 <= it <= 100

// Each cut starts a round of catch-up work: its backlog, and then what's parked until the next cut.
// Rounds are numbered from 0.
pub type Round = Size

// The positions from `start` up to `cut`, which the live lane skips and leaves to catch-up lanes.
pub data Backlog { start: Position, cut: Position, lane_count: LaneCount }

// All of an order's events go to one lane, which keeps them in sequence.
pub fn Backlog.lane_of(self, order: OrderId) -> LaneNumber {
  claim result < @lane_count

  order % @lane_count
}

// One catch-up lane's part of the backlog.
pub data Assignment { backlog: Backlog, lane: LaneNumber }

// Asks for up to `limit` entries. With an assignment, that's only its lane's, up to the cut. A
// worker also says which round it's in, and the answer repeats that.
pub data Fetch { from: Position, limit: Size, assignment: Assignment? = none, round: Round = 0 }

// Everything that was asked for between `from` and `next`.
pub data Batch { from: Position, next: Position, entries: List<Entry>, round: Round = 0 }

fn is_wanted(assignment: Assignment?, event: Event) -> Bool {
  part = assignment else return true
  part.backlog.lane_of(event.order) == part.lane
}

pub spec fn is_assigned(entry: Entry, part: Assignment) -> Bool {
  entry.position < part.backlog.cut and part.backlog.lane_of(entry.event.order) == part.lane
}

// The batch leaves out nothing that was asked for, and doesn't skip past the end of the events.
pub spec fn is_complete(batch: Batch, events: [Event], assignment: Assignment?) -> Bool {
  batch.from <= batch.next <= max(batch.from, events.size) and every position, event in events {
    if batch.from <= position < batch.next and is_wanted(assignment, event) {
      batch.entries.has(Entry { position, event })
    }
  }
}

pub spec fn Entry.is_in(self, events: [Event]) -> Bool {
  @position < events.size and events[@position] == @event
}

// The batch makes nothing up, and is in the order of the events.
pub spec fn is_excerpt(batch: Batch, events: [Event]) -> Bool {
  batch.from <= batch.next and every at, entry in batch.entries {
    entry.is_in(events)
      and batch.from <= entry.position < batch.next
      and every earlier in 0..at { batch.entries[earlier].position < entry.position }
  }
}

// A batch stops short of a dropped entry. If it went past one, it would say that nothing was there.
pub fn read_batch(events: [Event], fetch: Fetch, dropped: BitSet = BitSet.new()) -> Batch {
  claim is_complete(result, events, fetch.assignment)
  claim is_excerpt(result, events)
  claim result.round == fetch.round
  claim if fetch.assignment is some(part) {
    every entry in result.entries { is_assigned(entry, part) }
  }

  // It holds nothing that was dropped, and nothing else makes it stop early.
  claim every entry in result.entries { not dropped.has(entry.position) }
  claim result.entries.size == fetch.limit
    or result.next >= events.size
    or (fetch.assignment is some(part) and result.next >= part.backlog.cut)
    or (dropped.has(result.next) and is_wanted(fetch.assignment, events[result.next]))

  end = if fetch.assignment is some(part) {
    min(part.backlog.cut, events.size)
  } else {
    events.size
  }

  var next = fetch.from, entries = List<Entry>()
  while next < end and entries.size < fetch.limit {
    event = events[next]
    if is_wanted(fetch.assignment, event) {
      if dropped.has(next) { break }
      entries.push(Entry { position: next, event })
    }

    next += 1
  }

  Batch { from: fetch.from, next, entries, round: fetch.round }
}
