// The live consumer's saved record of one catch-up lane. Parking and closing are both decided on
// that one node, so an event can't be on its way to a lane at the moment that the lane closes.
must only panic explicitly

import ./events { Event }
import ./log { Batch, Fetch, Round, is_complete, is_excerpt, read_batch }

pub type Lane {
  pub readonly parked: List<Event> = [],  // All that were ever parked, oldest first.
  pub readonly finished_count: Size = 0,  // How many of them the worker has reported done.
  pub readonly is_closed: Bool = false,
  pub readonly opened_in: Round = 0,  // When it last opened, which is where its worker starts.
  pub readonly parked_ends: List<Size> = [],  // How many had been parked when each round ended.
}
  claim @finished_count <= @parked.size
  claim @opened_in <= @parked_ends.size
  claim every round, end in @parked_ends {
    end <= @parked.size and every earlier in 0..round { @parked_ends[earlier] <= end }
  }

  // Nothing is parked for a closed lane, and only a cut reopens it.
  claim if @is_closed { @finished_count == @parked.size }
  claim every method except [start_round] {
    if old @is_closed { @is_closed }
  }

pub fn Lane.new() -> Lane { Lane {} }

pub fn Lane.waiting_count(self) -> Size { @parked.size - @finished_count }

pub fn Lane.last_round(self) -> Round { @parked_ends.size }

// A round's parked events are those from its start up to its end. The last round's end still moves.
pub fn Lane.parked_start(self, round: Round) -> Size {
  if round == 0 { 0 } else { @parked_end(round - 1) }
}

pub fn Lane.parked_end(self, round: Round) -> Size {
  if round < @last_round() { @parked_ends[round] } else { @parked.size }
}

// Stops at the end of the fetch's round, since later events may have to wait for a later backlog.
pub fn Lane.read_parked(self, fetch: Fetch) -> Batch {
  claim is_excerpt(result, @parked)
  claim if fetch.assignment is none { is_complete(result, @parked, none) }
  claim result.next <= max(result.from, @parked_end(fetch.round)) and result.round == fetch.round

  read_batch(@parked[..@parked_end(fetch.round)], fetch)
}

// The lane is open in the round after `earlier`'s last, and has all that it had then.
pub spec fn Lane.follows(self, earlier: Lane) -> Bool {
  not @is_closed
    and @parked == earlier.parked
    and @finished_count == earlier.finished_count
    and @parked_ends == earlier.parked_ends + [earlier.parked.size]
    and @opened_in == if earlier.is_closed { @parked_ends.size } else { earlier.opened_in }
}

// A cut has given the lane another backlog.
pub fn Lane.start_round(edit self) {
  claim @follows(old self)

  @parked_ends.push(@parked.size)
  if @is_closed { @opened_in = @last_round() }
  @is_closed = false
}

pub fn Lane.park(edit self, event: Event) {
  proved require not @is_closed
  claim self == Lane { ..old self, parked: old @parked + [event] }

  @parked.push(event)
}

// Takes the worker's word that its backlogs are done up to this round's, and so are the first
// `finished_count` parked events. A late report can't close the lane, since it doesn't count what
// was cut or parked after it.
pub fn Lane.on_report(edit self, round: Round, finished_count: Size) {
  require finished_count <= @parked.size
  claim @is_closed
    == (old @is_closed or (round == @last_round() and finished_count == @parked.size))
  claim @parked == old @parked
  claim @finished_count == max(old @finished_count, finished_count)

  @finished_count = max(@finished_count, finished_count)
  if round == @last_round() and finished_count == @parked.size { @is_closed = true }
}
