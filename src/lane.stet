// The live consumer's saved record of one catch-up lane. Parking and closing are both decided on
// that one node, so an event can't be on its way to a lane at the moment that the lane closes.
must only panic explicitly

import ./events { Event }

pub type Lane {
  pub readonly parked: List<Event> = [],  // All that were ever parked, oldest first.
  pub readonly finished_count: Size = 0,  // How many of them the worker has reported done.
  pub readonly is_closed: Bool = false,
}
  claim @finished_count <= @parked.size

  // Nothing is parked for a closed lane, and it never reopens.
  claim if @is_closed { @finished_count == @parked.size }
  claim every method {
    if old @is_closed { @is_closed }
  }

pub fn Lane.new() -> Lane { Lane {} }

pub fn Lane.waiting_count(self) -> Size { @parked.size - @finished_count }

pub fn Lane.park(edit self, event: Event) {
  proved require not @is_closed
  claim self == Lane { ..old self, parked: old @parked + [event] }

  @parked.push(event)
}

// Takes the worker's word that its backlog is done, and so are the first `finished_count` parked
// events. A late report can't close the lane, since it doesn't count what was parked after it.
pub fn Lane.on_report(edit self, finished_count: Size) {
  require finished_count <= @parked.size
  claim @is_closed == (old @is_closed or finished_count == @parked.size)
  claim @parked == old @parked
  claim @finished_count == max(old @finished_count, finished_count)

  @finished_count = max(@finished_count, finished_count)
  if finished_count == @parked.size { @is_closed = true }
}
