// The entries that a consumer has in hand. It works on several orders at once, but on only the
// oldest entry of each, so that an order's events are settled in sequence.
must only panic explicitly

import ./events { Event }
import ./log { Batch, Entry, Fetch, Position }

const window_size = 8

// How long to wait for an answer before asking again.
pub const retry_interval = 1s

// How long to wait after a fetch that found nothing new. If it asked again at once, each repeat of
// an empty batch would start another endless round of fetches.
const idle_interval = 100ms

pub data Slot {
  entry: Entry,
  is_cleared: Bool = false,  // The store has said that the event's predecessor is done.
  ask_at: Duration = 0s,
}

pub type Window {
  pub readonly next: Position,          // The first position that hasn't been fetched.
  pub readonly slots: List<Slot> = [],  // Oldest first.
  fetch_at: Duration = 0s,
}

pub fn Window.new(start: Position) -> Window { Window { next: start } }

// The window has yet to settle this entry: it's in hand, or hasn't been fetched.
pub spec fn Window.owes(self, position: Int, event: Event) -> Bool {
  position >= @next or any slot in @slots {
    slot.entry.position == position and slot.entry.event == event
  }
}

// All that's in hand was read from these events, and is in their order.
pub spec fn Window.quotes(self, events: [Event]) -> Bool {
  every at, slot in @slots {
    slot.entry.is_in(events)
      and slot.entry.position < @next
      and every earlier in 0..at { @slots[earlier].entry.position < slot.entry.position }
  }
}

pub spec fn Window.is_oldest_of_order(self, at: Int) -> Bool {
  0 <= at < @slots.size and every earlier in 0..at {
    @slots[earlier].entry.event.order != @slots[at].entry.event.order
  }
}

// The event is the oldest that's in hand of its order.
pub spec fn Window.is_working_on(self, event: Event) -> Bool {
  any at, slot in @slots { slot.entry.event == event and @is_oldest_of_order(at) }
}

// Everything before this position is settled. It's all that a consumer saves of its window, so
// after a crash it sees some settled events again.
pub fn Window.checkpoint(self) -> Position {
  claim result <= @next
  claim every slot in @slots { result <= slot.entry.position }
  claim result == @next or any slot in @slots { result == slot.entry.position }

  var oldest = @next
  for slot in @slots { oldest = min(oldest, slot.entry.position) }
  oldest
}

pub fn Window.crash(edit self) { self = Window.new(@checkpoint()) }

// Returns the fetch to send now, if there's room and it isn't waiting for an earlier one.
pub fn Window.due_fetch(edit self, now: Duration) -> Fetch? {
  if now < @fetch_at or @slots.size >= window_size { return none }
  @fetch_at = now + retry_interval
  Fetch { from: @next, limit: window_size - @slots.size }
}

// Takes a batch in hand, unless it's a repeat or an answer from before a crash.
pub fn Window.accept(edit self, batch: Batch, now: Duration) {
  claim @next == if batch.from == old @next { batch.next } else { old @next }
  claim every slot in old @slots { @slots.has(slot) }
  claim every slot in @slots { (old @slots).has(slot) or not slot.is_cleared }
  claim @slots
    == if batch.from == old @next {
      old @slots + batch.entries.map(entry => Slot { entry })
    } else {
      old @slots
    }

  claim if batch.from == old @next {
    every entry in batch.entries { @owes(entry.position, entry.event) }
  }

  if batch.from != @next { return }
  @fetch_at = if batch.next == @next { now + idle_interval } else { now }
  @next = batch.next
  for entry in batch.entries { @slots.push(Slot { entry }) }
}

// Returns where the event is, if it's the oldest in hand of its order.
fn Window.find_oldest(self, event: Event) -> Size? {
  at = try @slots.find_where(slot => slot.entry.event.order == event.order)
  if @slots[at].entry.event == event { at } else { none }
}

spec fn is_same_but_for_timer(a: Slot, b: Slot) -> Bool {
  a.entry == b.entry and a.is_cleared == b.is_cleared
}

pub spec fn Window.is_same_but_for_timers(self, other: Window) -> Bool {
  @next == other.next
    and @slots.size == other.slots.size
    and every at, slot in @slots { is_same_but_for_timer(slot, other.slots[at]) }
}

pub spec fn Window.has_cleared(self, event: Event) -> Bool {
  any slot in @slots { slot.is_cleared and slot.entry.event == event }
}

// Returns the slots to ask the store about now.
pub fn Window.due_slots(edit self, now: Duration) -> List<Slot> {
  claim every slot in result {
    any held in old @slots { is_same_but_for_timer(slot, held) }
  }

  claim every slot in result { (old self).is_working_on(slot.entry.event) }
  claim @slots.size == old @slots.size and @next == old @next
  claim every at, slot in @slots { is_same_but_for_timer(slot, (old @slots)[at]) }

  var due = List<Slot>()
  for at in 0..@slots.size {
    if now < @slots[at].ask_at or @find_oldest(@slots[at].entry.event) != at { continue }
    @slots[at].ask_at = now + retry_interval
    due.push(@slots[at])
  }

  due
}

// Notes that the event's predecessor is done. The first time, that makes its slot due.
pub fn Window.clear(edit self, event: Event) {
  at = @find_oldest(event) else return
  if not @slots[at].is_cleared {
    @slots[at] = Slot { entry: @slots[at].entry, is_cleared: true }
  }
}

// Lets go of the event. Returns false if the window isn't working on it.
pub fn Window.settle(edit self, event: Event) -> Bool {
  at = @find_oldest(event) else return false
  _ = @slots.remove(at)
  true
}
