// One side's requests at the store, oldest first. Each cut leaves the live lane's requests behind,
// so a queue can be as long as the backlog, and nothing here may search it or shift it.
must only panic explicitly

import ./events { Event }
import ./messages { Consumer }

pub type RequestQueue {
  pub readonly senders: Map<Event, List<Consumer>> = Map(),  // Who is waiting for each event.

  // An event that's removed from the middle keeps its place until that reaches the front.
  pub readonly places: Deque<Event> = Deque(),
}
  claim every event, senders in @senders { @places.has(event) and not senders.is_empty() }
  claim if @places.first() is some(event) { @senders.has(event) }

pub fn RequestQueue.new() -> RequestQueue { RequestQueue {} }

pub fn RequestQueue.is_empty(self) -> Bool { @places.is_empty() }

pub spec fn RequestQueue.has(self, consumer: Consumer, event: Event) -> Bool {
  @senders.get(event) is some(senders) and senders.has(consumer)
}

// A request for an event that's already queued shares its place.
pub fn RequestQueue.add(edit self, consumer: Consumer, event: Event) {
  edit senders = @senders.get_or_insert(event, [])
  if senders.is_empty() { @places.push_back(event) }
  _ = senders.push_unique(consumer)
}

// This is the earlier queue without the event's requests. Unused places may have left its front.
pub spec fn RequestQueue.is_without(self, earlier: RequestQueue, event: Event) -> Bool {
  gone = earlier.places.size - @places.size
  gone >= 0
    and (every at in 0..gone { not @senders.has(earlier.places[at]) })
    and (every at, other in @places { other == earlier.places[gone + at] })
    and every other: Event {
      @senders.get(other) == if other == event { none } else { earlier.senders.get(other) }
    }
}

// Removes every request for the event, and returns their senders.
pub fn RequestQueue.remove(edit self, event: Event) -> List<Consumer> {
  claim result == ((old @senders).get(event) else [])
  claim @is_without(old self, event)

  senders = @senders.swap_remove(event) else return []
  while @places.first() is some(first) and not @senders.has(first) { @places.pop_front() }
  senders
}
