// What the nodes say to each other. Any message may be lost, late, overtaken or repeated, so
// whoever asks keeps asking until it's answered, and every request is safe to repeat.
import ./events { Event, Status }
import ./log { Batch, Fetch, LaneNumber }

pub type Consumer = live | worker(LaneNumber)
pub type Node = log | store | consumer(Consumer)

pub type Message =
  | fetch(Consumer, Fetch)            // A consumer asks the log for entries.
  | batch(Consumer, Batch)            // The log answers.
  | check(Event)                      // The live lane asks the store where an event stands.
  | apply(Consumer, Event)            // A consumer asks the store to make an event take effect.
  | verdict(Consumer, Event, Status)  // The store answers either of those.

pub fn Message.recipient(self) -> Node {
  match self {
    :fetch(_, _) => :log
    :check(_) | :apply(_, _) => :store
    :batch(consumer, _) | :verdict(consumer, _, _) => :consumer(consumer)
  }
}
