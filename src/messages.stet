// What the nodes say to each other. Any message may be lost, late, overtaken or repeated, so
// whoever asks keeps asking until it's answered, and every request is safe to repeat.
import ./events { Event, Status }

// Catch-up lanes are numbered from 0, and each has one worker.
pub type LaneNumber = Size

pub type Consumer = live | worker(LaneNumber)

pub type Message =
  | check(Event)                      // The live lane asks the store where an event stands.
  | apply(Consumer, Event)            // A consumer asks the store to make an event take effect.
  | verdict(Consumer, Event, Status)  // The store answers either of those.
