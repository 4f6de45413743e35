// What the nodes say to each other. Any message may be lost, late, overtaken or repeated, so
// whoever asks keeps asking until it's answered, and every request is safe to repeat.
must only panic explicitly

import ./events { Event, Status }
import ./log { Assignment, Batch, Fetch, LaneNumber, Position, Round }

pub type Consumer = live | worker(LaneNumber)
pub type Node = log | store | consumer(Consumer)

// A lane's work for one round: its part of the backlog, and then its parked events from a position.
pub data Work { round: Round, assignment: Assignment, parked_from: Position }

// A worker has finished the backlog of its fetch's round, and this many parked events in all. It
// wants more of them.
pub data Report { finished_count: Size, fetch: Fetch }

pub type Message =
  | fetch(Consumer, Fetch)            // A consumer asks the log for entries.
  | batch(Consumer, Batch)            // The log answers.
  | check(Event)                      // The live lane asks the store where an event stands.
  | apply(Consumer, Event)            // A consumer asks the store to make an event take effect.
  | verdict(Consumer, Event, Status)  // The store answers either of those.
  | join(LaneNumber)                  // A new worker asks the live lane for work.
  | assign(Work)                      // The live lane answers.
  | report(LaneNumber, Report)        // A worker asks the live lane for parked events.
  | parked(LaneNumber, Batch)         // The live lane sends some, assigns the next round,
  | close(LaneNumber, Round)          // or says that the lane is closed.

pub fn Message.recipient(self) -> Node {
  match self {
    :fetch(_, _) => :log
    :check(_) | :apply(_, _) => :store
    :batch(consumer, _) | :verdict(consumer, _, _) => :consumer(consumer)
    :join(_) | :report(_, _) => :consumer(:live)
    :assign(work) => :consumer(:worker(work.assignment.lane))
    :parked(lane, _) | :close(lane, _) => :consumer(:worker(lane))
  }
}

// Returns the catch-up lane whose worker sends or receives the message, if there is one.
pub spec fn Message.lane(self) -> LaneNumber? {
  match self {
    :fetch(consumer, _)
      | :batch(consumer, _)
      | :apply(consumer, _)
      | :verdict(consumer, _, _) => if consumer is :worker(lane) { lane } else { none }
    :check(_) => none
    :assign(work) => work.assignment.lane
    :join(lane) | :report(lane, _) | :parked(lane, _) | :close(lane, _) => lane
  }
}
