// All of the nodes, and the network between them. Each method is one thing that can happen next,
// and they can be called in any order. Nodes learn about each other only from messages, with two
// exceptions:
// - `split` tells the live lane where to cut, and starts the workers of the lanes that open.
// - `drop` shows the log what the consumers have saved.
//
// Every step keeps the claims on Cluster true, and guarantees.stet says what follows from them.
must only panic explicitly

part guarantees

import bitset { BitSet }
import ./cutting { cut_is_sound, cut_keeps_what_was_true }
import ./dropping { hands_out_nothing_dropped, spares_live_lane, spares_worker }
import ./events { Event, Status }
import ./live { Live }
import ./log { Assignment, LaneCount, LaneNumber, Position, is_excerpt, is_in_sequence, read_batch }
import ./messages { Consumer, Message, Node, Report, Work }
import ./network { MessageId, Network }
import ./parking { are_parked_orders_old, oldest_is_safe_to_check, spares_new_orders }
import ./progress { progress_keeps_what_was_true }
import ./provenance { lanes_quote_log, message_quotes_log, worker_quotes_log }
import ./readiness {
  holds_only_assigned, is_batch_assigned, is_parked_in_sequence, is_timely, oldest_is_ready,
  oldest_may_be_parked, parking_keeps_sequence,
}
import ./safety {
  Facts, are_cuts_sound, are_lanes_sound, closed_lanes_left_nothing, is_live_sound, is_true,
  is_worker_sound,
}
import ./share { SharePercent }
import ./store { Store }
import ./window { Window }
import ./worker { Worker }

pub type Cluster {
  pub readonly log: List<Event> = [],  // All that was ever logged, even if it has been dropped.
  pub readonly dropped: BitSet = BitSet.new(),  // The positions that the log no longer holds.
  pub readonly store: Store,
  pub readonly live: Live = Live.new(),
  pub readonly workers: List<Worker> = [],
  pub readonly network: Network = Network.new(),
}
  // These hold after every step. safety.stet explains them.
  claim every _, message in @network.in_flight { is_true(message, @facts()) }
  claim is_live_sound(@live.window, @facts())
  claim are_cuts_sound(@facts())
  claim are_lanes_sound(@facts())
  claim @workers.size == @live.lanes.size
  claim every lane, worker in @workers { worker.lane == lane and is_worker_sound(worker, @facts()) }

  // Every event that a node or a message holds came from the log. See provenance.stet.
  claim every _, message in @network.in_flight { message_quotes_log(message, @facts()) }
  claim @store.holds_only(@log)
  claim @live.window.quotes(@log)
  claim lanes_quote_log(@facts())
  claim every worker in @workers { worker_quotes_log(worker, @facts()) }

  // Only an order with a backlog is parked. See parking.stet.
  claim if is_in_sequence(@log) {
    every _, message in @network.in_flight { spares_new_orders(message, @facts()) }
  }
  claim if is_in_sequence(@log) { are_parked_orders_old(@facts()) }

  // A worker comes to each event after its predecessor. See readiness.stet.
  claim every _, message in @network.in_flight { is_batch_assigned(message, @facts()) }
  claim every worker in @workers { holds_only_assigned(worker) }
  claim if is_in_sequence(@log) { is_parked_in_sequence(@facts()) }
  claim if is_in_sequence(@log) {
    every _, message in @network.in_flight { is_timely(message, @facts()) }
  }

  // No consumer has yet to read an entry that was dropped. See dropping.stet.
  claim spares_live_lane(@dropped, @live.window)
  claim every worker in @workers { spares_worker(@dropped, worker, @log, @live.backlogs) }

  // An entry that was dropped stays so, and no later step puts it in a batch. The network may still
  // deliver or repeat one that the log had sent.
  claim every method except [drop] { identical(@dropped, old @dropped) }
  claim every method except [repeat] {
    every id, message in @network.in_flight {
      (old @network.in_flight).get(id) == message or hands_out_nothing_dropped(message, @dropped)
    }
  }

  // No message is from or for a worker that doesn't exist.
  claim every _, message in @network.in_flight {
    if message.lane() is some(lane) { lane < @workers.size }
  }
  claim @store.serves_only_workers(@workers.size)

  // No step takes an effect back, not even a crash.
  claim every method {
    (old @store.orders.effects).is_prefix_of(@store.orders.effects)
  }

  // Nothing but an arrival changes what was logged, and that only adds to it.
  claim every method except [append] { @log == old @log }

  // The live lane never goes back on what it has settled or skipped.
  claim every method { (old @live.window).checkpoint() <= @live.window.checkpoint() }

  // Only a turn moves the share's counts.
  claim every method except [take_turn] { @store.share == old @store.share }

  // Each of these three says what it does to the store, and nothing else touches its queues.
  claim every method except [take_turn, deliver, crash] { identical(@store, old @store) }

spec fn Cluster.facts(self) -> Facts {
  Facts { log: @log, effects: @store.orders.effects, backlogs: @live.backlogs, lanes: @live.lanes }
}

pub fn Cluster.new(share: SharePercent) -> Cluster {
  claim result.store.share.percent == share

  Cluster { store: Store.new(share) }
}

pub fn Cluster.append(edit self, event: Event) {
  claim @log == old @log + [event]

  @log.push(event)
}

// Returns the consumer that has yet to read the entry, or would read it again after a crash.
fn Cluster.needed_by(self, position: Position) -> Consumer? {
  if position >= @live.window.checkpoint() { return :live }

  round = try @live.round_that_skipped(position)
  lane = @live.backlogs[round].lane_of(@log[position].order)
  if @workers[lane].is_past(round, position) { none } else { :worker(lane) }
}

pub type DropResult = dropped | kept_for(Consumer)

// Has the log drop an entry, unless a consumer still needs it, since that could lose its event.
pub fn Cluster.drop(edit self, position: Position) -> DropResult {
  claim every other: Int {
    @dropped.has(other) == ((old @dropped).has(other) or (result is :dropped and other == position))
  }

  if @needed_by(position) is some(consumer) { return :kept_for(consumer) }

  @dropped.add(position)
  :dropped
}

// Tells the live lane to cut the log. If that leaves a backlog, it starts a worker for each lane
// that opens, in place of any that the lane had when it closed. The others hear of the cut when
// they report.
pub fn Cluster.split(edit self, cut: Position, lane_count: LaneCount) {
  require cut <= @log.size
  require @live.lanes.is_empty() or lane_count == @live.lanes.size
  claim @live.window.checkpoint() >= cut

  spec before = @facts()
  spec window = @live.window
  if not @live.split(cut, lane_count) { return }

  round = @live.backlogs.size - 1
  proof cut_is_sound(before, @facts(), @live.backlogs[round], window)
  proof cut_keeps_what_was_true(before, @facts(), @live.backlogs[round])

  // Taking the messages in flight apart from the workers keeps the proof quick.
  prove every _, message in @network.in_flight { is_true(message, @facts()) }
  @workers = List.filled_by(lane_count, lane => {
    if @live.lanes[lane].opened_in == round { Worker.new(lane, round) } else { @workers[lane] }
  })
}

// Lets a consumer send whatever is due.
pub fn Cluster.wake(edit self, consumer: Consumer, now: Duration) {
  require if consumer is :worker(lane) { lane < @workers.size }

  match consumer {
    :live => {
      proof oldest_is_safe_to_check(@live.window, @facts())
      @network.send_all(@live.wake(now))
    }
    :worker(lane) => {
      proof oldest_is_ready(@workers[lane], @facts())
      @network.send_all(@workers[lane].wake(now))
    }
  }
}

pub fn Cluster.take_turn(edit self) {
  claim identical(@store, (old @store).after(:turn))

  answers = @store.take_turn()

  // A turn only adds an effect, so what was true still is, and its answers park nothing.
  prove every _, other in @network.in_flight { is_true(other, @facts()) }
  prove every answer in answers { answer is :verdict(_, _, :done) }
  @network.send_all(answers)
}

pub fn Cluster.deliver(edit self, id: MessageId, now: Duration) {
  // A request is submitted in its sender's name, so it joins that side's queue.
  claim if (old @network.in_flight).get(id) is some(:apply(consumer, event)) {
    identical(@store, (old @store).after(:submit(consumer, event)))
  } else {
    identical(@store, old @store)
  }

  message = @network.remove(id)
  match message {
    :fetch(consumer, fetch) => {
      batch = read_batch(@log, fetch, @dropped)

      // The log answers for the round that was asked about.
      prove is_true(:batch(consumer, batch), @facts())
      @network.send(:batch(consumer, batch))
    }
    :check(event) => @network.send(@store.verdict(:live, event))
    :apply(consumer, event) => {
      if @store.submit(consumer, event) is some(verdict) { @network.send(verdict) }
    }

    :batch(:live, batch) => {
      prove is_excerpt(batch, @log)
      @live.on_batch(batch, now)
      prove spares_live_lane(@dropped, @live.window)
    }
    :verdict(:live, event, status) => @deliver_live_verdict(event, status)
    :join(lane) => if @live.on_join(lane) is some(answer) {
      // The lane had finished all of its earlier work when it last opened.
      prove is_true(answer, @facts())
      @network.send(answer)
    }
    :report(lane, report) => @deliver_report(lane, report)

    :assign(Work { assignment: Assignment { lane, .. }, .. })
      | :batch(:worker(lane), _)
      | :verdict(:worker(lane), _, _)
      | :parked(lane, _)
      | :close(lane, _) => @deliver_to_worker(lane, message, now)
  }

  if message.recipient() is :consumer(consumer) { @wake(consumer, now) }
}

// The proofs of these three are far quicker apart from the other messages'.
fn Cluster.deliver_to_worker(edit self, lane: LaneNumber, message: Message, now: Duration) {
  proved require lane < @workers.size and message.recipient() == :consumer(:worker(lane))
  proved require is_true(message, @facts()), message_quotes_log(message, @facts())
  proved require is_batch_assigned(message, @facts())

  @workers[lane].receive(message, now)
  prove is_worker_sound(@workers[lane], @facts()) by { cases message }
  prove spares_worker(@dropped, @workers[lane], @log, @live.backlogs)
}

fn Cluster.deliver_live_verdict(edit self, event: Event, status: Status) {
  proved require is_true(:verdict(:live, event, status), @facts())
  proved require if is_in_sequence(@log) {
    spares_new_orders(:verdict(:live, event, status), @facts())
  }

  spec before = @facts()
  proof oldest_may_be_parked(@live.window, before, event)
  @live.on_verdict(event, status)
  proof progress_keeps_what_was_true(before, @facts())
  prove spares_live_lane(@dropped, @live.window)
  prove if is_in_sequence(@log) { is_parked_in_sequence(@facts()) } by {
    parking_keeps_sequence(before, @facts(), event)
  }
}

fn Cluster.deliver_report(edit self, lane: LaneNumber, report: Report) {
  proved require is_true(:report(lane, report), @facts())

  spec before = @facts()
  answer = @live.on_report(lane, report)
  proof progress_keeps_what_was_true(before, @facts())
  prove message_quotes_log(answer, @facts()) and is_true(answer, @facts())
  @network.send(answer)
}

pub fn Cluster.lose(edit self, id: MessageId) { _ = @network.remove(id) }

// Sends a second copy of a message, with an id of its own.
pub fn Cluster.repeat(edit self, id: MessageId) {
  require @network.in_flight.has(id)

  @network.send(@network.in_flight[id])
}

// The node forgets all that it hadn't saved.
pub fn Cluster.crash(edit self, node: Node) {
  require if node is :consumer(:worker(lane)) { lane < @workers.size }
  claim if node is not :store { identical(@store, old @store) }
  claim match node {
    :log => @log == old @log
    :store => not @store.has_requests()
    :consumer(:live) => @live.window == Window.new((old @live.window).checkpoint())
    :consumer(:worker(lane)) =>
      @workers[lane].window == Window.new((old @workers)[lane].window.checkpoint())
  }

  match node {
    :log => {}
    :store => @store.crash()
    :consumer(:live) => @live.crash()
    :consumer(:worker(lane)) => @workers[lane].crash()
  }
}

// Whether the live lane has settled the whole log, and is the only lane left.
pub fn Cluster.is_caught_up(self) -> Bool {
  // No event is lost.
  claim if result {
    every event in @log { @store.orders.effects.has(event) }
  } by {
    closed_lanes_left_nothing(@facts())
  }

  @live.window.checkpoint() == @log.size and @workers.all(worker => worker.stage is :retired)
}
