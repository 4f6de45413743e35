// All of the nodes, and the network between them. Each method is one thing that can happen next,
// and they can be called in any order. Nodes learn about each other only from messages, except
// that the log is shown what the consumers have saved before it drops an entry.
must only panic explicitly

import bitset { BitSet }
import ./cutting { cut_is_sound, cut_keeps_what_was_true }
import ./dropping {
  finished_entry_took_effect, hands_out_nothing_dropped, spares_live_lane, spares_worker,
}
import ./events { Event, OrderId, Status }
import ./live { Live }
import ./log { LaneCount, LaneNumber, Position, is_excerpt, is_in_sequence, read_batch }
import ./messages { Consumer, Node, Report }
import ./network { MessageId, Network }
import ./parking { are_parked_orders_old, oldest_is_safe_to_check, spares_new_orders }
import ./provenance { lanes_quote_log, message_quotes_log, worker_quotes_log }
import ./readiness {
  holds_only_assigned, is_batch_assigned, is_parked_in_sequence, is_timely, oldest_is_ready,
  oldest_may_be_parked, parking_keeps_sequence,
}
import ./safety {
  Facts, are_cuts_sound, are_lanes_sound, closed_lanes_left_nothing, is_live_sound, is_log_done,
  is_parked_done, is_skipped, is_true, is_worker_sound, parked_before,
}
import ./share { SharePercent }
import ./store { Store }
import ./window { Window }
import ./worker { Worker }

pub type Cluster {
  pub readonly log: List<Event> = [],  // All that was ever logged, even if it has been dropped.
  pub readonly dropped: BitSet = BitSet.new(),  // The positions that the log no longer holds.
  pub readonly store: Store,
  pub readonly live: Live = Live.new(),
  pub readonly workers: List<Worker> = [],
  pub readonly network: Network = Network.new(),
}
  // These hold after every step. safety.stet explains them.
  claim every _, message in @network.in_flight { is_true(message, facts(@log, @store, @live)) }
  claim is_live_sound(@live.window, facts(@log, @store, @live))
  claim are_cuts_sound(facts(@log, @store, @live))
  claim are_lanes_sound(facts(@log, @store, @live))
  claim @workers.size == @live.lanes.size
  claim every lane, worker in @workers {
    worker.lane == lane and is_worker_sound(worker, facts(@log, @store, @live))
  }

  // Every event that a node or a message holds came from the log. See provenance.stet.
  claim every _, message in @network.in_flight {
    message_quotes_log(message, facts(@log, @store, @live))
  }
  claim @store.holds_only(@log)
  claim @live.window.quotes(@log)
  claim lanes_quote_log(facts(@log, @store, @live))
  claim every worker in @workers { worker_quotes_log(worker, facts(@log, @store, @live)) }

  // Only an order with a backlog is parked. See parking.stet.
  claim if is_in_sequence(@log) {
    every _, message in @network.in_flight {
      spares_new_orders(message, facts(@log, @store, @live))
    }
  }
  claim if is_in_sequence(@log) { are_parked_orders_old(facts(@log, @store, @live)) }

  // A worker comes to each event after its predecessor. See readiness.stet.
  claim every _, message in @network.in_flight {
    is_batch_assigned(message, facts(@log, @store, @live))
  }
  claim every worker in @workers { holds_only_assigned(worker) }
  claim if is_in_sequence(@log) { is_parked_in_sequence(facts(@log, @store, @live)) }
  claim if is_in_sequence(@log) {
    every _, message in @network.in_flight { is_timely(message, facts(@log, @store, @live)) }
  }

  // No consumer has yet to read an entry that was dropped. See dropping.stet.
  claim spares_live_lane(@dropped, @live.window)
  claim every worker in @workers { spares_worker(@dropped, worker, @log, @live.backlogs) }

  // An entry that was dropped stays so, and no later step puts it in a batch. The network may still
  // deliver or repeat one that the log had sent.
  claim every method except [drop] { identical(@dropped, old @dropped) }
  claim every method except [repeat] {
    every id, message in @network.in_flight {
      (old @network.in_flight).get(id) == message or hands_out_nothing_dropped(message, @dropped)
    }
  }

  // No message is from or for a worker that doesn't exist.
  claim every _, message in @network.in_flight {
    if message.lane() is some(lane) { lane < @workers.size }
  }
  claim @store.serves_only_workers(@workers.size)

  // No step takes an effect back, not even a crash.
  claim every method {
    (old @store.orders.effects).is_prefix_of(@store.orders.effects)
  }

  // Nothing but an arrival changes what was logged, and that only adds to it.
  claim every method except [append] { @log == old @log }

  // The live lane never goes back on what it has settled or skipped.
  claim every method { (old @live.window).checkpoint() <= @live.window.checkpoint() }

  // Only a turn moves the share's counts.
  claim every method except [take_turn] { @store.share == old @store.share }

  // Each of these three says what it does to the store, and nothing else touches its queues.
  claim every method except [take_turn, deliver, crash] { identical(@store, old @store) }

spec fn facts(log: [Event], store: Store, live: Live) -> Facts {
  Facts { log, effects: store.orders.effects, backlogs: live.backlogs, lanes: live.lanes }
}

pub fn Cluster.new(share: SharePercent) -> Cluster {
  claim result.store.share.percent == share

  Cluster { store: Store.new(share) }
}

pub fn Cluster.append(edit self, event: Event) {
  claim @log == old @log + [event]

  @log.push(event)
}

// Returns the consumer that has yet to read the entry, or would read it again after a crash.
fn Cluster.needed_by(self, position: Position) -> Consumer? {
  if position >= @live.window.checkpoint() { return :live }

  round = try @live.round_that_skipped(position)
  lane = @live.backlogs[round].lane_of(@log[position].order)
  if @workers[lane].is_past(round, position) { none } else { :worker(lane) }
}

pub type DropResult = dropped | kept_for(Consumer)

// Has the log drop an entry, unless a consumer still needs it, since that could lose its event.
pub fn Cluster.drop(edit self, position: Position) -> DropResult {
  claim every other: Int {
    @dropped.has(other) == ((old @dropped).has(other) or (result is :dropped and other == position))
  }

  if @needed_by(position) is some(consumer) { return :kept_for(consumer) }

  @dropped.add(position)
  :dropped
}

// Tells the live lane to cut the log. If that leaves a backlog, it starts a worker for each lane
// that opens, in place of any that the lane had when it closed. The others hear of the cut when
// they report.
pub fn Cluster.split(edit self, cut: Position, lane_count: LaneCount) {
  require cut <= @log.size
  require @live.lanes.is_empty() or lane_count == @live.lanes.size
  claim @live.window.checkpoint() >= cut

  spec before = facts(@log, @store, @live)
  spec window = @live.window
  if not @live.split(cut, lane_count) { return }

  round = @live.backlogs.size - 1
  proof cut_is_sound(before, facts(@log, @store, @live), @live.backlogs[round], window)
  proof cut_keeps_what_was_true(before, facts(@log, @store, @live), @live.backlogs[round])

  // Taking the messages in flight apart from the workers keeps the proof quick.
  prove every _, message in @network.in_flight { is_true(message, facts(@log, @store, @live)) }
  @workers = List.filled_by(lane_count, lane => {
    if @live.lanes[lane].opened_in == round { Worker.new(lane, round) } else { @workers[lane] }
  })
}

// Lets a consumer send whatever is due.
pub fn Cluster.wake(edit self, consumer: Consumer, now: Duration) {
  require if consumer is :worker(lane) { lane < @workers.size }

  match consumer {
    :live => {
      proof oldest_is_safe_to_check(@live.window, facts(@log, @store, @live))
      @network.send_all(@live.wake(now))
    }
    :worker(lane) => {
      proof oldest_is_ready(@workers[lane], facts(@log, @store, @live))
      @network.send_all(@workers[lane].wake(now))
    }
  }
}

pub fn Cluster.take_turn(edit self) {
  claim identical(@store, (old @store).after(:turn))

  answers = @store.take_turn()

  // A turn only adds an effect, so what was true still is.
  prove every _, other in @network.in_flight { is_true(other, facts(@log, @store, @live)) }
  @network.send_all(answers)
}

pub fn Cluster.deliver(edit self, id: MessageId, now: Duration) {
  // A request is submitted in its sender's name, so it joins that side's queue.
  claim if (old @network.in_flight).get(id) is some(:apply(consumer, event)) {
    identical(@store, (old @store).after(:submit(consumer, event)))
  } else {
    identical(@store, old @store)
  }

  message = @network.remove(id)
  match message {
    :fetch(consumer, fetch) => {
      batch = read_batch(@log, fetch, @dropped)

      // The log answers for the round that was asked about.
      prove is_true(:batch(consumer, batch), facts(@log, @store, @live))
      @network.send(:batch(consumer, batch))
    }
    :check(event) => @network.send(@store.verdict(:live, event))
    :apply(consumer, event) => {
      if @store.submit(consumer, event) is some(verdict) { @network.send(verdict) }
    }

    :batch(:live, batch) => {
      prove is_excerpt(batch, @log)
      @live.on_batch(batch, now)
      prove spares_live_lane(@dropped, @live.window)
    }
    :verdict(:live, event, status) => @deliver_live_verdict(event, status)
    :join(lane) => if @live.on_join(lane) is some(answer) {
      // The lane had finished all of its earlier work when it last opened.
      prove is_true(answer, facts(@log, @store, @live))
      @network.send(answer)
    }
    :report(lane, report) => @deliver_report(lane, report)

    :assign(work) => @workers[work.assignment.lane].on_assign(work)
    :batch(:worker(lane), batch) => {
      @workers[lane].on_batch(batch, now)
      prove is_worker_sound(@workers[lane], facts(@log, @store, @live))
      prove spares_worker(@dropped, @workers[lane], @log, @live.backlogs)
    }
    :verdict(:worker(lane), event, status) => {
      @workers[lane].on_verdict(event, status)
      prove is_worker_sound(@workers[lane], facts(@log, @store, @live))
      prove spares_worker(@dropped, @workers[lane], @log, @live.backlogs)
    }
    :parked(lane, batch) => {
      @workers[lane].on_parked(batch, now)
      prove is_worker_sound(@workers[lane], facts(@log, @store, @live))
      prove spares_worker(@dropped, @workers[lane], @log, @live.backlogs)
    }
    :close(lane, round) => @workers[lane].on_close(round)
  }

  if message.recipient() is :consumer(consumer) { @wake(consumer, now) }
}

// These two change a lane, and their proofs are far quicker apart from the other messages'.
fn Cluster.deliver_live_verdict(edit self, event: Event, status: Status) {
  proved require is_true(:verdict(:live, event, status), facts(@log, @store, @live))
  proved require if is_in_sequence(@log) {
    spares_new_orders(:verdict(:live, event, status), facts(@log, @store, @live))
  }

  spec before = facts(@log, @store, @live)
  proof oldest_may_be_parked(@live.window, before, event)
  @live.on_verdict(event, status)
  prove spares_live_lane(@dropped, @live.window)

  // Parking only adds to a lane, so what was true of it still is.
  prove every _, other in @network.in_flight { is_true(other, facts(@log, @store, @live)) }
  prove if is_in_sequence(@log) { is_parked_in_sequence(facts(@log, @store, @live)) } by {
    parking_keeps_sequence(before, facts(@log, @store, @live), event)
  }

  prove are_cuts_sound(facts(@log, @store, @live))
  prove are_lanes_sound(facts(@log, @store, @live))
  prove is_live_sound(@live.window, facts(@log, @store, @live))
  prove every _, other in @network.in_flight {
    message_quotes_log(other, facts(@log, @store, @live))
  }

  prove every worker in @workers { is_worker_sound(worker, facts(@log, @store, @live)) }
}

fn Cluster.deliver_report(edit self, lane: LaneNumber, report: Report) {
  proved require is_true(:report(lane, report), facts(@log, @store, @live))

  answer = @live.on_report(lane, report)

  // Taking the messages in flight apart from the answer keeps the proof quick.
  prove message_quotes_log(answer, facts(@log, @store, @live))
  prove is_true(answer, facts(@log, @store, @live))
  prove every _, other in @network.in_flight { is_true(other, facts(@log, @store, @live)) }
  prove if is_in_sequence(@log) { is_parked_in_sequence(facts(@log, @store, @live)) }
  prove are_cuts_sound(facts(@log, @store, @live))
  prove is_live_sound(@live.window, facts(@log, @store, @live))
  prove every _, other in @network.in_flight {
    message_quotes_log(other, facts(@log, @store, @live))
  }

  prove every worker in @workers { is_worker_sound(worker, facts(@log, @store, @live)) }
  @network.send(answer)
}

pub fn Cluster.lose(edit self, id: MessageId) { _ = @network.remove(id) }

// Sends a second copy of a message, with an id of its own.
pub fn Cluster.repeat(edit self, id: MessageId) {
  require @network.in_flight.has(id)

  @network.send(@network.in_flight[id])
}

// The node forgets all that it hadn't saved.
pub fn Cluster.crash(edit self, node: Node) {
  require if node is :consumer(:worker(lane)) { lane < @workers.size }
  claim if node is not :store { identical(@store, old @store) }
  claim match node {
    :log => @log == old @log
    :store => not @store.live_waits() and not @store.catch_up_waits()
    :consumer(:live) => @live.window == Window.new((old @live.window).checkpoint())
    :consumer(:worker(lane)) =>
      @workers[lane].window == Window.new((old @workers)[lane].window.checkpoint())
  }

  match node {
    :log => {}
    :store => @store.crash()
    :consumer(:live) => @live.crash()
    :consumer(:worker(lane)) => @workers[lane].crash()
  }
}

// Whether the live lane has settled the whole log, and is the only lane left.
pub fn Cluster.is_caught_up(self) -> Bool {
  // No event is lost.
  claim if result {
    every event in @log { @store.orders.effects.has(event) }
  } by {
    closed_lanes_left_nothing(facts(@log, @store, @live))
  }

  @live.window.checkpoint() == @log.size and @workers.all(worker => worker.stage is :retired)
}

pub proof fn only_logged_events_take_effect(cluster: Cluster) {
  claim every event in cluster.store.orders.effects { cluster.log.has(event) }
}

// A dropped entry's event has taken effect, or is in the live lane's own list of what it parked.
pub proof fn dropping_loses_no_event(cluster: Cluster) {
  claim every position, event in cluster.log {
    if cluster.dropped.has(position) {
      cluster.store.orders.effects.has(event)
        or any lane in cluster.live.lanes { lane.parked.has(event) }
    }
  } by {
    state = facts(cluster.log, cluster.store, cluster.live)
    if cluster.dropped.has(position) and is_skipped(state, position, state.backlogs.size) {
      worker = cluster.workers[event.order % cluster.workers.size]
      finished_entry_took_effect(worker, state, position)
    }
  }
}

pub proof fn live_lane_waits_for_predecessors(cluster: Cluster) {
  claim every _, message in cluster.network.in_flight {
    if message is :apply(:live, event) and event.number > 1 {
      cluster.store.orders.effects.has(Event { ..event, number: event.number - 1 })
    }
  }
}

pub proof fn workers_wait_for_predecessors(cluster: Cluster) {
  require is_in_sequence(cluster.log)

  claim every _, message in cluster.network.in_flight {
    if message is :apply(:worker(_), event) and event.number > 1 {
      cluster.store.orders.effects.has(Event { ..event, number: event.number - 1 })
    }
  }
}

pub proof fn only_skipped_orders_are_parked(cluster: Cluster) {
  require is_in_sequence(cluster.log)

  claim every lane in cluster.live.lanes {
    every event in lane.parked {
      any backlog in cluster.live.backlogs {
        any at in backlog.start..backlog.cut { cluster.log[at].order == event.order }
      }
    }
  }
}

// An order is new if none of its events is before the last cut.
pub proof fn new_order_is_never_parked(cluster: Cluster, order: OrderId) {
  require is_in_sequence(cluster.log)
  require if cluster.live.backlogs.last() is some(backlog) {
    every event in cluster.log[..backlog.cut] { event.order != order }
  }

  claim every lane in cluster.live.lanes {
    every event in lane.parked { event.order != order }
  }
}

pub proof fn closed_lane_has_nothing_left(cluster: Cluster, lane: LaneNumber) {
  require lane < cluster.live.lanes.size and cluster.live.lanes[lane].is_closed

  claim every event in cluster.live.lanes[lane].parked { cluster.store.orders.effects.has(event) }
  claim every backlog in cluster.live.backlogs {
    every at in backlog.start..backlog.cut {
      event = cluster.log[at]
      if event.order % cluster.live.lanes.size == lane { cluster.store.orders.effects.has(event) }
    }
  }
}

pub proof fn worker_retires_only_when_closed(cluster: Cluster) {
  claim every lane, worker in cluster.workers {
    if worker.stage is :retired { cluster.live.lanes[lane].is_closed }
  }
}

// A worker holds only one part of its lane's work, and the parts before that have taken effect.
pub proof fn lane_takes_its_work_in_order(cluster: Cluster, number: LaneNumber) {
  require number < cluster.workers.size

  spec worker = cluster.workers[number]
  spec lane = cluster.live.lanes[number]
  spec backlog = cluster.live.backlogs[worker.round]
  spec state = facts(cluster.log, cluster.store, cluster.live)
  claim match worker.stage {
    :backlog(_) => is_log_done(state, number, backlog.start)
      and is_parked_done(state, number, parked_before(lane, worker.round))
      and every slot in worker.window.slots { slot.entry.position < backlog.cut }
    :parked => is_log_done(state, number, backlog.cut) and every slot in worker.window.slots {
      slot.entry.position < parked_before(lane, worker.round + 1)
    }
    :joining | :retired => worker.window.slots.is_empty()
  }
}
