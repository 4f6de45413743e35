// Why only logged events take effect. None of this runs.
//
// Every event that's in a message, in hand, parked or queued was copied from the log, and what was
// logged stays logged, even when its entry is dropped.
import ./log { is_excerpt }
import ./messages { Message }
import ./safety { Facts }
import ./worker { Worker }

pub spec fn message_quotes_log(message: Message, facts: Facts) -> Bool {
  match message {
    :batch(_, batch) => is_excerpt(batch, facts.log)
    :parked(lane, batch) => lane < facts.lanes.size and is_excerpt(batch, facts.lanes[lane].parked)
    :apply(_, event) => facts.log.has(event)
    else => true
  }
}

pub spec fn lanes_quote_log(facts: Facts) -> Bool {
  every lane in facts.lanes {
    every event in lane.parked { facts.log.has(event) }
  }
}

pub spec fn worker_quotes_log(worker: Worker, facts: Facts) -> Bool {
  if worker.stage is not :parked { return worker.window.quotes(facts.log) }
  worker.lane < facts.lanes.size and worker.window.quotes(facts.lanes[worker.lane].parked)
}
