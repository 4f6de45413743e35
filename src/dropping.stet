// Why dropping entries loses no event, and holds no consumer up. None of this runs.
//
// An entry is dropped only once its consumer's saved state is past it. That never goes back, and a
// cut skips only what the live lane hadn't got past. So the entry is never needed again.
import bitset { BitSet }
import ./events { Event }
import ./log { Backlog }
import ./messages { Message }
import ./safety { Facts, are_cuts_sound, are_lanes_sound, is_for_lane, is_worker_sound }
import ./window { Window }
import ./worker { Worker }

// The window has settled this position and all before it, so it's past it even after a crash.
pub spec fn has_passed(window: Window, position: Int) -> Bool {
  position < window.next and every slot in window.slots { position < slot.entry.position }
}

// The worker won't read this position of a round's backlog again.
pub spec fn is_done_with(worker: Worker, round: Int, position: Int) -> Bool {
  round < worker.round
    or (round == worker.round and match worker.stage {
      :joining => false
      :backlog(_) => has_passed(worker.window, position)
      :parked | :retired => true
    })
}

pub spec fn spares_live_lane(dropped: BitSet, window: Window) -> Bool {
  every position: Int {
    if dropped.has(position) { has_passed(window, position) }
  }
}

pub spec fn spares_worker(
  dropped: BitSet,
  worker: Worker,
  log: [Event],
  backlogs: [Backlog],
) -> Bool {
  every round, backlog in backlogs {
    every position, event in log {
      if dropped.has(position)
          and backlog.start <= position < backlog.cut
          and event.order % backlog.lane_count == worker.lane {
        is_done_with(worker, round, position)
      }
    }
  }
}

pub spec fn hands_out_nothing_dropped(message: Message, dropped: BitSet) -> Bool {
  :batch(_, batch) = message else return true
  every entry in batch.entries { not dropped.has(entry.position) }
}

pub proof fn finished_entry_took_effect(worker: Worker, facts: Facts, position: Int) {
  require is_worker_sound(worker, facts), are_cuts_sound(facts), are_lanes_sound(facts)
  require 0 <= position < facts.log.size, is_for_lane(facts, facts.log[position], worker.lane)
  require any round, backlog in facts.backlogs {
    backlog.start <= position < backlog.cut and is_done_with(worker, round, position)
  }

  claim facts.effects.has(facts.log[position])
}
