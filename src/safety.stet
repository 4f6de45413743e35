// Why the protocol is safe, in terms that Cluster's claims use. None of this runs.
//
// Each message says something about the cluster. It's true when it's sent, and nothing that happens
// later can make it false. So it's still true when it arrives, however late and however often.
import ./events { Event }
import ./messages { Message }
import ./orders { is_predecessor_done }
import ./window { Window }

pub spec fn is_true(message: Message, effects: [Event]) -> Bool {
  match message {
    :verdict(_, event, :done) => effects.has(event)
    :verdict(_, event, :ready) | :apply(:live, event) => is_predecessor_done(effects, event)
    else => true
  }
}

pub spec fn is_cleared_rightly(window: Window, effects: [Event]) -> Bool {
  every slot in window.slots {
    if slot.is_cleared { is_predecessor_done(effects, slot.entry.event) }
  }
}
