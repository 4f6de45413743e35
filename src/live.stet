// The live lane's consumer. It asks the store where each event stands before it handles it.
import ./events { Event, Status }
import ./log { Batch }
import ./messages { Message }
import ./window { Window }

pub type Live { pub readonly window: Window = Window.new(0) }

pub fn Live.new() -> Live { Live {} }

// Returns the requests to send now, new or repeated.
pub fn Live.wake(edit self, now: Duration) -> List<Message> {
  var requests = List<Message>()
  for slot in @window.due_slots(now) {
    event = slot.entry.event
    may_handle = event.number == 1 or slot.is_cleared
    requests.push(if may_handle { :apply(:live, event) } else { :check(event) })
  }

  if @window.due_fetch(now) is some(fetch) { requests.push(:fetch(:live, fetch)) }
  requests
}

pub fn Live.on_batch(edit self, batch: Batch, now: Duration) { @window.accept(batch, now) }

pub fn Live.on_verdict(edit self, event: Event, status: Status) {
  match status {
    :done => _ = @window.settle(event)
    :ready => @window.clear(event)
    :early => {}
  }
}

pub fn Live.crash(edit self) { @window.crash() }
