// The messages that are on their way. Whoever drives the cluster chooses when each one arrives, or
// that it's lost or repeated.
must only panic explicitly

import ./messages { Message }

pub type MessageId = Size

pub type Network {
  pub readonly in_flight: Map<MessageId, Message> = Map(),
  pub readonly sent_count: Size = 0,  // Ids count up from 0.
}

pub fn Network.new() -> Network { Network {} }

pub fn Network.send(edit self, take message: Message) {
  @in_flight[@sent_count] = message
  @sent_count += 1
}

pub fn Network.send_all(edit self, take messages: List<Message>) {
  claim every id, message in @in_flight {
    (old @in_flight).get(id) == message or (old messages).has(message)
  }

  for message in take messages { @send(message) }
}

pub fn Network.remove(edit self, id: MessageId) -> Message {
  @in_flight.swap_remove(id) else panic("a message arrives or is lost only once")
}
