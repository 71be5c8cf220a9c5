// How a link's messages are laid out in a frame.
//
// A frame's size decides when it's repeated, and so which votes get through before an outage.
// Asking for a plan mustn't change that, though it makes votes larger. So each message is split in
// two. The `Packet` has the bytes that would be sent if no plan were asked for, and the link times
// its retries by those alone. The states that the votes enclose follow it, if there are any.
import bytes { Bytes }
import ./frame { Frame, checksum_size }
import ./planner { State }
import ./replica { Content, Message }

// A frame acknowledges `received` of the peer's messages, and holds `count` of its sender's, which
// are numbered from `first`. A number is never reused, so these decide all that's in the frame.
pub data Header { received: Size, first: Size, count: Size }

// `bare_size` is the size that the frame would have with no enclosures.
pub data Encoded { header: Header, frame: Frame, bare_size: Size }

data Packet { received: Size, first: Size, messages: List<BareMessage> }
data BareMessage { checkpoint: Size, content: Content }

// There's a list for each of the packet's messages.
data Enclosures { states: List<List<State>> }

Packet is Bytes
Enclosures is Bytes

// Returns the frame with the first `header.count` messages of the queue.
pub fn encode(header: Header, queue: Deque<Message>) -> Encoded {
  var has_enclosures = false
  messages = List.filled_by(header.count, index => {
    message = queue[index]
    if not message.enclosed.is_empty() { has_enclosures = true }
    BareMessage { checkpoint: message.checkpoint, content: message.content }
  })

  var body = List<u8>()
  body.reserve(128)  // A vote's frame then never has to grow.
  bytes.encode_to(Packet { received: header.received, first: header.first, messages }, edit body)
  bare_size = body.size + checksum_size
  if has_enclosures {
    states = List.filled_by(header.count, index => queue[index].enclosed)
    bytes.encode_to(Enclosures { states }, edit body)
  }

  Encoded { header, frame: Frame.seal(body), bare_size }
}

// Reads a frame's body, and puts each message back together.
pub fn decode(body: [u8]) -> (Header, List<Message>)? {
  var at = 0
  Packet { received, first, messages } = try bytes.try_decode_at<Packet>(body, edit at)
  enclosures = if at == body.size {
    none
  } else {
    some(try bytes.try_decode<Enclosures>(body[at..]))
  }

  var whole = List<Message>()
  for index, bare in take messages {
    BareMessage { checkpoint, content } = take bare
    whole.push(Message { checkpoint, content, enclosed: enclosures?.states[index] else [] })
  }

  (Header { received, first, count: whole.size }, whole)
}
