// One end of the connection between two replicas. It numbers its messages and repeats them until
// they're acknowledged, so the peer gets each one once, in order and undamaged.
import bytes { Bytes }
import crc
import ./planner { State }
import ./replica { Content, Message }

// These keep retries cheap while a peer is out of reach. One message can hold a whole history, so a
// large frame also waits longer before it's repeated.
const max_messages_per_packet = 32
const retry_bytes_per_tick = 256

const checksum_size = 4

// `first` is the number of the first of `messages`, and `received` acknowledges that many.
data Packet { received: Size, first: Size, messages: List<BareMessage> }
data BareMessage { checkpoint: Size, content: Content }

// The states that each of a packet's messages encloses. They follow it, if there are any.
data Enclosures { states: List<List<State>> }

Packet is Bytes
Enclosures is Bytes

// A message's number is never reused, so these decide all that's in a frame.
data Header { received: Size, first: Size, count: Size }

// `bare_size` is the size that it would have with no enclosures.
data Frame { header: Header, bytes: List<u8>, bare_size: Size }

// Times are in ticks.
pub type Link {
  retry_delay: Int,
  unacknowledged: Deque<Message> = Deque(),
  acknowledged: Size = 0,
  received: Size = 0,
  owes_acknowledgment: Bool = false,
  retry_at: Int = 0,
  // The last frame that had enclosures. However large, it may be repeated every few ticks, so it's
  // encoded only once.
  laden_frame: Frame? = none,
}

pub fn Link.new(retry_delay: Int) -> Link { Link { retry_delay } }

pub fn Link.queue(edit self, take message: Message) { @unacknowledged.push_back(message) }

// The time from which `next_frame` has something to send, or none if nothing is pending.
pub fn Link.due_at(self) -> Int? {
  if @owes_acknowledgment { 0 } else if @unacknowledged.is_empty() { none } else { @retry_at }
}

pub fn Link.next_frame(edit self, now: Int) -> List<u8>? {
  if now < (try @due_at()) { return none }
  count = if now >= @retry_at { min(@unacknowledged.size, max_messages_per_packet) } else { 0 }
  frame = @frame_with(Header { received: @received, first: @acknowledged, count })

  // Enclosures don't put off a retry, or asking for a plan could change which votes get through.
  if count > 0 {
    @retry_at = now + max(@retry_delay, frame.bare_size / retry_bytes_per_tick)
  }

  @owes_acknowledgment = false
  frame.bytes
}

// The frame with the oldest `header.count` messages that haven't been acknowledged.
fn Link.frame_with(edit self, header: Header) -> Frame {
  if @laden_frame is some(frame) and frame.header == header { return frame }
  var has_enclosures = false
  messages = List.filled_by(header.count, index => {
    message = @unacknowledged[index]
    if not message.enclosed.is_empty() { has_enclosures = true }
    BareMessage { checkpoint: message.checkpoint, content: message.content }
  })

  var body = bytes.encode(Packet { received: header.received, first: header.first, messages })
  bare_size = body.size + checksum_size
  if not has_enclosures { return Frame { header, bytes: seal(body), bare_size } }

  states = List.filled_by(header.count, index => @unacknowledged[index].enclosed)
  bytes.encode_to(Enclosures { states }, edit body)
  frame = Frame { header, bytes: seal(body), bare_size }
  @laden_frame = frame
  frame
}

// Returns the messages in the frame that are new. A damaged frame counts as a lost one.
pub fn Link.accept(edit self, frame: [u8]) -> List<Message> {
  (packet, enclosures) = read_frame(frame) else return []
  while @acknowledged < packet.received and @unacknowledged.pop_front() is not none {
    @acknowledged += 1
    @retry_at = 0
  }

  if packet.messages.is_empty() { return [] }

  // A repeat is acknowledged too, since the first acknowledgment may have been lost.
  @owes_acknowledgment = true
  seen = @received - packet.first
  if seen < 0 or seen >= packet.messages.size { return [] }
  @received = packet.first + packet.messages.size
  var fresh = List<Message>()
  for index, bare in take packet.messages {
    if index < seen { continue }
    BareMessage { checkpoint, content } = take bare
    fresh.push(Message { checkpoint, content, enclosed: enclosures?.states[index] else [] })
  }

  fresh
}

fn read_frame(frame: [u8]) -> (Packet, Enclosures?)? {
  body = try unseal(frame)
  var at = 0
  packet = try bytes.try_decode_at<Packet>(body, edit at)
  if at == body.size { return (packet, none) }
  (packet, try bytes.try_decode<Enclosures>(body[at..]))
}

// Without the checksum, a bit that flipped in transit would get a healthy replica blamed.
fn seal(take body: List<u8>) -> List<u8> {
  body.put_le32(crc.crc32(0, body))
  body
}

fn unseal(frame: [u8]) -> [u8]? {
  checksum_at = frame.size - checksum_size
  checksum = try frame.le32(checksum_at)
  body = frame[..checksum_at]
  if crc.crc32(0, body) == checksum { body } else { none }
}
