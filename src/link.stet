// One end of the connection between two replicas. It numbers its messages and repeats them until
// they're acknowledged, so the peer gets each one once, in order and undamaged.
import bytes { Bytes }
import crc
import ./replica { Message }

// These keep retries cheap while a peer is out of reach. One message can hold a whole history, so a
// large frame also waits longer before it's repeated.
const max_messages_per_packet = 32
const retry_bytes_per_tick = 256

// `first` is the number of the first of `messages`, and `received` acknowledges that many.
data Packet { received: Size, first: Size, messages: List<Message> }

Packet is Bytes

// Times are in ticks.
pub type Link {
  retry_delay: Int,
  unacknowledged: Deque<Message> = Deque(),
  acknowledged: Size = 0,
  received: Size = 0,
  owes_acknowledgment: Bool = false,
  retry_at: Int = 0,
}

pub fn Link.new(retry_delay: Int) -> Link { Link { retry_delay } }

pub fn Link.queue(edit self, take message: Message) { @unacknowledged.push_back(message) }

// The time from which `next_frame` has something to send, or none if nothing is pending.
pub fn Link.due_at(self) -> Int? {
  if @owes_acknowledgment { 0 } else if @unacknowledged.is_empty() { none } else { @retry_at }
}

pub fn Link.next_frame(edit self, now: Int) -> List<u8>? {
  if now < (try @due_at()) { return none }
  count = if now >= @retry_at { min(@unacknowledged.size, max_messages_per_packet) } else { 0 }
  messages = List.filled_by(count, index => @unacknowledged[index])
  frame = seal(Packet { received: @received, first: @acknowledged, messages })
  if count > 0 {
    @retry_at = now + max(@retry_delay, frame.size / retry_bytes_per_tick)
  }

  @owes_acknowledgment = false
  frame
}

// Returns the messages in the frame that are new. A damaged frame counts as a lost one.
pub fn Link.accept(edit self, frame: [u8]) -> List<Message> {
  packet = unseal(frame) else return []
  while @acknowledged < packet.received and @unacknowledged.pop_front() is not none {
    @acknowledged += 1
    @retry_at = 0
  }

  if packet.messages.is_empty() { return [] }

  // A repeat is acknowledged too, since the first acknowledgment may have been lost.
  @owes_acknowledgment = true
  seen = @received - packet.first
  if seen < 0 or seen >= packet.messages.size { return [] }
  @received = packet.first + packet.messages.size
  copy packet.messages[seen..]
}

// Without the checksum, a bit that flipped in transit would get a healthy replica blamed.
fn seal(packet: Packet) -> List<u8> {
  var frame = bytes.encode(packet)
  frame.put_le32(crc.crc32(0, frame))
  frame
}

fn unseal(frame: [u8]) -> Packet? {
  checksum_at = frame.size - 4
  checksum = try frame.le32(checksum_at)
  body = frame[..checksum_at]
  if crc.crc32(0, body) == checksum { bytes.try_decode<Packet>(body) } else { none }
}
