// One end of the connection between two replicas. It numbers its messages and repeats them until
// they're acknowledged, so the peer gets each one once, in order and undamaged.
import ./frame { Frame }
import ./packet { Encoded, Header }
import ./replica { Message }

// These keep retries cheap while a peer is out of reach. One message can hold a whole history, so a
// large frame also waits longer before it's repeated.
const max_messages_per_packet = 32
const retry_bytes_per_tick = 256

// Times are in ticks.
pub type Link {
  retry_delay: Int,
  unacknowledged: Deque<Message> = Deque(),
  acknowledged: Size = 0,
  received: Size = 0,
  owes_acknowledgment: Bool = false,
  retry_at: Int = 0,
  // The last frame in each direction that had messages. However large, it may be repeated thousands
  // of times, so it's encoded and decoded only once.
  last_sent: Encoded? = none,
  last_accepted: Frame? = none,
}

pub fn Link.new(retry_delay: Int) -> Link { Link { retry_delay } }

pub fn Link.queue(edit self, take message: Message) { @unacknowledged.push_back(message) }

// The time from which `next_frame` has something to send, or none if nothing is pending.
pub fn Link.due_at(self) -> Int? {
  if @owes_acknowledgment { 0 } else if @unacknowledged.is_empty() { none } else { @retry_at }
}

pub fn Link.next_frame(edit self, now: Int) -> Frame? {
  if now < (try @due_at()) { return none }
  count = if now >= @retry_at { min(@unacknowledged.size, max_messages_per_packet) } else { 0 }
  header = Header { received: @received, first: @acknowledged, count }
  @owes_acknowledgment = false
  if count == 0 { return packet.encode(header, @unacknowledged).frame }
  if @last_sent?.header != header { @last_sent = packet.encode(header, @unacknowledged) }
  encoded = @last_sent else panic("it has just been encoded, if it wasn't before")
  @retry_at = now + max(@retry_delay, encoded.bare_size / retry_bytes_per_tick)
  encoded.frame
}

// Returns the messages in the frame that are new. A damaged frame counts as a lost one.
pub fn Link.accept(edit self, frame: Frame) -> List<Message> {
  body = frame.unseal() else return []

  // A repeat is acknowledged too, since the first acknowledgment may have been lost.
  if @last_accepted == frame {
    @owes_acknowledgment = true
    return []
  }

  (header, messages) = packet.decode(body) else return []
  @drop_acknowledged(header.received)
  if messages.is_empty() { return [] }

  @last_accepted = frame
  @owes_acknowledgment = true
  @receive_new(header.first, messages)
}

// Stops repeating the first `count` messages. Once any is dropped, those behind it are due at once.
fn Link.drop_acknowledged(edit self, count: Size) {
  while @acknowledged < count and @unacknowledged.pop_front() is not none {
    @acknowledged += 1
    @retry_at = 0
  }
}

// Of messages that are numbered from `first`, this returns those that come next in order, and
// counts them as received.
fn Link.receive_new(edit self, first: Size, take messages: List<Message>) -> List<Message> {
  seen = @received - first
  if seen < 0 or seen >= messages.size { return [] }
  @received = first + messages.size
  messages.remove_range(0, seen)
  messages
}
