// One end of the connection between two replicas. It numbers its messages and repeats them until
// they're acknowledged, so the peer gets each one once, in order and undamaged.
import bytes { Bytes }
import ./frame { Frame, checksum_size }
import ./planner { State }
import ./replica { Content, Message }

// These keep retries cheap while a peer is out of reach. One message can hold a whole history, so a
// large frame also waits longer before it's repeated.
const max_messages_per_packet = 32
const retry_bytes_per_tick = 256

// `first` is the number of the first of `messages`, and `received` acknowledges that many.
data Packet { received: Size, first: Size, messages: List<BareMessage> }
data BareMessage { checkpoint: Size, content: Content }

// The states that each of a packet's messages encloses. They follow it, if there are any.
data Enclosures { states: List<List<State>> }

Packet is Bytes
Enclosures is Bytes

// A message's number is never reused, so these decide all that's in a frame.
data Header { received: Size, first: Size, count: Size }

// `bare_size` is the size that the frame would have with no enclosures.
data Encoded { header: Header, frame: Frame, bare_size: Size }

// Times are in ticks.
pub type Link {
  retry_delay: Int,
  unacknowledged: Deque<Message> = Deque(),
  acknowledged: Size = 0,
  received: Size = 0,
  owes_acknowledgment: Bool = false,
  retry_at: Int = 0,
  // The last frame in each direction that had messages. However large, it may be repeated thousands
  // of times, so it's encoded and decoded only once.
  last_sent: Encoded? = none,
  last_accepted: Frame? = none,
}

pub fn Link.new(retry_delay: Int) -> Link { Link { retry_delay } }

pub fn Link.queue(edit self, take message: Message) { @unacknowledged.push_back(message) }

// The time from which `next_frame` has something to send, or none if nothing is pending.
pub fn Link.due_at(self) -> Int? {
  if @owes_acknowledgment { 0 } else if @unacknowledged.is_empty() { none } else { @retry_at }
}

pub fn Link.next_frame(edit self, now: Int) -> Frame? {
  if now < (try @due_at()) { return none }
  count = if now >= @retry_at { min(@unacknowledged.size, max_messages_per_packet) } else { 0 }
  header = Header { received: @received, first: @acknowledged, count }
  @owes_acknowledgment = false
  if count == 0 { return @encode(header).frame }
  if @last_sent?.header != header { @last_sent = @encode(header) }
  encoded = @last_sent else panic("it has just been encoded, if it wasn't before")

  // Enclosures don't put off a retry, or asking for a plan could change which votes get through.
  @retry_at = now + max(@retry_delay, encoded.bare_size / retry_bytes_per_tick)
  encoded.frame
}

// The frame with the oldest `header.count` messages that haven't been acknowledged.
fn Link.encode(self, header: Header) -> Encoded {
  var has_enclosures = false
  messages = List.filled_by(header.count, index => {
    message = @unacknowledged[index]
    if not message.enclosed.is_empty() { has_enclosures = true }
    BareMessage { checkpoint: message.checkpoint, content: message.content }
  })

  var body = List<u8>()
  body.reserve(128)  // A vote's frame then never has to grow.
  bytes.encode_to(Packet { received: header.received, first: header.first, messages }, edit body)
  bare_size = body.size + checksum_size
  if has_enclosures {
    states = List.filled_by(header.count, index => @unacknowledged[index].enclosed)
    bytes.encode_to(Enclosures { states }, edit body)
  }

  Encoded { header, frame: Frame.seal(body), bare_size }
}

// Returns the messages in the frame that are new. A damaged frame counts as a lost one.
pub fn Link.accept(edit self, frame: Frame) -> List<Message> {
  body = frame.unseal() else return []

  // A repeat is acknowledged too, since the first acknowledgment may have been lost.
  if @last_accepted == frame {
    @owes_acknowledgment = true
    return []
  }

  (packet, enclosures) = decode(body) else return []
  while @acknowledged < packet.received and @unacknowledged.pop_front() is not none {
    @acknowledged += 1
    @retry_at = 0
  }

  if packet.messages.is_empty() { return [] }

  @last_accepted = frame
  @owes_acknowledgment = true
  seen = @received - packet.first
  if seen < 0 or seen >= packet.messages.size { return [] }
  @received = packet.first + packet.messages.size
  var fresh = List<Message>()
  for index, bare in take packet.messages {
    if index < seen { continue }
    BareMessage { checkpoint, content } = take bare
    fresh.push(Message { checkpoint, content, enclosed: enclosures?.states[index] else [] })
  }

  fresh
}

fn decode(body: [u8]) -> (Packet, Enclosures?)? {
  var at = 0
  packet = try bytes.try_decode_at<Packet>(body, edit at)
  if at == body.size { return (packet, none) }
  (packet, try bytes.try_decode<Enclosures>(body[at..]))
}
