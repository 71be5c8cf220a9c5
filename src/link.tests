import codec
import random
import ./frame { bytes_of }
import ./planner { State }

fn vote(checkpoint: Size) -> Message { Message { checkpoint, content: :vote(State { fuel: 7 }) } }

fn vote_enclosing(checkpoint: Size, count: Size) -> Message {
  Message {
    ..vote(checkpoint),
    enclosed: List.filled_by(count, fuel => State { clock: checkpoint, fuel }),
  }
}

fn history(checkpoint: Size, states: List<State>) -> Message {
  Message { checkpoint, content: :history(states) }
}

fn frame_from(edit link: Link, now: Int) -> Frame {
  link.next_frame(now) else panic("nothing is due")
}

test "a message is repeated until it's acknowledged" {
  var sender = Link.new(10), receiver = Link.new(10)
  sender.queue(vote(0))
  _lost = frame_from(edit sender, 0)
  expect sender.next_frame(9) is none
  expect receiver.accept(frame_from(edit sender, 10)) == [vote(0)]

  _lost_acknowledgment = frame_from(edit receiver, 11)
  expect receiver.accept(frame_from(edit sender, 20)).is_empty()
  expect sender.accept(frame_from(edit receiver, 21)).is_empty()
  expect sender.due_at() is none and receiver.due_at() is none
}

test "a repeated frame acknowledges what has arrived since it was first sent" {
  var one = Link.new(10), other = Link.new(10)
  one.queue(vote(0))
  other.queue(vote(0))
  _lost = frame_from(edit one, 0)
  expect one.accept(frame_from(edit other, 0)) == [vote(0)]

  _lost_acknowledgment = frame_from(edit one, 1)
  expect other.accept(frame_from(edit one, 10)) == [vote(0)]
  expect other.unacknowledged.is_empty()
}

// A frame's size decides when it's repeated, so a larger vote would change the timing of every run.
test "a vote's frame keeps its size" {
  var sender = Link.new(10)
  sender.queue(vote(0))
  expect frame_from(edit sender, 0).size() == 42
}

test "a frame keeps its bytes, with or without enclosures" {
  bare = "831e36b645c09000a1029b527c5301c194a586c802930df91a5654e576afc400000000070000"
  enclosures = "812d3d61a206c802930df91a5654e576afc4000001000000000001000100"
  (count, expected) = each((0, "{bare}2c2c708a"), (2, "{bare}{enclosures}fa8bb771"))
  var sender = Link.new(10)
  sender.queue(vote_enclosing(1, count))
  expect codec.hex(bytes_of(frame_from(edit sender, 0)).value) == expected
}

test "the states that a vote encloses don't put off its retry" {
  var bare = Link.new(1), laden = Link.new(1)
  for number in 0..each(1..=40) {
    bare.queue(vote(number))
    laden.queue(vote_enclosing(number, 100))
  }

  expect frame_from(edit laden, 0).size() > frame_from(edit bare, 0).size() + retry_bytes_per_tick
  expect laden.due_at() == bare.due_at()
}

test "a frame with any one bit flipped, or cut short, is ignored" {
  var sender = Link.new(10), receiver = Link.new(10)
  message = vote_enclosing(0, each(0, 2))
  sender.queue(message)
  frame = frame_from(edit sender, 0)
  for at in 0..frame.size() {
    expect receiver.accept(Frame.of(bytes_of(frame)[..at])).is_empty()
    for bit in 0..8 {
      var damaged = copy frame
      damaged.flip(at * 8 + bit)
      expect receiver.accept(damaged).is_empty()
    }
  }

  expect receiver.accept(frame) == [message]
}

test "a repeat is acknowledged again, unless it's damaged" {
  var sender = Link.new(10), receiver = Link.new(10)
  sender.queue(vote(0))
  frame = frame_from(edit sender, 0)
  expect receiver.accept(frame) == [vote(0)]
  _lost_acknowledgment = frame_from(edit receiver, 1)

  var damaged = copy frame
  damaged.flip(0)
  expect receiver.accept(damaged).is_empty() and receiver.due_at() is none
  expect receiver.accept(frame).is_empty() and receiver.due_at() is not none
}

test "a long history with a bit flipped is ignored too" (choice: u32) {
  var sender = Link.new(10), receiver = Link.new(10)
  long = history(0, List.filled_by(500, fuel => State { fuel }))
  sender.queue(long)
  frame = frame_from(edit sender, 0)
  var damaged = copy frame
  damaged.flip(Int(choice) % (frame.size() * 8))
  expect receiver.accept(damaged).is_empty()
  expect receiver.accept(frame) == [long]
}

// The time that a run takes goes with the bytes that it sends, so they mustn't go with the size of
// the backlog times the length of an outage.
test "retries to a silent peer cost little for each tick, whatever is queued" (seed: Int) {
  var rng = random.new(seed), sender = Link.new(rng.between(1, 9))
  for number in 0..rng.between(1, 40) {
    states = List.filled_by(rng.below(300), fuel => State { fuel })
    sender.queue(if rng.chance(0.5) { vote(number) } else { history(number, states) })
  }

  frame_size = frame_from(edit sender, 0).size()
  ticks = 1_000
  var repeated = 0
  for now in 1..=ticks { repeated += sender.next_frame(now)?.size() else 0 }
  expect frame_size <= repeated <= 500 * ticks
}

type End = left | right

// Any frame that was ever sent can be delivered at any time, or never.
type Event = queue(End, count: u8) | transmit(End) | deliver(End, frame: u8)

test "each end gets the other's messages once and in order" (events: List<Event>) {
  var links = [Link.new(2), Link.new(2)]
  var queued = [List<Message>(), List<Message>()], got = [List<Message>(), List<Message>()]
  var sent = [List<Frame>(), List<Frame>()]
  var now = 0
  for event in events {
    now += 1
    match event {
      :queue(end, count) => for _ in 0..count {
        number = queued[Int(end)].size
        message = vote_enclosing(number, number % 3)
        queued[Int(end)].push(message)
        links[Int(end)].queue(message)
      }
      :transmit(end) => if links[Int(end)].next_frame(now) is some(frame) {
        sent[Int(end)].push(frame)
      }
      :deliver(end, choice) => {
        frames = sent[1 - Int(end)]
        if frames.is_empty() { continue }
        got[Int(end)].append(links[Int(end)].accept(frames[Int(choice) % frames.size]))
      }
    }
  }

  // The network then recovers.
  while links.any(link => link.due_at() is not none) {
    now += 1
    for end in 0..2 {
      frame = links[end].next_frame(now) else continue
      got[1 - end].append(links[1 - end].accept(frame))
    }
  }

  expect got[0] == queued[1] and got[1] == queued[0]
}
