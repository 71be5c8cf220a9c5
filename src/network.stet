// A simulated network that loses, repeats, damages, delays and reorders frames, and cuts replicas
// off. Its seed decides every fault, so a run can be repeated.
import random
import ./ballot { ReplicaId }
import ./frame { Frame }

pub type Percent = Int where 0 <= it <= 100
pub type Delay = u16 where it >= 1

// Nothing reaches or leaves the replica from tick `start` until just before `end`, or for good.
pub data Outage { replica: ReplicaId, start: u32, end: u32? }

pub Outage is Shown {
  fn text(self) -> Text {
    "{@replica.label}:{@start}" + if @end is some(end) { "-{end}" } else { "" }
  }
}

pub Outage is FromText {
  misfit = "must be REPLICA:START or REPLICA:START-END, in rising ticks, as in C:5-40"

  fn read(text: Str) -> Outage? {
    (label, some(span)) = text.cut(':') else return none
    (first, last) = span.cut('-')
    replica = try ReplicaId.from_label(label)
    start = try u32.of(try first.parse_digits(10))
    digits = last else return Outage { replica, start, end: none }
    end = try u32.of(try digits.parse_digits(10))
    if start < end { Outage { replica, start, end } } else { none }
  }
}

pub data Conditions {
  loss: Percent = 0,
  duplication: Percent = 0,
  damage: Percent = 0,
  max_delay: Delay = 1,
  outages: List<Outage> = [],
}

pub data Delivery { arrives_at: Int, sender: ReplicaId, receiver: ReplicaId, frame: Frame }

// Counts of frames.
pub data Traffic {
  sent: Int = 0,
  lost: Int = 0,
  duplicated: Int = 0,
  damaged: Int = 0,
  cut_off: Int = 0,
}

pub fn Traffic.plus(self, other: Traffic) -> Traffic {
  Traffic {
    sent: @sent + other.sent,
    lost: @lost + other.lost,
    duplicated: @duplicated + other.duplicated,
    damaged: @damaged + other.damaged,
    cut_off: @cut_off + other.cut_off,
  }
}

// The ticks from `start` until just before `end`, or for good, in which two replicas are out of
// touch.
data Blackout { start: u32, end: u32? }

// Returns them in rising order. Outages that touch or overlap make one, whichever end they're at.
fn blackouts_between(one: ReplicaId, other: ReplicaId, outages: [Outage]) -> List<Blackout> {
  var blackouts = List<Blackout>()
  for outage in outages.sorted_by(outage => outage.start) {
    if outage.replica != one and outage.replica != other { continue }
    if edit blackouts.last() is some(last) {
      last_end = last.end else break
      if outage.start <= last_end {
        last.end = outage.end.map(end => max(end, last_end))
        continue
      }
    }

    blackouts.push(Blackout { start: outage.start, end: outage.end })
  }

  blackouts
}

pub type Network {
  conditions: Conditions,
  // For each sender and receiver.
  blackouts: List<List<List<Blackout>>>,
  rng: random.Rng,
  in_flight: Heap<Delivery> = Heap(),
  pub readonly traffic: Traffic = Traffic {},
}

pub fn Network.new(take conditions: Conditions, take rng: random.Rng) -> Network {
  blackouts = ReplicaId.all.map(one => {
    ReplicaId.all.map(other => blackouts_between(one, other, conditions.outages))
  })

  Network { conditions, blackouts, rng }
}

pub fn Network.send(edit self, now: Int, sender: ReplicaId, receiver: ReplicaId, frame: Frame) {
  @traffic.sent += 1
  if @happens(@conditions.loss) {
    @traffic.lost += 1
    return
  }

  @launch(now, sender, receiver, frame)
  if @happens(@conditions.duplication) {
    @traffic.duplicated += 1
    @launch(now, sender, receiver, frame)
  }
}

fn Network.launch(edit self, now: Int, sender: ReplicaId, receiver: ReplicaId, take frame: Frame) {
  arrives_at = now + 1 + @rng.below(@conditions.max_delay)
  if [now, arrives_at].any(time => @blackout_at(time, sender, receiver) is not none) {
    @traffic.cut_off += 1
    return
  }

  if @happens(@conditions.damage) {
    @traffic.damaged += 1
    frame.flip(@rng.below(frame.size() * 8))
  }

  @in_flight.push(Delivery { arrives_at, sender, receiver, frame }, arrives_before)
}

fn Network.happens(edit self, chance: Percent) -> Bool { @rng.below(100) < chance }

fn arrives_before(one: Delivery, other: Delivery) -> Bool { one.arrives_at < other.arrives_at }

pub fn Network.next_arrival(self) -> Int? { @in_flight.peek()?.arrives_at }

pub fn Network.take_arrived(edit self, now: Int) -> Delivery? {
  if (try @next_arrival()) <= now { @in_flight.pop(arrives_before) } else { none }
}

// This is asked of each link at each event, so it mustn't scan the outages.
fn Network.blackout_at(self, time: Int, one: ReplicaId, other: ReplicaId) -> Blackout? {
  blackouts = @blackouts[Int(one)][Int(other)]
  started = blackouts.partition_point(blackout => blackout.start <= time)
  latest = try blackouts.get(started - 1)
  if latest.end is some(end) and end <= time { none } else { latest }
}

// The first tick from `time` on at which a frame between two replicas has a chance, or none if it
// never will again.
pub fn Network.next_chance(self, time: Int, one: ReplicaId, other: ReplicaId) -> Int? {
  if @conditions.loss == 100 or @conditions.damage == 100 { return none }
  blackout = @blackout_at(time, one, other) else return time
  Int(try blackout.end)
}
