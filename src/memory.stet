// Simulated memory errors.
import random
import ./ballot { ReplicaId }
import ./planner { Field, State }

pub type Bit = Int where 0 <= it < 64
pub type BitValue = Int where 0 <= it <= 1

// A bit that flips in a replica's working state, just after the command at `position` has run and
// before its result is saved.
pub data Flip { replica: ReplicaId, position: Size, field: Field, bit: Bit }

pub Flip is Shown {
  fn text(self) -> Text { "{@replica.label}:{@position}:{@field.name}:{@bit}" }
}

pub Flip is FromText {
  misfit = "must be REPLICA:COMMAND:FIELD:BIT, as in B:6:fuel:12, with a bit from 0 to 63"

  fn read(text: Str) -> Flip? {
    [replica, position, field, bit] = text.split(':').list() else return none
    Flip {
      replica: try ReplicaId.from_label(replica),
      position: try Size.of(try position.parse_digits(10)),
      field: try Field.from_name(field),
      bit: try Bit.of(try bit.parse_digits(10)),
    }
  }
}

pub fn Flip.random(edit rng: random.Rng, log_size: Size) -> Flip {
  require log_size >= 1

  Flip {
    replica: ReplicaId.all[rng.below(ReplicaId.all.size)],
    position: rng.between(1, log_size),
    field: Field.all[rng.below(Field.all.size)],
    bit: rng.below(64),
  }
}

// A flip that has happened, with the field's value on each side of it.
pub data Strike { flip: Flip, before: Int, after: Int }

// A bit of a replica's working state that has one value after the command at `position`, and after
// every later one.
pub data StuckBit { replica: ReplicaId, position: Size, field: Field, bit: Bit, value: BitValue }

pub StuckBit is Shown {
  fn text(self) -> Text { "{@replica.label}:{@position}:{@field.name}:{@bit}:{@value}" }
}

pub StuckBit is FromText {
  misfit = "must be REPLICA:COMMAND:FIELD:BIT:VALUE, as in B:2:fuel:3:1, with a bit from 0 to 63 and a value of 0 or 1"

  fn read(text: Str) -> StuckBit? {
    (place, some(digits)) = text.cut_last(':') else return none
    Flip { replica, position, field, bit } = try Flip.read(place)
    StuckBit { replica, position, field, bit, value: try BitValue.of(try digits.parse_digits(10)) }
  }
}

pub fn StuckBit.is_same_bit(self, other: StuckBit) -> Bool {
  @replica == other.replica and @field == other.field and @bit == other.bit
}

pub type Memory {
  planned: Map<(ReplicaId, Size), List<Flip>>,
  // A list for each of A, B and C.
  stuck_bits: List<List<StuckBit>>,
  pub readonly strikes: List<Strike> = [],
}

pub fn Memory.new(flips: [Flip], stuck_bits: [StuckBit] = []) -> Memory {
  var planned = Map<(ReplicaId, Size), List<Flip>>()
  for flip in flips {
    planned.get_or_insert((flip.replica, flip.position), []).push(flip)
  }

  Memory {
    planned,
    stuck_bits: ReplicaId.all.map(id => stuck_bits.filter(stuck => stuck.replica == id)),
  }
}

// Returns the state as the replica's memory holds it at this position.
pub fn Memory.hold(edit self, replica: ReplicaId, position: Size, take state: State) -> State {
  @strike(replica, position, edit state)
  for stuck in @stuck_bits[Int(replica)] {
    if position < stuck.position { continue }
    other_bits = state.get(stuck.field) & ~(1 <<% stuck.bit)
    state.set(stuck.field, other_bits | (Int(stuck.value) <<% stuck.bit))
  }

  state
}

fn Memory.strike(edit self, replica: ReplicaId, position: Size, edit state: State) {
  flips = @planned.get((replica, position)) else return
  for flip in flips {
    before = state.get(flip.field)
    after = before ^ (1 <<% flip.bit)
    state.set(flip.field, after)
    @strikes.push(Strike { flip, before, after })
  }
}

test "a flip changes one bit, on one replica at one position" {
  var memory = Memory.new([
    Flip { replica: :b, position: 3, field: :fuel, bit: 1 },
    Flip { replica: :b, position: 3, field: :clock, bit: 63 },
  ])

  state = State { fuel: 7 }
  expect memory.hold(:a, 3, state) == state and memory.hold(:b, 2, state) == state
  expect memory.hold(:b, 3, state) == State { fuel: 5, clock: Int.min_value() }
  expect memory.strikes.map(strike => (strike.before, strike.after))
    == [(7, 5), (0, Int.min_value())]
}

test "random flips reach every replica, command, field and bit, and no other command" {
  var rng = random.new(1)
  flips = List.filled_by(2_000, _ => Flip.random(edit rng, 3))
  expect Set.of(flips.map(flip => Int(flip.position))) == Set.of([1, 2, 3])
  expect Set.of(flips.map(flip => (flip.replica, flip.field))).size == 3 * 6
  expect Set.of(flips.map(flip => Int(flip.bit))).size == 64
}

test "a flip reads back as it's printed" (flip: Flip) { expect Flip.read("{flip}") == flip }

test "text that isn't a flip is refused" {
  text =
    each("", "B:6:fuel", "D:6:fuel:1", "B:-6:fuel:1", "B:6:oil:1", "B:6:fuel:64", "B:6:fuel:1:")
  expect Flip.read(text) is none
}

test "a stuck bit is forced on one replica, from its command on" {
  var memory = Memory.new(
    [],
    [
      StuckBit { replica: :b, position: 3, field: :fuel, bit: 1, value: 0 },
      StuckBit { replica: :b, position: 4, field: :clock, bit: 63, value: 1 },
    ],
  )

  state = State { fuel: 7 }
  forced = State { fuel: 5, clock: Int.min_value() }
  expect memory.hold(:a, 4, state) == state and memory.hold(:b, 2, state) == state
  expect memory.hold(:b, 3, state) == State { fuel: 5 }
  expect memory.hold(:b, each(4, 99), each(state, forced)) == forced
}

test "a flip can't free a stuck bit" {
  var memory = Memory.new(
    [Flip { replica: :b, position: 3, field: :fuel, bit: 1 }],
    [StuckBit { replica: :b, position: 3, field: :fuel, bit: 1, value: 1 }],
  )

  expect memory.hold(:b, 3, State { fuel: 7 }) == State { fuel: 7 }
  expect memory.strikes.map(strike => (strike.before, strike.after)) == [(7, 5)]
}

test "a stuck bit reads back as it's printed" (stuck: StuckBit) {
  expect StuckBit.read("{stuck}") == stuck
}
