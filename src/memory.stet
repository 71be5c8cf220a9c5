// Simulated memory errors.
import random
import ./ballot { ReplicaId }
import ./planner { Field, State }

pub type Bit = Int where 0 <= it < 64

// A bit that flips in a replica's working state, just after the command at `position` has run and
// before its result is saved.
pub data Flip { replica: ReplicaId, position: Size, field: Field, bit: Bit }

pub Flip is Shown {
  fn text(self) -> Text { "{@replica.label}:{@position}:{@field.name}:{@bit}" }
}

pub Flip is FromText {
  misfit = "must be REPLICA:COMMAND:FIELD:BIT, as in B:6:fuel:12, with a bit from 0 to 63"

  fn read(text: Str) -> Flip? {
    [replica, position, field, bit] = text.split(':').list() else return none
    Flip {
      replica: try ReplicaId.from_label(replica),
      position: try Size.of(try position.parse_digits(10)),
      field: try Field.from_name(field),
      bit: try Bit.of(try bit.parse_digits(10)),
    }
  }
}

pub fn Flip.random(edit rng: random.Rng, log_size: Size) -> Flip {
  require log_size >= 1

  Flip {
    replica: ReplicaId.all[rng.below(ReplicaId.all.size)],
    position: rng.between(1, log_size),
    field: Field.all[rng.below(Field.all.size)],
    bit: rng.below(64),
  }
}

// A flip that has happened, with the field's value on each side of it.
pub data Strike { flip: Flip, before: Int, after: Int }

pub type Memory {
  planned: Map<(ReplicaId, Size), List<Flip>>,
  pub readonly strikes: List<Strike> = [],
}

pub fn Memory.new(flips: [Flip]) -> Memory {
  var planned = Map<(ReplicaId, Size), List<Flip>>()
  for flip in flips {
    planned.get_or_insert((flip.replica, flip.position), []).push(flip)
  }

  Memory { planned }
}

// Returns the state as the replica's memory holds it at this position.
pub fn Memory.hold(edit self, replica: ReplicaId, position: Size, take state: State) -> State {
  flips = @planned.get((replica, position)) else return state
  for flip in flips {
    before = state.get(flip.field)
    after = before ^ (1 <<% flip.bit)
    state.set(flip.field, after)
    @strikes.push(Strike { flip, before, after })
  }

  state
}

test "a flip changes one bit, on one replica at one position" {
  var memory = Memory.new([
    Flip { replica: :b, position: 3, field: :fuel, bit: 1 },
    Flip { replica: :b, position: 3, field: :clock, bit: 63 },
  ])

  state = State { fuel: 7 }
  expect memory.hold(:a, 3, state) == state and memory.hold(:b, 2, state) == state
  expect memory.hold(:b, 3, state) == State { fuel: 5, clock: Int.min_value() }
  expect memory.strikes.map(strike => (strike.before, strike.after))
    == [(7, 5), (0, Int.min_value())]
}

test "random flips reach every replica, command, field and bit, and no other command" {
  var rng = random.new(1)
  flips = List.filled_by(2_000, _ => Flip.random(edit rng, 3))
  expect Set.of(flips.map(flip => Int(flip.position))) == Set.of([1, 2, 3])
  expect Set.of(flips.map(flip => (flip.replica, flip.field))).size == 3 * 6
  expect Set.of(flips.map(flip => Int(flip.bit))).size == 64
}

test "a flip reads back as it's printed" (flip: Flip) { expect Flip.read("{flip}") == flip }

test "text that isn't a flip is refused" {
  text =
    each("", "B:6:fuel", "D:6:fuel:1", "B:-6:fuel:1", "B:6:oil:1", "B:6:fuel:64", "B:6:fuel:1:")
  expect Flip.read(text) is none
}
