// Simulated memory errors.
import ./ballot { ReplicaId }
import ./planner { Field, State }

pub type Bit = Int where 0 <= it < 64

// A bit that flips in a replica's working state, just after the command at `position` has run and
// before its result is saved.
pub data Flip { replica: ReplicaId, position: Size, field: Field, bit: Bit }

// A flip that has happened, with the field's value on each side of it.
pub data Strike { flip: Flip, before: Int, after: Int }

pub type Memory {
  planned: Map<(ReplicaId, Size), List<Flip>>,
  pub readonly strikes: List<Strike> = [],
}

pub fn Memory.new(flips: [Flip]) -> Memory {
  var planned = Map<(ReplicaId, Size), List<Flip>>()
  for flip in flips {
    planned.get_or_insert((flip.replica, flip.position), []).push(flip)
  }

  Memory { planned }
}

// Returns the state as the replica's memory holds it at this position.
pub fn Memory.hold(edit self, replica: ReplicaId, position: Size, take state: State) -> State {
  flips = @planned.get((replica, position)) else return state
  for flip in flips {
    before = state.get(flip.field)
    after = before ^ (1 <<% flip.bit)
    state.set(flip.field, after)
    @strikes.push(Strike { flip, before, after })
  }

  state
}

test "a flip changes one bit, on one replica at one position" {
  var memory = Memory.new([
    Flip { replica: :b, position: 3, field: :fuel, bit: 1 },
    Flip { replica: :b, position: 3, field: :clock, bit: 63 },
  ])

  state = State { fuel: 7 }
  expect memory.hold(:a, 3, state) == state and memory.hold(:b, 2, state) == state
  expect memory.hold(:b, 3, state) == State { fuel: 5, clock: Int.min_value() }
  expect memory.strikes.map(strike => (strike.before, strike.after))
    == [(7, 5), (0, Int.min_value())]
}
