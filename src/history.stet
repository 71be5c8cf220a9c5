// The replicas' saved histories between two checkpoints, and the search through them.
import ./ballot { ReplicaId, conflict }
import ./planner { Field, State }

// A log position counts the commands that have been applied, so the first command ends at 1. Each
// history has a state for every position after `start`, up to and including `end`.
pub type Histories {
  pub readonly start: Size,
  pub readonly end: Size,
  saved: [List<State>?; 3] = [none, none, none],
}
  claim every history in @saved {
    if history is some(states) { states.size == @end - @start }
  }

// `values` has each replica's value for the field, or none if its history wasn't searched.
pub data Difference { position: Size, field: Field, values: [Int?; 3] }

// The first command and field of an interval in which the other two replicas share a value, and
// this one has another.
pub data Slip { replica: ReplicaId, position: Size, field: Field, value: Int, others_value: Int }

pub fn Histories.new(start: Size, end: Size) -> Histories { Histories { start, end } }

pub fn Histories.has(self, owner: ReplicaId) -> Bool { @saved[Int(owner)] is not none }

pub fn Histories.has_all(self) -> Bool { @has(:a) and @has(:b) and @has(:c) }

pub fn Histories.get(self, owner: ReplicaId) -> List<State>? { @saved[Int(owner)] }

// A history is ignored if its owner has sent one already, or if it doesn't span the interval.
pub fn Histories.add(edit self, owner: ReplicaId, take states: List<State>) {
  claim @start == old @start and @end == old @end
  claim every other: ReplicaId {
    if other == owner and not (old self).has(owner) and (old states).size == @end - @start {
      @get(other) == old states
    } else {
      @get(other) == (old self).get(other)
    }
  }

  if not @has(owner) and states.size == @end - @start { @saved[Int(owner)] = states }
}

pub fn Histories.state(self, owner: ReplicaId, position: Int) -> State? {
  claim (result is not none) == (@has(owner) and @start < position <= @end)
  claim if @get(owner) is some(states) {
    every index, saved in states {
      if position == @start + 1 + index { result == saved }
    }
  }

  if position <= @start or position > @end { return none }
  if @saved[Int(owner)] is some(states) { states[position - @start - 1] } else { none }
}

// This has to be a scan. A later command can overwrite a difference and another can then arise, so
// a binary search could miss the first.
pub fn Histories.first_difference(self) -> Difference? {
  claim (result is none) == every position in @start + 1..=@end { @match_at(position) }
  claim if result is some(found) {
    @start < found.position <= @end
      and @is_described_by(found)
      and every earlier in @start + 1..found.position { @match_at(earlier) }
  }

  for previous in @start..@end {
    if @difference_at(previous + 1) is some(found) { return found }
  }

  none
}

// The first command and field for which the other two have one value and the suspect has another.
// It goes by field, so that another replica's passing error elsewhere doesn't hide the place. The
// suspect needn't have been outvoted, since a later command may have overwritten the difference.
pub fn Histories.first_odd_one_out(self, suspect: ReplicaId) -> Difference? {
  claim (result is none) == @is_never_odd_one_out_before(suspect, @end + 1)
  claim if result is some(found) {
    @is_first_odd_one_out_at(suspect, found.position, found.field) and @has_values_of(found)
  }

  for previous in @start..@end {
    position = previous + 1
    field =
      Field.all.first_where(field => @differs_alone_at(suspect, position, field)) else continue
    return Difference { position, field, values: @values(position, field) }
  }

  none
}

// Returns the slips in the order A, B, C.
pub fn Histories.slips(self) -> List<Slip> {
  claim every slip in result { @slip_of(slip.replica) == slip }
  claim every id: ReplicaId {
    if @slip_of(id) is some(slip) { result.has(slip) }
  }

  ReplicaId.all.filter_map(id => @slip_of(id))
}

pub fn Histories.slip_of(self, replica: ReplicaId) -> Slip? {
  claim (result is none) == @is_never_odd_one_out_before(replica, @end + 1)
  claim if result is some(slip) {
    slip.replica == replica
      and @is_first_odd_one_out_at(replica, slip.position, slip.field)
      and every owner: ReplicaId {
        @state(owner, slip.position)?.get(slip.field)
          == if owner == replica { slip.value } else { slip.others_value }
      }
  }

  Difference { position, field, values } = try @first_odd_one_out(replica)
  (peer, _) = replica.peers()
  (some(value), some(others_value)) =
    (values[Int(replica)], values[Int(peer)]) else panic("an odd one out takes three histories")
  Slip { replica, position, field, value, others_value }
}

fn Histories.differs_alone_at(self, suspect: ReplicaId, position: Int, field: Field) -> Bool {
  claim result == @is_odd_one_out(suspect, position, field)

  (one, other) = suspect.peers()
  majority = @value(one, position, field)
  conflict(@value(suspect, position, field), majority)
    and @value(other, position, field) == majority
}

fn Histories.difference_at(self, position: Size) -> Difference? {
  claim (result is none) == @match_at(position)
  claim if result is some(found) { found.position == position and @is_described_by(found) }

  for field in Field.all {
    [a, b, c] = @values(position, field)
    if conflict(a, b) or conflict(a, c) or conflict(b, c) {
      return Difference { position, field, values: [a, b, c] }
    }
  }

  none
}

fn Histories.values(self, position: Int, field: Field) -> [Int?; 3] {
  [@value(:a, position, field), @value(:b, position, field), @value(:c, position, field)]
}

fn Histories.value(self, owner: ReplicaId, position: Int, field: Field) -> Int? {
  @state(owner, position)?.get(field)
}

// Whether all the histories at hand have the same whole state at this position.
pub spec fn Histories.match_at(self, position: Int) -> Bool {
  every one: ReplicaId, other: ReplicaId {
    if @state(one, position) is some(x) and @state(other, position) is some(y) { x == y }
  }
}

spec fn Histories.field_matches(self, position: Int, field: Field) -> Bool {
  every one: ReplicaId, other: ReplicaId {
    if @state(one, position) is some(x) and @state(other, position) is some(y) {
      x.get(field) == y.get(field)
    }
  }
}

// Whether `found` names the first field that differs at its position, with the values saved there.
pub spec fn Histories.is_described_by(self, found: Difference) -> Bool {
  not @field_matches(found.position, found.field)
    and (every field: Field {
      if Int(field) < Int(found.field) { @field_matches(found.position, field) }
    })
    and @has_values_of(found)
}

spec fn Histories.has_values_of(self, found: Difference) -> Bool {
  every owner: ReplicaId {
    found.values[Int(owner)] == @state(owner, found.position)?.get(found.field)
  }
}

// Whether all three saved a value for the field here, and only the suspect's is different.
spec fn Histories.is_odd_one_out(self, suspect: ReplicaId, position: Int, field: Field) -> Bool {
  a = @state(:a, position)?.get(field) else return false
  b = @state(:b, position)?.get(field) else return false
  c = @state(:c, position)?.get(field) else return false
  match suspect {
    :a => b == c and a != b
    :b => a == c and b != a
    :c => a == b and c != a
  }
}

spec fn Histories.is_never_odd_one_out_before(self, suspect: ReplicaId, limit: Int) -> Bool {
  every position in @start + 1..limit {
    every field: Field { not @is_odd_one_out(suspect, position, field) }
  }
}

spec fn Histories.is_first_odd_one_out_at(
  self,
  suspect: ReplicaId,
  position: Int,
  field: Field,
) -> Bool {
  @is_odd_one_out(suspect, position, field)
    and @is_never_odd_one_out_before(suspect, position)
    and every earlier: Field {
      if Int(earlier) < Int(field) { not @is_odd_one_out(suspect, position, earlier) }
    }
}

// If two of the three histories are the same, only the third slips, where it first leaves them.
pub proof fn only_the_odd_history_slips(histories: Histories, odd: ReplicaId, position: Int) {
  spec one = odd.peers().0
  spec other = odd.peers().1

  require histories.has_all(), histories.start < position <= histories.end
  require every at in histories.start + 1..=histories.end {
    histories.state(one, at) == histories.state(other, at)
  }

  require every at in histories.start + 1..position {
    histories.state(odd, at) == histories.state(one, at)
  }

  require histories.state(odd, position) != histories.state(one, position)

  claim histories.slip_of(odd)?.position == position
  claim histories.slip_of(one) is none and histories.slip_of(other) is none
}
