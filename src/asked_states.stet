// An interval's asked commands, which are those that `--plan-at` names, and the states that a
// replica has heard for them.
import ./ballot { Ballot, ReplicaId }
import ./planner { State }

// Most intervals have none, and there can be a million intervals, so those take just a word.
pub type AskedStates { contents: Box<Contents>? }
  claim if @contents is some(contents) { not contents.positions.is_empty() }

data Contents {
  positions: List<Size>,
  // What each replica's vote enclosed, which is its state at each of those positions.
  enclosures: [List<State>; 3] = [[], [], []],
}

// The positions in `asked` that are after `start`, up to and including `end`.
pub fn AskedStates.new(asked: Set<Size>, start: Size, end: Size) -> AskedStates {
  claim result.positions() == between(asked, start, end)
  claim every voter: ReplicaId { result.enclosure(voter).is_empty() }

  var positions = List<Size>()
  for previous in start..end {
    invariant positions == between(asked, start, previous)

    if asked.has(previous + 1) { positions.push(previous + 1) }
  }

  AskedStates { contents: if positions.is_empty() { none } else { Box.of(Contents { positions }) } }
}

// They're in rising order.
pub fn AskedStates.positions(self) -> [Size] {
  if @contents is some(contents) { contents.positions } else { [] }
}

pub fn AskedStates.enclosure(self, voter: ReplicaId) -> [State] {
  if @contents is some(contents) { contents.enclosures[Int(voter)] } else { [] }
}

pub fn AskedStates.set_enclosure(edit self, voter: ReplicaId, take states: List<State>) {
  claim @positions() == (old self).positions()
  claim every other: ReplicaId {
    @enclosure(other)
      == if other == voter and not @positions().is_empty() {
        old states
      } else {
        (old self).enclosure(other)
      }
  }

  if edit @contents is some(contents) { contents.enclosures[Int(voter)] = states }
}

// The state that two replicas saved at `positions()[index]`. One replica's word isn't enough, even
// if it matched at the checkpoint, since a later command may have overwritten its error.
pub fn AskedStates.agreed_state(self, index: Size) -> State? {
  claim every plan: State { (result == plan) == (@support(index, plan) >= 2) }

  if @ballot(index).verdict() is :agreed(state) { state } else { none }
}

// The states that have been heard for `positions()[index]`.
pub fn AskedStates.ballot(self, index: Size) -> Ballot {
  claim every voter: ReplicaId { result.vote(voter) == @enclosure(voter).get(index) }

  var ballot = Ballot.new()
  for voter in ReplicaId.all {
    if @enclosure(voter).get(index) is some(state) { ballot.cast(voter, state) }
  }

  ballot
}

// The positions in `asked` after `start`, up to and including `end`, each once and in rising order.
pub spec fn between(asked: Set<Size>, start: Size, end: Size) -> [Size] {
  decreases end
  claim every position in result { start < position <= end and asked.has(position) }
  claim every position in asked {
    if start < position <= end { result.has(position) }
  }

  claim every index in 1..result.size { result[index - 1] < result[index] }

  if end <= start { return [] }
  between(asked, start, end - 1) + if asked.has(end) { [end] } else { [] }
}

// How many replicas' votes enclosed exactly this state for `positions()[index]`.
pub spec fn AskedStates.support(self, index: Int, state: State) -> Int {
  Int(@enclosure(:a).get(index) == state)
    + Int(@enclosure(:b).get(index) == state)
    + Int(@enclosure(:c).get(index) == state)
}
