// The commands of one interval whose plans were asked for, and the states that a replica has heard
// for them.
import ./ballot { Ballot, ReplicaId }
import ./planner { State }

// Most intervals have none, and there can be a million intervals, so those take just a word.
pub type Requests { asked: Box<Asked>? }

data Asked {
  positions: List<Size>,
  // What each replica's vote enclosed, which is its state at each of those positions.
  enclosures: [List<State>; 3] = [[], [], []],
}

// The positions in `asked` that are after `start`, up to and including `end`.
pub fn Requests.new(asked: Set<Size>, start: Size, end: Size) -> Requests {
  var positions = List<Size>()
  for previous in start..end {
    if asked.has(previous + 1) { positions.push(previous + 1) }
  }

  Requests { asked: if positions.is_empty() { none } else { Box.of(Asked { positions }) } }
}

// They're in rising order.
pub fn Requests.positions(self) -> [Size] {
  if @asked is some(asked) { asked.positions } else { [] }
}

pub fn Requests.enclosure(self, voter: ReplicaId) -> [State] {
  if @asked is some(asked) { asked.enclosures[Int(voter)] } else { [] }
}

pub fn Requests.set_enclosure(edit self, voter: ReplicaId, take states: List<State>) {
  if edit @asked is some(asked) { asked.enclosures[Int(voter)] = states }
}

// The state that two replicas saved at `positions()[index]`. One replica's word isn't enough, even
// if it matched at the checkpoint, since a later command may have overwritten its error.
pub fn Requests.agreed_state(self, index: Size) -> State? {
  var ballot = Ballot.new()
  for voter in ReplicaId.all {
    if @enclosure(voter).get(index) is some(state) { ballot.cast(voter, state) }
  }

  if ballot.verdict() is :agreed(state) { state } else { none }
}
