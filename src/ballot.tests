const right = State { fuel: 10, clock: 5 }
const wrong = State { fuel: 11, clock: 5 }

fn ballot_of(a: State?, b: State?, c: State?) -> Ballot { Ballot { votes: [a, b, c] } }

test "two matching votes are enough" {
  ballot = ballot_of(right, none, right)
  expect ballot.verdict() == :agreed(right)
  expect ballot.outvoted() is none and not ballot.has_mismatch()
}

test "the odd one out is outvoted" {
  expect ballot_of(wrong, right, right).outvoted() == :a
  expect ballot_of(right, wrong, right).outvoted() == :b
  expect ballot_of(right, right, wrong).outvoted() == :c
}

test "two votes that differ wait for the third" {
  ballot = ballot_of(right, wrong, none)
  expect ballot.verdict() == :undecided
  expect ballot.outvoted() is none and ballot.has_mismatch()
}

test "a majority for each field by itself isn't a match" {
  ballot = ballot_of(right, wrong, State { ..right, clock: 6 })
  expect ballot.verdict() == :split
  expect ballot.outvoted() is none
}

test "a replica can't vote twice, or change its vote" {
  var ballot = Ballot {}
  for state in [wrong, wrong, right] { ballot.cast(:b, state) }
  expect ballot == ballot_of(none, wrong, none)
  expect ballot.verdict() == :undecided
}
