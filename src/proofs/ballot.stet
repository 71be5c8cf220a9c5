// What holds of any one ballot, whichever of the votes that were cast have been heard. No other
// proof uses these. They stay because, unlike the rules in agreement.stet, they suppose nothing
// about the replicas or about earlier intervals.
part of ballot

// If two replicas voted for the right answer, then whichever votes have been heard, no other plan
// wins, neither of the two is blamed, and release isn't halted.
pub proof fn two_right_votes_never_lose(cast: Ballot, heard: Ballot, right: State) {
  require cast.includes(heard), cast.support(right) >= 2

  claim heard.verdict() == :undecided or heard.verdict() == :agreed(right)
  claim if heard.outvoted() is some(blamed) { cast.vote(blamed) != right }
}

// Replicas that have heard different votes never reach different verdicts or blame different
// machines.
pub proof fn lost_votes_only_delay(cast: Ballot, heard: Ballot) {
  require cast.includes(heard)

  claim heard.verdict() == :undecided or heard.verdict() == cast.verdict()
  claim heard.outvoted() is none or heard.outvoted() == cast.outvoted()
}
