// The state of one district's count.
import ./rules { Votes, max_ballots }

// `votes` has a number for each party on the ballot, and `uncounted` is an upper limit.
pub type Count {
  pub readonly votes: List<Votes>,
  pub readonly counted: Votes,
  pub readonly uncounted: Votes,
}
  claim @counted == @votes.sum()
  claim @counted + @uncounted <= max_ballots

pub fn Count.empty(parties: Size) -> Count {
  Count { votes: List.filled(parties, Votes(0)), counted: 0, uncounted: 0 }
}

// Returns none if that would be more than `max_ballots` in all.
pub fn Count.of(take votes: List<Votes>, uncounted: Votes) -> Count? {
  claim (result is none) == (votes.sum() + uncounted > max_ballots)
  claim if result is some(count) { count.votes == votes and count.uncounted == uncounted }

  var counted: Votes = 0
  for party_votes in votes {
    if counted + party_votes + uncounted > max_ballots { return none }
    counted += party_votes
  }

  Count { votes, counted, uncounted }
}

expect Count.of([3, 4], 5)?.counted == 7
expect Count.of([max_ballots - 1, 1], 0) is not none
expect Count.of([max_ballots - 1, 1], 1) is none
