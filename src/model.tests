// A slow, plain version of the seat rules for tests to compare with. It writes out every quotient,
// as a returning officer's table does, and calls none of the program's arithmetic.
import ./count { Count }
import ./rules { Method, Rules, Threshold, Votes }

// Small numbers make ties and near misses common.
pub type FewVotes = Int where 0 <= it <= 30
pub type FewSeats = Int where 1 <= it <= 6
pub type FewParties = List<FewVotes> where it.size <= 4

pub table SomeThreshold | percent: Threshold {
  off                   | 0
  low                   | 12.5
  high                  | 30
  most                  | 60
}

pub data SmallDistrict {
  method: Method,
  threshold: SomeThreshold,
  seats: FewSeats,
  parties: FewParties,
}

pub fn SmallDistrict.rules(self) -> Rules {
  Rules { method: @method, threshold: @threshold.percent, seats: @seats }
}

pub fn SmallDistrict.votes(self) -> List<Votes> { @parties.map(votes => Votes(votes)) }

pub fn count_of(votes: [Votes], uncounted: Votes = 0) -> Count {
  Count.of(copy votes, uncounted) else panic("a test has too many ballots")
}

table divisors_in_tenths(method: Method) -> [Int; 6] {
  :dhondt                => [10, 20, 30, 40, 50, 60]
  :sainte_lague          => [10, 30, 50, 70, 90, 110]
  :modified_sainte_lague => [14, 30, 50, 70, 90, 110]
}

// Every divisor above goes into this, so the model's divisions leave no remainder.
const common_multiple = 277_200

// Returns each party's outright seats, and whether it's in a tie.
pub fn model_seats(rules: Rules, votes: [Votes]) -> (List<Int>, List<Bool>) {
  var quotients = List<(Int, Int)>()
  for party, own in votes {
    if own == 0 or own * 100 * 100 < rules.threshold.units * votes.sum(n => Int(n)) { continue }
    for divisor in divisors_in_tenths(rules.method) {
      quotients.push((party, own * common_multiple / divisor))
    }
  }

  var won = List.filled(votes.size, 0), is_tied = List.filled(votes.size, false)
  for (party, value) in quotients {
    if quotients.count(other => other.1 >= value) <= rules.seats {
      won[party] += 1
    } else if quotients.count(other => other.1 > value) < rules.seats {
      is_tied[party] = true
    }
  }

  (won, is_tied)
}

// Returns the seats that a side has for each way that lots could be drawn.
pub fn model_draws(rules: Rules, votes: [Votes], side: [Bool]) -> List<Int> {
  (won, is_tied) = model_seats(rules, votes)
  tied_seats = if is_tied.has(true) { rules.seats - won.sum() } else { 0 }
  parties = List.filled_by(votes.size, party => party)
  var outcomes = List<Int>()
  for bits in 0..(1 << votes.size) {
    lucky = parties.filter(party => (bits >> party) % 2 == 1)
    if lucky.size != tied_seats or not lucky.all(party => is_tied[party]) { continue }
    members = parties.filter(party => side[party])
    outcomes.push(members.sum(party => won[party] + Int(lucky.has(party))))
  }

  outcomes
}

pub type FewBallots = Int where 0 <= it <= 7

// Returns the seats that a side has for each way that the count could finish and lots be drawn.
pub fn model_endings(rules: Rules, votes: [Votes], uncounted: Int, side: [Bool]) -> List<Int> {
  var finishes: List<(List<Votes>, Int)> = [(copy votes, uncounted)]
  for party in 0..votes.size {
    finishes = finishes.flat_map(((so_far, left)) => List.filled_by(left + 1, given => {
      var later = copy so_far
      later[party] += given
      (later, left - given)
    }))
  }

  finishes.flat_map(((final, _)) => model_draws(rules, final, side))
}
