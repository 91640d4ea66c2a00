// A slow, plain version of the seat rules for tests to compare with. It writes out every quotient,
// as a returning officer's table does, and calls none of the program's arithmetic.
import ./count { Count }
import ./rules { Method, Rules, Threshold, Votes }

// Small numbers make ties and near misses common.
pub type FewVotes = Int where 0 <= it <= 30
pub type FewSeats = Int where 1 <= it <= 6
pub type FewParties = List<FewVotes> where it.size <= 4

pub table SomeThreshold | percent: Threshold {
  off                   | 0
  low                   | 12.5
  high                  | 30
  most                  | 60
}

pub data SmallDistrict {
  method: Method,
  threshold: SomeThreshold,
  seats: FewSeats,
  parties: FewParties,
}

pub fn SmallDistrict.rules(self) -> Rules {
  Rules { method: @method, threshold: @threshold.percent, seats: @seats }
}

pub fn SmallDistrict.votes(self) -> List<Votes> { @parties.map(votes => Votes(votes)) }

pub fn count_of(votes: [Votes], uncounted: Votes = 0) -> Count {
  Count.of(copy votes, uncounted) else panic("a test has too many ballots")
}

table divisors_in_tenths(method: Method) -> [Int; 6] {
  :dhondt                => [10, 20, 30, 40, 50, 60]
  :sainte_lague          => [10, 30, 50, 70, 90, 110]
  :modified_sainte_lague => [14, 30, 50, 70, 90, 110]
}

// Every divisor above goes into this, so the model's divisions leave no remainder.
const common_multiple = 277_200

// Returns each party's outright seats, and whether it's in a tie.
pub fn model_seats(rules: Rules, votes: [Votes]) -> (List<Int>, List<Bool>) {
  var quotients = List<(Int, Int)>()
  for party, own in votes {
    if own == 0 or own * 100 * 100 < rules.threshold.units * votes.sum(n => Int(n)) { continue }
    for divisor in divisors_in_tenths(rules.method) {
      quotients.push((party, own * common_multiple / divisor))
    }
  }

  var won = List.filled(votes.size, 0), is_tied = List.filled(votes.size, false)
  for (party, value) in quotients {
    if quotients.count(other => other.1 >= value) <= rules.seats {
      won[party] += 1
    } else if quotients.count(other => other.1 > value) < rules.seats {
      is_tied[party] = true
    }
  }

  (won, is_tied)
}
