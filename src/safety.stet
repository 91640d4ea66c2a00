// Decides which seats the uncounted ballots can't take.
//
// The bound assumes the worst for a party: it gets none of those ballots, its rivals share them in
// whatever way hurts it most, and it loses every tie. A party loses its nth seat only if rivals
// fill all but n - 1 seats with quotients as high as its nth. Each rival has a price in ballots for
// each number of such quotients, so finding their cheapest way to do it is a knapsack problem.
part proofs/safety

import ./count { Count }
import ./law { can_follow, competes, is_higher, nth_divisor, qualifies }
import ./seats { Allocation, award, is_lawful }
import ./rules { Quotient, Rules, Seats, Votes, max_ballots }

// A number of ballots, where one more than are uncounted stands for any that's out of reach.
type Price = Int where 0 <= it <= max_ballots + 1

// However the uncounted ballots fall, a party wins its safe seats outright.
pub proof fn safe_seats_are_kept(
  rules: Rules,
  count: Count,
  party: Size,
  won: Seats,
  later: Count,
) {
  require party < count.votes.size, won <= rules.seats, can_follow(count, later)
  claim if award(rules, later) returns final {
    final.won[party] >= safe_seats(rules, count, party, won)
  }
}

// Whether a party wins at least so many seats outright, however the uncounted ballots fall.
pub spec fn is_sure_of(rules: Rules, count: Count, party: Int, seats: Int) -> Bool {
  0 <= party < count.votes.size and every later: Count {
    every final: Allocation {
      if can_follow(count, later) and is_lawful(rules, later, final) { final.won[party] >= seats }
    }
  }
}

// Whether the count is over, and gives a party at least so many seats.
pub spec fn has_won_for_good(rules: Rules, count: Count, party: Int, seats: Int) -> Bool {
  count.uncounted == 0
    and 0 <= party < count.votes.size
    and any final: Allocation { is_lawful(rules, count, final) and final.won[party] >= seats }
}

// Returns how many of the `won` seats that a party has now are safe.
pub fn safe_seats(rules: Rules, count: Count, party: Size, won: Seats) -> Seats {
  require party < count.votes.size and won <= rules.seats
  claim result <= won
  claim result == 0 or is_out_of_reach(rules, count, party, result)
  claim is_sure_of(rules, count, party, result)

  // Once no ballot is left, every seat that's won is safe.
  claim if has_won_for_good(rules, count, party, won) { result == won }

  var safe: Seats = 0, at_most = won
  while safe < at_most {
    invariant if has_won_for_good(rules, count, party, won) { at_most == won }

    middle = (safe + at_most + 1) / 2
    if is_safe(rules, count, party, middle) { safe = middle } else { at_most = middle - 1 }
  }

  proof out_of_reach_is_sure(rules, count, party, safe)
  safe
}

// Returns true only if the party is sure of at least `seats` seats.
fn is_safe(rules: Rules, count: Count, party: Size, seats: Seats) -> Bool {
  require party < count.votes.size and 1 <= seats <= rules.seats
  claim if result { is_out_of_reach(rules, count, party, seats) }
  claim if has_won_for_good(rules, count, party, seats) { result }

  // The threshold rises as ballots are counted.
  if count.votes[party] < rules.votes_to_compete(count.counted + count.uncounted) { return false }

  target = rules.quotient(count.votes[party], seats - 1)
  to_fill = rules.seats - seats + 1

  // cheapest[n] is the fewest ballots with which the rivals so far could fill n seats.
  var cheapest = List.filled(to_fill + 1, Price(count.uncounted + 1))
  cheapest[0] = 0
  for rival, votes in count.votes {
    invariant cheapest.size == to_fill + 1

    // The rivals before this one have no cheaper way than the list says.
    invariant is_lower_bound(rules, count, party, seats, rival, cheapest)

    // Once the count is over, they can fill no more seats than they've won.
    invariant fills_only_won_seats(rules, count, party, seats, rival, cheapest)

    if rival != party {
      rival_prices = prices(rules, count, votes, target, to_fill)
      proof rival_fills_only_won_seats(
        rules,
        count,
        party,
        seats,
        rival,
        cheapest,
        rival_prices,
        with_rival(cheapest, rival_prices),
      )
      cheapest = with_rival(cheapest, rival_prices)
    }
  }

  cheapest[to_fill] > count.uncounted
}

// Returns the ballots that a rival with `votes` needs in order to have 0, 1, 2, … quotients as high
// as `target`. The list ends at `most` quotients, or where the uncounted ballots run out.
fn prices(rules: Rules, count: Count, votes: Votes, target: Quotient, most: Seats) -> List<Price> {
  claim are_prices(rules, count, votes, target.votes, target.divisor, most, result)
  claim are_enough(rules, count, votes, target.votes, target.divisor, result)

  to_qualify = max(rules.votes_short_of_threshold(votes, count.counted), 0)
  var found: List<Price> = [0]
  for held in 0..most {
    invariant found.size == held + 1
    invariant are_prices(rules, count, votes, target.votes, target.divisor, held, found)

    to_match = (target.votes * rules.method.divisor(held)).ceil_div(target.divisor) - votes
    price = max(to_match, to_qualify)
    if price > count.uncounted { break }
    found.push(price)
  }

  found
}

// Returns `cheapest` as it is once one more rival can fill some of the seats.
fn with_rival(cheapest: [Price], rival_prices: [Price]) -> List<Price> {
  claim is_combined(cheapest, rival_prices, result)
  claim is_reached(cheapest, rival_prices, result)

  var after = List<Price>()
  for seats, without_rival in cheapest {
    var best = without_rival
    for share in 0..min(seats + 1, rival_prices.size) {
      best = min(best, cheapest[seats - share] + rival_prices[share])
    }

    after.push(best)
  }

  after
}
