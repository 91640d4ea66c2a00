// Decides which seats the uncounted ballots can't take.
//
// The bound is for a side, which is one party or several. It assumes the worst: the side gets none
// of those ballots, its rivals share them in whatever way hurts it most, and it loses every tie. A
// side loses its nth seat only if rivals fill all but n - 1 seats with quotients as high as the nth
// highest of its own. Each rival has a price in ballots for each number of such quotients, so
// finding their cheapest way to do it is a knapsack problem.
part proofs/safety

import ./count { Count }
import ./law { can_follow, competes, is_higher, nth_divisor, qualifies }
import ./seats { Allocation, highest_have_won, is_lawful }
import ./rules { Quotient, Rules, Seats, Votes, max_ballots }
import ./sides { held_by, is_on, no_member_has_a_seat, share_of, tied_outside }

// A number of ballots, where one more than are uncounted stands for any that's out of reach.
type Price = Int where 0 <= it <= max_ballots + 1

// Whether a party wins at least so many seats outright, however the uncounted ballots fall.
pub spec fn party_is_sure_of(rules: Rules, count: Count, party: Int, seats: Int) -> Bool {
  0 <= party < count.votes.size and every later: Count {
    every final: Allocation {
      if can_follow(count, later) and is_lawful(rules, later, final) { final.won[party] >= seats }
    }
  }
}

// Whether the count is over, and gives a party at least so many seats.
pub spec fn party_has_won_for_good(rules: Rules, count: Count, party: Int, seats: Int) -> Bool {
  count.uncounted == 0
    and 0 <= party < count.votes.size
    and any final: Allocation { is_lawful(rules, count, final) and final.won[party] >= seats }
}

// Whether a side has at least so many seats, however the uncounted ballots and any lots fall.
pub spec fn side_is_sure_of(rules: Rules, count: Count, side: [Bool], seats: Int) -> Bool {
  every later: Count {
    every final: Allocation {
      if can_follow(count, later) and is_lawful(rules, later, final) {
        share_of(side, final) >= seats
      }
    }
  }
}

// Whether the count is over, and gives a side at least so many seats.
pub spec fn side_has_won_for_good(rules: Rules, count: Count, side: [Bool], seats: Int) -> Bool {
  count.uncounted == 0 and any final: Allocation {
    is_lawful(rules, count, final) and share_of(side, final) >= seats
  }
}

// Returns how many of the `won` seats that a party has now are safe.
pub fn safe_seats(rules: Rules, count: Count, party: Size, won: Seats) -> Seats {
  require party < count.votes.size and won <= rules.seats
  claim result <= won

  // However the uncounted ballots fall, the party wins its safe seats outright.
  claim party_is_sure_of(rules, count, party, result)

  // Once no ballot is left, every seat that's won is safe.
  claim if party_has_won_for_good(rules, count, party, won) { result == won }

  side = List.filled_by(count.votes.size, other => other == party)
  proof side_of_one(rules, side, party)
  safe_between(rules, count, side, won)
}

// Returns how many of the `won` seats that a side has now are safe.
pub fn safe_between(rules: Rules, count: Count, side: [Bool], won: Seats) -> Seats {
  require side.size == count.votes.size and won <= rules.seats
  claim result <= won
  claim side_is_sure_of(rules, count, side, result)
  claim if side_has_won_for_good(rules, count, side, won) { result == won }

  var safe: Seats = 0, at_most = won
  while safe < at_most {
    // The search only rises to a number that's sure, and never falls below a finished count's.
    invariant side_is_sure_of(rules, count, side, safe)
    invariant if side_has_won_for_good(rules, count, side, won) { at_most == won }

    middle = (safe + at_most + 1) / 2
    if is_safe(rules, count, side, middle) { safe = middle } else { at_most = middle - 1 }
  }

  safe
}

// Returns true only if the side is sure of at least `seats` seats.
fn is_safe(rules: Rules, count: Count, side: [Bool], seats: Seats) -> Bool {
  require side.size == count.votes.size and 1 <= seats <= rules.seats
  claim if result { side_is_sure_of(rules, count, side, seats) }
  claim if side_has_won_for_good(rules, count, side, seats) { result }

  lineup = line_up(rules, count, side, seats - 1) else {
    proof winners_have_a_sure_member(rules, count, side, seats)
    return false
  }

  target = rules.quotient(count.votes[lineup.next], lineup.held[lineup.next])
  to_fill = rules.seats - seats + 1
  is_kept = not rivals_can_fill(rules, count, side, target, to_fill)
  proof out_of_reach_is_sure(rules, count, side, seats, lineup, target)
  proof won_is_out_of_reach(rules, count, side, seats, lineup, target)
  is_kept
}

// How a side's highest quotients are spread over its members, and who has the one after those.
data Lineup { held: List<Seats>, next: Size }

// Picks a side's `taken` highest quotients. It leaves out any member that could end below the
// threshold, and returns none if they all could.
fn line_up(rules: Rules, count: Count, side: [Bool], taken: Seats) -> Lineup? {
  require side.size == count.votes.size
  claim if result is some(lineup) {
    is_lineup_of(rules, count, side, taken, lineup)
  } else {
    every party in 0..side.size { not is_sure_member(rules, count, side, party) }
  }

  var held = List.filled(side.size, Seats(0))
  proof no_member_has_a_seat(side, held, side.size)
  var next = try next_member(rules, count, side, held)
  for done in 0..taken {
    invariant is_lineup_of(rules, count, side, done, Lineup { held, next })

    spec before = held
    held[next] += 1
    proof one_more_is_held(side, before, held, next, side.size)
    next = try next_member(rules, count, side, held)
  }

  Lineup { held, next }
}

fn next_member(rules: Rules, count: Count, side: [Bool], held: [Seats]) -> Size? {
  require side.size == count.votes.size and held.size == side.size
  claim if result is some(next) {
    is_next(rules, count, side, held, next, side.size)
  } else {
    every party in 0..side.size { not is_sure_member(rules, count, side, party) }
  }

  // The threshold rises as ballots are counted.
  minimum = rules.votes_to_compete(count.counted + count.uncounted)
  var next: Size? = none
  for party, votes in count.votes {
    if not side[party] or votes < minimum { continue }
    if next is some(leader) {
      highest = rules.quotient(count.votes[leader], held[leader])
      if not rules.quotient(votes, held[party]).beats(highest) { continue }
    }

    next = party
  }

  next
}

// Returns false only if a side's rivals can't have `to_fill` quotients as high as `target`.
fn rivals_can_fill(
  rules: Rules,
  count: Count,
  side: [Bool],
  target: Quotient,
  to_fill: Seats,
) -> Bool {
  require side.size == count.votes.size
  claim if can_fill(rules, count, side, target, side.size, to_fill, count.uncounted) { result }
  claim if result and count.uncounted == 0 and target.votes > 0 {
    can_fill(rules, count, side, target, side.size, to_fill, 0)
  }

  // cheapest[n] is the fewest ballots with which the rivals so far could fill n seats.
  var cheapest = List.filled(to_fill + 1, Price(count.uncounted + 1))
  cheapest[0] = 0
  for rival, votes in count.votes {
    invariant cheapest.size == to_fill + 1

    // The rivals before this one have no cheaper way than the list says.
    invariant is_lower_bound(rules, count, side, target, rival, cheapest)

    // Once the count is over, they have all the quotients that it says are free.
    invariant are_free_seats_filled(rules, count, side, target, rival, cheapest)

    if not side[rival] {
      cheapest = with_rival(cheapest, prices(rules, count, votes, target, to_fill))
    }
  }

  cheapest[to_fill] <= count.uncounted
}

// Returns the ballots that a rival with `votes` needs in order to have 0, 1, 2, … quotients as high
// as `target`. The list ends at `most` quotients, or where the uncounted ballots run out.
fn prices(rules: Rules, count: Count, votes: Votes, target: Quotient, most: Seats) -> List<Price> {
  claim are_prices(rules, count, votes, target.votes, target.divisor, most, result)
  claim are_enough(rules, count, votes, target.votes, target.divisor, result)

  to_qualify = max(rules.votes_short_of_threshold(votes, count.counted), 0)
  var found: List<Price> = [0]
  for held in 0..most {
    invariant found.size == held + 1
    invariant are_prices(rules, count, votes, target.votes, target.divisor, held, found)

    to_match = (target.votes * rules.method.divisor(held)).ceil_div(target.divisor) - votes
    price = max(to_match, to_qualify)
    if price > count.uncounted { break }
    found.push(price)
  }

  found
}

// Returns `cheapest` as it is once one more rival can fill some of the seats.
fn with_rival(cheapest: [Price], rival_prices: [Price]) -> List<Price> {
  claim is_combined(cheapest, rival_prices, result)
  claim is_reached(cheapest, rival_prices, result)

  var after = List<Price>()
  for seats, without_rival in cheapest {
    var best = without_rival
    for share in 0..min(seats + 1, rival_prices.size) {
      best = min(best, cheapest[seats - share] + rival_prices[share])
    }

    after.push(best)
  }

  after
}
