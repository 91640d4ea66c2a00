// Finds who holds a district's last seat, who is nearest to taking it, and by how many votes.
import ./count { Count }
import ./law { is_higher, nth_divisor, qualifies }
import ./rules { Quotient, Rules, Seats, Votes }
import ./seats { highest_have_won }

// Parties are given by their positions on the ballot. Several are listed if they're exactly level.
// `challengers` is empty, and `gap` is none, only if no other party stands.
pub data Contenders { holders: List<Size>, challengers: List<Size>, gap: Int? }

// Whether a party has a seat, and no seat was won with a lower quotient than its last.
pub spec fn holds_last_seat(rules: Rules, count: Count, won: [Seats], party: Int) -> Bool {
  won.size == count.votes.size
    and 0 <= party < won.size
    and won[party] > 0
    and every other in 0..won.size {
      if won[other] > 0 {
        not is_higher(rules.method, count.votes[party], won[party], count.votes[other], won[other])
      }
    }
}

// Whether `extra` new votes would take a party to the threshold, and past another party's last
// seat.
pub spec fn would_pass(rules: Rules, count: Count, won: [Seats], party: Int, extra: Int) -> Bool {
  if won.size != count.votes.size or party < 0 or party >= won.size { return false }
  votes = count.votes[party] + extra
  qualifies(rules, votes, count.counted + extra) and any holder in 0..won.size {
    holder != party
      and holds_last_seat(rules, count, won, holder)
      and is_higher(rules.method, votes, won[party] + 1, count.votes[holder], won[holder])
  }
}

// Whether no party could pass with fewer votes than `gap`.
pub spec fn none_is_nearer(rules: Rules, count: Count, won: [Seats], gap: Int) -> Bool {
  every party in 0..won.size {
    every extra in 0..gap { not would_pass(rules, count, won, party, extra) }
  }
}

// `won` has to be what `award` gave for this count, with no seat left open.
pub fn find(rules: Rules, count: Count, won: [Seats]) -> Contenders {
  proved require highest_have_won(rules, count, won)
  claim not result.holders.is_empty()
  claim every party: Size {
    result.holders.has(party) == holds_last_seat(rules, count, won, party)
  }

  // There's a challenger unless a party stands alone, and it's never shown as being there already.
  claim (result.gap is none) == (won.size == 1)
  claim result.challengers.is_empty() == (won.size == 1)
  claim if result.gap is some(gap) { gap >= 1 }
  claim if result.gap is some(gap) { none_is_nearer(rules, count, won, gap) }
  claim if result.gap is some(gap) {
    every party: Size {
      result.challengers.has(party) == would_pass(rules, count, won, party, gap)
    }
  }

  holders = weakest_holders(rules, count, won)
  if holders.is_empty() { panic("a district with no open seat has a holder") }

  var challengers = List<Size>(), gap: Int? = none
  for party in 0..won.size {
    invariant (gap is none) == (party == 0 or (party == 1 and holders == [0]))
    invariant (gap is none) == challengers.is_empty()
    invariant every challenger in challengers { challenger < party }
    invariant if gap is some(least) {
      least >= 1 and every other in 0..party {
        challengers.has(other) == would_pass(rules, count, won, other, least)
          and every extra in 0..least { not would_pass(rules, count, won, other, extra) }
      }
    }

    // A party can't challenge for its own seat, but two that are level can challenge each other.
    if holders == [party] { continue }
    needed = gap_of(rules, count, won, holders, party)
    if gap is some(least) {
      if needed > least { continue }
      if needed < least { challengers.clear() }
    }

    gap = needed
    challengers.push(party)
  }

  Contenders { holders, challengers, gap }
}

// Returns the fewest new votes with which a party would pass.
fn gap_of(rules: Rules, count: Count, won: [Seats], holders: [Size], party: Size) -> Int {
  require party < won.size, not holders.is_empty(), holders != [party]
  proved require highest_have_won(rules, count, won)
  proved require every other: Size {
    holders.has(other) == holds_last_seat(rules, count, won, other)
  }

  proved require every at in 1..holders.size { holders[at - 1] < holders[at] }
  claim every extra: Int {
    would_pass(rules, count, won, party, extra) == (extra >= result)
  }

  claim result >= 1

  // The holders are level, so to pass the first is to pass them all.
  holder = holders[0]
  prove holds_last_seat(rules, count, won, holder)
  spec rival = if holder == party { holders[1] } else { holder }
  prove holds_last_seat(rules, count, won, rival) and rival != party
  prove not (qualifies(rules, count.votes[party], count.counted)
    and is_higher(
      rules.method,
      count.votes[party],
      won[party] + 1,
      count.votes[holder],
      won[holder],
    ))
  votes_to_pass(
    rules,
    count.counted,
    count.votes[party],
    won[party],
    count.votes[holder],
    won[holder],
  )
}

// Returns the parties that have the lowest quotient to have won a seat.
fn weakest_holders(rules: Rules, count: Count, won: [Seats]) -> List<Size> {
  require won.size == count.votes.size
  claim every party: Size {
    result.has(party) == holds_last_seat(rules, count, won, party)
  }

  claim every at in 1..result.size { result[at - 1] < result[at] }

  var holders = List<Size>(), lowest: Quotient? = none
  for party, votes in count.votes {
    invariant (lowest is none) == holders.is_empty()
    invariant every at in 1..holders.size { holders[at - 1] < holders[at] }
    invariant every other in 0..party {
      if won[other] > 0 {
        lowest is some(so_far)
          and so_far.votes * nth_divisor(rules.method, won[other])
            <= count.votes[other] * so_far.divisor
          and holders.has(other)
            == (so_far.votes * nth_divisor(rules.method, won[other])
              == count.votes[other] * so_far.divisor)
      } else {
        not holders.has(other)
      }
    }

    if won[party] == 0 { continue }
    last = rules.quotient(votes, won[party] - 1)
    if lowest is some(so_far) {
      if last.beats(so_far) { continue }
      if so_far.beats(last) { holders.clear() }
    }

    lowest = last
    holders.push(party)
  }

  holders
}

// Returns the fewest new votes with which a party that has `votes` and `held` seats would meet the
// threshold and have a higher next quotient than the holder's last. Those votes add to the total.
fn votes_to_pass(
  rules: Rules,
  total: Votes,
  votes: Votes,
  held: Seats,
  holder_votes: Votes,
  holder_seats: Seats,
) -> Int {
  require holder_seats > 0
  claim every extra: Int {
    (extra >= result)
      == (qualifies(rules, votes + extra, total + extra)
        and is_higher(rules.method, votes + extra, held + 1, holder_votes, holder_seats))
  }

  to_beat = holder_votes * rules.method.divisor(held) / rules.method.divisor(holder_seats - 1) + 1
  max(to_beat - votes, rules.votes_short_of_threshold(votes, total))
}
