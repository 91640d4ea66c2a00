// Finds who holds a district's last seat, who is nearest to taking it, and by how many votes.
import ./count { Count }
import ./law { is_higher, qualifies }
import ./rules { Quotient, Rules, Seats, Votes }

// Parties are given by their positions on the ballot. Several are listed if they're exactly level.
// `challengers` is empty, and `gap` is none, only if no other party stands.
pub data LastSeat { holders: List<Size>, challengers: List<Size>, gap: Int? }

// `won` has to be what `award` gave for this count, with no seat left open.
pub fn find(rules: Rules, count: Count, won: [Seats]) -> LastSeat {
  holders = weakest_holders(rules, count, won)
  holder = holders.first() else panic("a district with no open seat has a holder")

  // A party can't challenge for its own seat, but two that are level can challenge each other.
  var gaps = List<(Size, Int)>()
  for party, votes in count.votes {
    if holders == [party] { continue }
    gaps.push(
      (
        party,
        votes_to_pass(rules, count.counted, votes, won[party], count.votes[holder], won[holder]),
      )
    )
  }

  gap = gaps.map(((_, needed)) => needed).min()
  challengers = gaps.filter(((_, needed)) => needed == gap).map(((party, _)) => party)
  LastSeat { holders, challengers, gap }
}

// Returns the parties that have the lowest quotient to have won a seat.
fn weakest_holders(rules: Rules, count: Count, won: [Seats]) -> List<Size> {
  var holders = List<Size>(), lowest: Quotient? = none
  for party, votes in count.votes {
    if won[party] == 0 { continue }
    last = rules.quotient(votes, won[party] - 1)
    if lowest is some(so_far) {
      if last.beats(so_far) { continue }
      if so_far.beats(last) { holders.clear() }
    }

    lowest = last
    holders.push(party)
  }

  holders
}

// Returns the fewest new votes with which a party that has `votes` and `held` seats would meet the
// threshold and have a higher next quotient than the holder's last. Those votes add to the total.
fn votes_to_pass(
  rules: Rules,
  total: Votes,
  votes: Votes,
  held: Seats,
  holder_votes: Votes,
  holder_seats: Seats,
) -> Int {
  require holder_seats > 0
  claim every extra: Size {
    (extra >= result)
      == (qualifies(rules, votes + extra, total + extra)
        and is_higher(rules.method, votes + extra, held + 1, holder_votes, holder_seats))
  }

  to_beat = holder_votes * rules.method.divisor(held) / rules.method.divisor(holder_seats - 1) + 1
  max(to_beat - votes, rules.votes_short_of_threshold(votes, total))
}
