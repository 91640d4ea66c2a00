// Awards a district's seats by highest averages, on the votes that are counted so far.
import ./count { Count }
import ./law { competes, is_higher, nth_divisor }
import ./rules { Quotient, Rules, Seats }

// `won` and `is_tied` have an item for each party on the ballot. The `open` seats are the rest:
// those that the tied parties have equal claims to, or all of them if no party competes yet.
pub data Allocation { won: List<Seats>, open: Seats, is_tied: List<Bool> }

// Whether only parties that compete have seats, and each quotient that has won is strictly higher
// than each that hasn't.
pub spec fn highest_have_won(rules: Rules, count: Count, won: [Seats]) -> Bool {
  won.size == count.votes.size and every holder in 0..won.size {
    if won[holder] > 0 {
      competes(rules, count, holder) and every other in 0..won.size {
        if competes(rules, count, other) {
          is_higher(
            rules.method,
            count.votes[holder],
            won[holder],
            count.votes[other],
            won[other] + 1,
          )
        }
      }
    }
  }
}

// Whether `marks` picks out exactly the parties whose next quotient nobody's is higher than.
pub spec fn marks_next_in_line(rules: Rules, count: Count, won: [Seats], marks: [Bool]) -> Bool {
  won.size == count.votes.size and marks.size == won.size and every party in 0..won.size {
    marks[party]
      == (competes(rules, count, party) and every other in 0..won.size {
        if competes(rules, count, other) {
          not is_higher(
            rules.method,
            count.votes[other],
            won[other] + 1,
            count.votes[party],
            won[party] + 1,
          )
        }
      })
  }
}

// Whether seats are open only because too many parties are next in line, or none competes.
pub spec fn is_open_for_a_reason(rules: Rules, count: Count, allocation: Allocation) -> Bool {
  if allocation.open == 0 {
    return every is_tied in allocation.is_tied { not is_tied }
  }

  marks_next_in_line(rules, count, allocation.won, allocation.is_tied)
    and (allocation.is_tied.count(is_tied => is_tied) > allocation.open
      or every party in 0..count.votes.size { not competes(rules, count, party) })
}

pub spec fn is_lawful(rules: Rules, count: Count, allocation: Allocation) -> Bool {
  allocation.won.sum() + allocation.open == rules.seats
    and allocation.is_tied.size == count.votes.size
    and highest_have_won(rules, count, allocation.won)
    and is_open_for_a_reason(rules, count, allocation)
}

// Each round gives a seat to every party that has the highest quotient. It stops if they outnumber
// the seats that are left, so the order of the parties never matters.
pub fn award(rules: Rules, count: Count) -> Allocation {
  claim is_lawful(rules, count, result)

  // A party never has fewer seats than one that it outpolled, or drew with.
  claim every a in 0..count.votes.size {
    every b in 0..count.votes.size {
      if count.votes[a] >= count.votes[b] { result.won[a] >= result.won[b] }
    }
  }

  var won = List.filled(count.votes.size, Seats(0)), open: Seats = rules.seats
  while open > 0 {
    invariant won.sum() + open == rules.seats and highest_have_won(rules, count, won)

    is_leader = leaders(rules, count, won)
    leader_count = is_leader.count(leads => leads)
    if leader_count == 0 or leader_count > open {
      return Allocation { won, open, is_tied: is_leader }
    }

    won = with_one_more(won, is_leader)
    open -= leader_count
  }

  Allocation { won, open, is_tied: List.filled(won.size, false) }
}

// Says for each party whether it has the highest quotient that hasn't won a seat yet.
fn leaders(rules: Rules, count: Count, won: [Seats]) -> List<Bool> {
  require won.size == count.votes.size
  claim marks_next_in_line(rules, count, won, result)
  claim every party in 0..won.size {
    if competes(rules, count, party) { result.has(true) }
  }

  minimum = rules.votes_to_compete(count.counted)
  var highest = Quotient { votes: 0, divisor: 1 }
  spec var leader = -1
  for party, votes in count.votes {
    invariant if leader < 0 {
      highest.votes == 0
    } else {
      competes(rules, count, leader)
        and highest.votes == count.votes[leader]
        and highest.divisor == nth_divisor(rules.method, won[leader] + 1)
    }

    invariant every other in 0..party {
      if competes(rules, count, other) {
        leader >= 0
          and not is_higher(
            rules.method,
            count.votes[other],
            won[other] + 1,
            count.votes[leader],
            won[leader] + 1,
          )
      }
    }

    next = rules.quotient(votes, won[party])
    if votes >= minimum and next.beats(highest) {
      highest = next
      spec leader = party
    }
  }

  List.filled_by(won.size, party => {
    count.votes[party] >= minimum
      and not highest.beats(rules.quotient(count.votes[party], won[party]))
  })
}

fn with_one_more(won: [Seats], gains: [Bool]) -> List<Seats> {
  require gains.size == won.size
  claim result.size == won.size and result.sum() == won.sum() + gains.count(gain => gain)
  claim every party in 0..won.size { result[party] == won[party] + Int(gains[party]) }

  var after = List<Seats>()
  for party, seats in won { after.push(seats + Int(gains[party])) }
  after
}
