// Awards a district's seats by highest averages, on the votes that are counted so far.
import ./count { Count }
import ./rules { Quotient, Rules, Seats }

// `won` and `is_tied` have an item for each party on the ballot. The `open` seats are the rest:
// those that the tied parties have equal claims to, or all of them if no party competes yet.
pub data Allocation { won: List<Seats>, open: Seats, is_tied: List<Bool> }

// Each round gives a seat to every party that has the highest quotient. It stops if they outnumber
// the seats that are left, so the order of the parties never matters.
pub fn award(rules: Rules, count: Count) -> Allocation {
  var won = List.filled(count.votes.size, Seats(0)), open: Seats = rules.seats
  while open > 0 {
    is_leader = leaders(rules, count, won)
    leader_count = is_leader.count(leads => leads)
    if leader_count == 0 or leader_count > open {
      return Allocation { won, open, is_tied: is_leader }
    }

    won = with_one_more(won, is_leader)
    open -= leader_count
  }

  Allocation { won, open, is_tied: List.filled(won.size, false) }
}

// Says for each party whether it has the highest quotient that hasn't won a seat yet.
fn leaders(rules: Rules, count: Count, won: [Seats]) -> List<Bool> {
  minimum = rules.votes_to_compete(count.counted)
  var highest = Quotient { votes: 0, divisor: 1 }
  for party, votes in count.votes {
    next = rules.quotient(votes, won[party])
    if votes >= minimum and next.beats(highest) { highest = next }
  }

  List.filled_by(won.size, party => {
    count.votes[party] >= minimum
      and not highest.beats(rules.quotient(count.votes[party], won[party]))
  })
}

fn with_one_more(won: [Seats], gains: [Bool]) -> List<Seats> {
  var after = List<Seats>()
  for party, seats in won { after.push(seats + Int(gains[party])) }
  after
}
