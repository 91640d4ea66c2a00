// Counts the seats that several parties have between them. A side says, for each party on a
// district's ballot, whether it's one of them.
part proofs/sides

import ./rules { Seats }
import ./seats { Allocation }

pub spec fn is_on(side: [Bool], party: Int) -> Bool { 0 <= party < side.size and side[party] }

// The seats of the side's members among the first `end` parties.
pub spec fn held_by(side: [Bool], seats: [Seats], end: Int) -> Int {
  decreases end
  claim result >= 0

  if end <= 0 { return 0 }
  own = if is_on(side, end - 1) and end <= seats.size { Int(seats[end - 1]) } else { 0 }
  held_by(side, seats, end - 1) + own
}

// How many of the first `end` parties are tied, and aren't on the side.
pub spec fn tied_outside(side: [Bool], is_tied: [Bool], end: Int) -> Int {
  decreases end
  claim result >= 0

  if end <= 0 { return 0 }
  tied_outside(side, is_tied, end - 1) + Int(is_on(is_tied, end - 1) and not is_on(side, end - 1))
}

spec fn tied_seats(allocation: Allocation) -> Int {
  if allocation.is_tied.has(true) { allocation.open } else { 0 }
}

// Whether drawing lots could leave the parties with these seats. Each tied seat goes to a different
// one of the tied parties.
pub spec fn is_draw_of(allocation: Allocation, drawn: [Seats]) -> Bool {
  drawn.size == allocation.won.size
    and drawn.sum() == allocation.won.sum() + tied_seats(allocation)
    and every party, won in allocation.won {
      won <= drawn[party] <= won + Int(is_on(allocation.is_tied, party))
    }
}

// What the side has won, and the tied seats that are left if every other tied party gets one.
pub spec fn share_of(side: [Bool], allocation: Allocation) -> Int {
  held_by(side, allocation.won, side.size)
    + max(tied_seats(allocation) - tied_outside(side, allocation.is_tied, side.size), 0)
}

// What the side has won, and as many tied seats as its own tied parties can take.
pub spec fn largest_share_of(side: [Bool], allocation: Allocation) -> Int {
  tied_inside =
    allocation.is_tied.count(is_tied => is_tied) - tied_outside(side, allocation.is_tied, side.size)
  held_by(side, allocation.won, side.size) + min(tied_seats(allocation), tied_inside)
}

// Returns the seats that a side has however lots are drawn.
pub fn seats_between(side: [Bool], allocation: Allocation) -> Seats {
  require allocation.won.size == side.size and allocation.is_tied.size == side.size
  claim result == share_of(side, allocation)

  var won = 0, tied_rivals = 0
  for party, is_member in side {
    if is_member {
      won += allocation.won[party]
    } else if allocation.is_tied[party] {
      tied_rivals += 1
    }
  }

  if allocation.is_tied.has(true) { won + max(allocation.open - tied_rivals, 0) } else { won }
}
