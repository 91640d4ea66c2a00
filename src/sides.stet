// Counts the seats that several parties have between them. A side says, for each party on a
// district's ballot, whether it's one of them.
import ./rules { Seats }
import ./seats { Allocation }

pub spec fn is_on(side: [Bool], party: Int) -> Bool { 0 <= party < side.size and side[party] }

// The seats of the side's members among the first `end` parties.
pub spec fn held_by(side: [Bool], seats: [Seats], end: Int) -> Int {
  decreases end
  claim result >= 0

  if end <= 0 { return 0 }
  own = if is_on(side, end - 1) and end <= seats.size { Int(seats[end - 1]) } else { 0 }
  held_by(side, seats, end - 1) + own
}

// How many of the first `end` parties are tied, and aren't on the side.
pub spec fn tied_outside(side: [Bool], is_tied: [Bool], end: Int) -> Int {
  decreases end
  claim result >= 0

  if end <= 0 { return 0 }
  tied_outside(side, is_tied, end - 1) + Int(is_on(is_tied, end - 1) and not is_on(side, end - 1))
}

// What the side has won, and the tied seats that are left if every other tied party gets one.
pub spec fn share_of(side: [Bool], allocation: Allocation) -> Int {
  tied_seats = if allocation.is_tied.has(true) { Int(allocation.open) } else { 0 }
  held_by(side, allocation.won, side.size)
    + max(tied_seats - tied_outside(side, allocation.is_tied, side.size), 0)
}

// Returns the seats that a side has however lots are drawn.
pub fn seats_between(side: [Bool], allocation: Allocation) -> Seats {
  require allocation.won.size == side.size and allocation.is_tied.size == side.size
  claim result == share_of(side, allocation)

  var won = 0, tied_rivals = 0
  for party, is_member in side {
    invariant won == held_by(side, allocation.won, party)
    invariant tied_rivals == tied_outside(side, allocation.is_tied, party)

    if is_member {
      won += allocation.won[party]
    } else if allocation.is_tied[party] {
      tied_rivals += 1
    }
  }

  if allocation.is_tied.has(true) { won + max(allocation.open - tied_rivals, 0) } else { won }
}
