// How the seats of a side, its rivals and a draw of lots relate.
part of sides

pub spec fn are_opposed(side: [Bool], rivals: [Bool]) -> Bool {
  rivals.size == side.size and every party in 0..side.size { rivals[party] == not side[party] }
}

pub proof fn seats_are_split(side: [Bool], rivals: [Bool], seats: [Seats], end: Size) {
  require are_opposed(side, rivals), seats.size == side.size, end <= side.size
  decreases end
  claim held_by(side, seats, end) + held_by(rivals, seats, end) == seats[..end].sum()

  if end > 0 { seats_are_split(side, rivals, seats, end - 1) }
}

pub proof fn ties_are_split(side: [Bool], rivals: [Bool], is_tied: [Bool], end: Size) {
  require are_opposed(side, rivals), is_tied.size == side.size, end <= side.size
  decreases end
  claim tied_outside(side, is_tied, end) + tied_outside(rivals, is_tied, end)
    == is_tied[..end].count(tied => tied)

  if end > 0 { ties_are_split(side, rivals, is_tied, end - 1) }
}

pub proof fn no_member_has_a_seat(side: [Bool], seats: [Seats], end: Size) {
  require seats.size == side.size, end <= side.size
  require every party in 0..side.size {
    if side[party] { seats[party] == 0 }
  }

  decreases end
  claim held_by(side, seats, end) == 0

  if end > 0 { no_member_has_a_seat(side, seats, end - 1) }
}

// However lots are drawn, a side gets its share.
pub proof fn share_is_drawn(side: [Bool], allocation: Allocation, drawn: [Seats]) {
  require is_draw_of(allocation, drawn), drawn.size == side.size
  claim held_by(side, drawn, side.size) >= share_of(side, allocation)
}
