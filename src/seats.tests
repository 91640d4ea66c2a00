import ./model { SmallDistrict, count_of, model_seats }
import ./rules { Method, SeatCount, Threshold, Votes }

fn awarded(
  method: Method,
  seats: SeatCount,
  votes: [Votes],
  threshold: Threshold = 0,
) -> Allocation {
  award(Rules { method, threshold, seats }, count_of(votes))
}

test "the textbook examples" {
  expect awarded(:dhondt, 8, [100_000, 80_000, 30_000, 20_000]).won == [4, 3, 1, 0]
  expect awarded(:sainte_lague, 8, [100_000, 80_000, 30_000, 20_000]).won == [3, 3, 1, 1]
  expect awarded(:sainte_lague, 3, [100, 21]).won == [2, 1]
  expect awarded(:modified_sainte_lague, 3, [100, 21]).won == [3, 0]
}

test "a tie for the last seat is left open" {
  expect awarded(:dhondt, 2, [200, 100, 50])
    == Allocation { won: [1, 0, 0], open: 1, is_tied: [true, true, false] }
  expect awarded(:dhondt, 2, [70, 70, 70])
    == Allocation { won: [0, 0, 0], open: 2, is_tied: [true, true, true] }
  expect awarded(:modified_sainte_lague, 2, [30, 14]).is_tied == [true, true]
}

test "equal quotients that all win aren't a tie" {
  expect awarded(:dhondt, 3, [200, 100])
    == Allocation { won: [2, 1], open: 0, is_tied: [false, false] }
}

test "one vote in hundreds of billions decides a seat" {
  expect awarded(:dhondt, 999, [999_000_000_000, 1_000_000_000]).is_tied == [true, true]
  expect awarded(:dhondt, 999, [998_999_999_999, 1_000_000_000]).won == [998, 1]
  expect awarded(:dhondt, 999, [999_000_000_000, 999_999_999]).won == [999, 0]
}

test "exactly the threshold is enough" {
  expect awarded(:dhondt, 20, [950, 50], threshold: 5).won == [19, 1]
  expect awarded(:dhondt, 20, [951, 50], threshold: 5).won == [20, 0]
}

test "seats stay open while no party competes" {
  undecided = Allocation { won: [0, 0], open: 3, is_tied: [false, false] }
  expect awarded(:dhondt, 3, [0, 0]) == undecided
  expect awarded(:dhondt, 3, [5, 5], threshold: 60) == undecided
}

test "matches the model" (district: SmallDistrict) {
  allocation = award(district.rules(), count_of(district.votes()))
  (won, is_tied) = model_seats(district.rules(), district.votes())
  expect allocation.won.map(seats => Int(seats)) == won and allocation.is_tied == is_tied
  expect allocation.open == district.seats - won.sum()
}
