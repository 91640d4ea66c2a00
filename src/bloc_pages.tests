import ./election { Bloc }

test "a bar passes the line with just the figures that reach the majority" {
  all_seats = each(1, 2, 5, 39, 40, 41, 100, 101, 10_980)
  majority = all_seats / 2 + 1
  (at_most, seats, safe) = (majority - each(0, 1), majority - each(0, 1), majority - each(0, 1))
  if not (safe <= seats <= at_most) { return }

  bloc = BlocResult {
    ..BlocResult.of(Bloc { name: "B", parties: [] }, majority, []),
    seats,
    safe,
    at_most,
  }

  expected = match Verdict.of(majority, seats, safe, at_most) {
    :safe_majority => "|●"
    :majority_for_now => "|○"
    :within_reach => "|·"
    :out_of_reach => "| "
  }

  expect bar(bloc, all_seats).contains(expected)
}
