import ./model { FewBallots, SmallDistrict, count_of, model_draws, model_endings, model_seats }
import ./rules { SeatCount, Threshold }
import ./seats { award }
import ./sides { seats_between }

fn all_safe_seats(rules: Rules, votes: [Votes], uncounted: Votes) -> List<Int> {
  count = count_of(votes, uncounted)
  won = award(rules, count).won
  List.filled_by(votes.size, party => Int(safe_seats(rules, count, party, won[party])))
}

fn safe(seats: SeatCount, votes: [Votes], uncounted: Votes, threshold: Threshold = 0) -> List<Int> {
  all_safe_seats(Rules { method: :dhondt, threshold, seats }, votes, uncounted)
}

test "a seat that could be tied isn't safe" {
  expect safe(1, [100, 90], uncounted: 9) == [1, 0]
  expect safe(1, [100, 90], uncounted: 10) == [0, 0]
}

test "rivals can't each have all of the uncounted ballots" {
  // To shut the first party out, both others have to reach 100, or one has to reach 200.
  expect safe(2, [100, 60, 60], uncounted: 79)[0] == 1
  expect safe(2, [100, 60, 60], uncounted: 80)[0] == 0
}

test "a party that could fall below the threshold has no safe seat" {
  expect safe(30, [890, 110], uncounted: 100, threshold: 10)[1] == 3
  expect safe(30, [890, 110], uncounted: 101, threshold: 10)[1] == 0
}

test "a rival that could reach the threshold threatens several seats at once" {
  expect safe(30, [900, 90], uncounted: 9, threshold: 10) == [30, 0]
  expect safe(30, [900, 90], uncounted: 10, threshold: 10) == [27, 0]
}

// Tries every way of giving at most `left` ballots to the parties from `first` on, and lowers
// `fewest` to the fewest seats that each party ends with.
fn try_every_finish(
  rules: Rules,
  edit votes: List<Votes>,
  first: Size,
  left: Int,
  edit fewest: List<Int>,
) {
  if first == votes.size {
    for party, won in model_seats(rules, votes).0 { fewest[party] = min(fewest[party], won) }
    return
  }

  for given in 0..=left {
    votes[first] += given
    try_every_finish(rules, edit votes, first + 1, left - given, edit fewest)
    votes[first] -= given
  }
}

test "matches trying every way that the count could finish" (
  district: SmallDistrict,
  uncounted: FewBallots,
) {
  var votes = district.votes(), fewest = List.filled(district.parties.size, Int(district.seats))
  try_every_finish(district.rules(), edit votes, 0, uncounted, edit fewest)
  called = all_safe_seats(district.rules(), votes, uncounted)

  // With a threshold the bound may be too cautious, until the last ballot is counted.
  for party in 0..votes.size { expect called[party] <= fewest[party] }
  if district.threshold is :off or uncounted == 0 { expect called == fewest }
}

test "counting more ballots never withdraws a seat that was called safe" (
  district: SmallDistrict,
  gains: [FewBallots; 4],
  spoiled: FewBallots,
  left: FewBallots,
) {
  votes = district.votes()
  later = List.filled_by(votes.size, party => Votes(votes[party] + gains[party]))
  uncounted = gains[..votes.size].sum(gain => Int(gain)) + spoiled + left
  before = all_safe_seats(district.rules(), votes, uncounted)
  after = all_safe_seats(district.rules(), later, left)
  for party in 0..votes.size { expect after[party] >= before[party] }
}

test "a seat that can only pass between allies is safe for the pair" {
  rules = Rules { method: :dhondt, threshold: 0, seats: 5 }
  expect safe(5, [44, 29, 37], uncounted: 10) == [2, 1, 1]
  expect safe_between(rules, count_of([44, 29, 37], 10), [false, true, true], 3) == 3
  expect safe_between(rules, count_of([44, 29, 37], 20), [false, true, true], 3) == 2
}

test "a side's safe seats match trying every finish and every draw of lots" (
  district: SmallDistrict,
  uncounted: FewBallots,
  members: [Bool; 4],
) {
  (rules, votes) = (district.rules(), district.votes())
  side = members[..votes.size]
  count = count_of(votes, uncounted)
  seats = seats_between(side, award(rules, count))
  expect Int(seats) == model_draws(rules, votes, side).min()

  called = safe_between(rules, count, side, seats)
  fewest = model_endings(rules, votes, uncounted, side).min() else panic("a count has an end")
  expect called <= fewest
  if district.threshold is :off or uncounted == 0 { expect called == fewest }
}
