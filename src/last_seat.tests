import ./model { SmallDistrict, count_of, model_seats }
import ./rules { SeatCount, Threshold }
import ./seats { award }

fn last_seat(seats: SeatCount, votes: [Votes], threshold: Threshold = 0) -> Contenders {
  rules = Rules { method: :dhondt, threshold, seats }
  find(rules, count_of(votes), award(rules, count_of(votes)).won)
}

test "the gap is the votes that win the seat, and not those that tie it" {
  // The last seat went at 100,000 / 4, and the fourth party has 20,000.
  expect last_seat(8, [100_000, 80_000, 30_000, 20_000])
    == Contenders { holders: [0], challengers: [3], gap: 5001 }
}

test "the nearest challenger needs the fewest votes, and may not have the next highest quotient" {
  // 950 / 10 is above 90, but is 51 votes from passing 100.
  expect last_seat(10, [950, 100, 90]) == Contenders { holders: [1], challengers: [2], gap: 11 }
}

test "a challenger below the threshold has to reach that too" {
  // 100 of 1,000 is 10%, and 99 of 999 isn't.
  expect last_seat(20, [900, 90], threshold: 10)
    == Contenders { holders: [0], challengers: [1], gap: 10 }
}

test "parties that are level are all named" {
  expect last_seat(1, [50, 40, 40]) == Contenders { holders: [0], challengers: [1, 2], gap: 11 }
  expect last_seat(2, [50, 50]) == Contenders { holders: [0, 1], challengers: [0, 1], gap: 51 }
}

test "a party that stands alone has no challenger" {
  expect last_seat(2, [50]) == Contenders { holders: [0], challengers: [], gap: none }
}

fn model_seats_with(rules: Rules, votes: [Votes], party: Size, extra: Int) -> List<Int> {
  var more = copy votes
  more[party] += extra
  model_seats(rules, more).0
}

test "the gap gains each challenger a seat, and nobody gains one with less" (
  district: SmallDistrict,
) {
  (rules, votes) = (district.rules(), district.votes())
  allocation = award(rules, count_of(votes))
  if allocation.open > 0 { return }
  found = find(rules, count_of(votes), allocation.won)
  gap = found.gap else {
    expect votes.size == 1
    return
  }

  for party in found.challengers {
    expect model_seats_with(rules, votes, party, gap)[party] > allocation.won[party]
  }

  // With a threshold, fewer votes can gain a seat by pushing another party below it.
  if rules.threshold > 0 { return }
  for party in 0..votes.size {
    if found.holders == [party] { continue }
    expect model_seats_with(rules, votes, party, gap - 1)[party] == allocation.won[party]
    gains = model_seats_with(rules, votes, party, gap)[party] > allocation.won[party]
    expect gains == found.challengers.has(party)
  }
}

test "the holders are those who'd lose a seat if the district had one fewer" (
  district: SmallDistrict,
) {
  (rules, votes) = (district.rules(), district.votes())
  allocation = award(rules, count_of(votes))
  if allocation.open > 0 or rules.seats == 1 { return }
  holders = find(rules, count_of(votes), allocation.won).holders
  (fewer, _) = model_seats(Rules { ..rules, seats: rules.seats - 1 }, votes)
  for party in 0..votes.size {
    expect holders.has(party) == (fewer[party] < allocation.won[party])
  }
}
