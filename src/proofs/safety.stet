// Why a safe seat is kept. If a later count took it, the rivals' seats in that count would show a
// way to fill the district with the uncounted ballots, and the knapsack has ruled out every way.
part of safety

// Whether `ballots` more would give a rival that has `votes` so many quotients as high as
// `target_votes` / `target_divisor`.
spec fn reaches(
  rules: Rules,
  count: Count,
  votes: Int,
  target_votes: Int,
  target_divisor: Int,
  share: Int,
  ballots: Int,
) -> Bool {
  share == 0
    or (qualifies(rules, votes + ballots, count.counted + ballots)
      and (votes + ballots) * target_divisor >= target_votes * nth_divisor(rules.method, share))
}

// Whether a side's rivals among the first `end` parties could share `ballots` so as to have
// `to_fill` quotients as high as `target`.
spec fn can_fill(
  rules: Rules,
  count: Count,
  side: [Bool],
  target: Quotient,
  end: Int,
  to_fill: Int,
  ballots: Int,
) -> Bool {
  decreases end

  if end <= 0 or end > count.votes.size { return to_fill == 0 }
  if is_on(side, end - 1) {
    return can_fill(rules, count, side, target, end - 1, to_fill, ballots)
  }

  any share in 0..=to_fill {
    any spent in 0..=ballots {
      reaches(rules, count, count.votes[end - 1], target.votes, target.divisor, share, spent)
        and can_fill(rules, count, side, target, end - 1, to_fill - share, ballots - spent)
    }
  }
}

spec fn are_prices(
  rules: Rules,
  count: Count,
  votes: Int,
  target_votes: Int,
  target_divisor: Int,
  most: Int,
  found: [Price],
) -> Bool {
  every share in 0..=most {
    every ballots in 0..=count.uncounted {
      if reaches(rules, count, votes, target_votes, target_divisor, share, ballots) {
        share < found.size and found[share] <= ballots
      }
    }
  }
}

spec fn is_combined(before: [Price], rival_prices: [Price], after: [Price]) -> Bool {
  after.size == before.size and every n in 0..before.size {
    every share in 0..min(n + 1, rival_prices.size) {
      after[n] <= before[n - share] + rival_prices[share]
    }
  }
}

spec fn is_lower_bound(
  rules: Rules,
  count: Count,
  side: [Bool],
  target: Quotient,
  end: Int,
  cheapest: [Price],
) -> Bool {
  every to_fill in 0..cheapest.size {
    every ballots in 0..=count.uncounted {
      if can_fill(rules, count, side, target, end, to_fill, ballots) {
        cheapest[to_fill] <= ballots
      }
    }
  }
}

// Whether a party is on the side, and meets the threshold even if it gets no more votes.
spec fn is_sure_member(rules: Rules, count: Count, side: [Bool], party: Int) -> Bool {
  is_on(side, party)
    and party < count.votes.size
    and qualifies(rules, count.votes[party], count.counted + count.uncounted)
}

// Whether `next` is a sure member, and no other among the first `end` has a higher next quotient.
spec fn is_next(
  rules: Rules,
  count: Count,
  side: [Bool],
  held: [Seats],
  next: Int,
  end: Int,
) -> Bool {
  held.size == side.size and is_sure_member(rules, count, side, next) and every other in 0..end {
    if is_sure_member(rules, count, side, other) {
      not is_higher(
        rules.method,
        count.votes[other],
        held[other] + 1,
        count.votes[next],
        held[next] + 1,
      )
    }
  }
}

// Whether sure members hold `taken` quotients, none of them lower than the one that's next.
spec fn is_lineup_of(rules: Rules, count: Count, side: [Bool], taken: Int, lineup: Lineup) -> Bool {
  side.size == count.votes.size
    and is_next(rules, count, side, lineup.held, lineup.next, side.size)
    and held_by(side, lineup.held, side.size) == taken
    and every holder, seats in lineup.held {
      if seats > 0 {
        is_sure_member(rules, count, side, holder)
          and not is_higher(
            rules.method,
            count.votes[lineup.next],
            lineup.held[lineup.next] + 1,
            count.votes[holder],
            seats,
          )
      }
    }
}

// Whether `target` is the side's nth highest quotient, as `lineup` shows.
spec fn is_nth(
  rules: Rules,
  count: Count,
  side: [Bool],
  n: Int,
  lineup: Lineup,
  target: Quotient,
) -> Bool {
  1 <= n <= rules.seats
    and is_lineup_of(rules, count, side, n - 1, lineup)
    and target.votes == count.votes[lineup.next]
    and target.divisor == nth_divisor(rules.method, lineup.held[lineup.next] + 1)
}

proof fn one_more_is_held(side: [Bool], before: [Seats], after: [Seats], member: Size, end: Size) {
  require is_on(side, member), before.size == side.size, after.size == side.size, end <= side.size
  require every party in 0..side.size { after[party] == before[party] + Int(party == member) }
  decreases end
  claim held_by(side, after, end) == held_by(side, before, end) + Int(member < end)

  if end > 0 { one_more_is_held(side, before, after, member, end - 1) }
}

// The seats that a party has won or is tied for.
spec fn claimed(final: Allocation, party: Int) -> Int {
  if 0 <= party < final.won.size and party < final.is_tied.size {
    final.won[party] + Int(final.is_tied[party])
  } else {
    0
  }
}

// The same for all of a side's rivals among the first `end` parties.
spec fn claimed_by_rivals(final: Allocation, side: [Bool], end: Int) -> Int {
  decreases end
  claim result >= 0

  if end <= 0 { return 0 }
  claimed_by_rivals(final, side, end - 1)
    + if is_on(side, end - 1) { 0 } else { claimed(final, end - 1) }
}

proof fn claims_add_up(final: Allocation, side: [Bool], end: Size) {
  require end <= final.won.size, final.is_tied.size == final.won.size
  decreases end
  claim claimed_by_rivals(final, side, end) + held_by(side, final.won, end)
    == final.won[..end].sum() + tied_outside(side, final.is_tied, end)

  if end > 0 { claims_add_up(final, side, end - 1) }
}

// Whether `final` is the outcome of a later count in which the party competes, and one of its
// quotients that's now as high as `target` hasn't won.
spec fn falls_short(
  rules: Rules,
  count: Count,
  party: Size,
  target: Quotient,
  later: Count,
  final: Allocation,
) -> Bool {
  can_follow(count, later)
    and is_lawful(rules, later, final)
    and competes(rules, later, party)
    and count.votes[party] * target.divisor
      >= target.votes * nth_divisor(rules.method, final.won[party] + 1)
}

proof fn rival_reaches(
  rules: Rules,
  count: Count,
  party: Size,
  target: Quotient,
  later: Count,
  final: Allocation,
  rival: Size,
  share: Int,
) {
  require falls_short(rules, count, party, target, later, final)
  require rival < count.votes.size, 0 <= share <= claimed(final, rival)
  claim reaches(
    rules,
    count,
    count.votes[rival],
    target.votes,
    target.divisor,
    share,
    later.votes[rival] - count.votes[rival],
  )

  if share > 0 {
    prove not is_higher(
      rules.method,
      later.votes[party],
      final.won[party] + 1,
      later.votes[rival],
      claimed(final, rival),
    )
  }
}

proof fn rivals_fill(
  rules: Rules,
  count: Count,
  side: [Bool],
  party: Size,
  target: Quotient,
  later: Count,
  final: Allocation,
  end: Size,
  to_fill: Int,
  ballots: Int,
) {
  require falls_short(rules, count, party, target, later, final)
  require end <= count.votes.size, 0 <= to_fill <= claimed_by_rivals(final, side, end)
  require ballots >= later.votes[..end].sum() - count.votes[..end].sum()
  decreases end
  claim can_fill(rules, count, side, target, end, to_fill, ballots)

  if end == 0 { return }
  rival = end - 1
  if is_on(side, rival) {
    rivals_fill(rules, count, side, party, target, later, final, rival, to_fill, ballots)
  } else {
    share = min(to_fill, claimed(final, rival))
    left = ballots - (later.votes[rival] - count.votes[rival])
    rival_reaches(rules, count, party, target, later, final, rival, share)
    rivals_fill(rules, count, side, party, target, later, final, rival, to_fill - share, left)
  }
}

// If every member has won all that it holds in the lineup, and the next has won more, so has the
// side.
proof fn lineup_is_won(side: [Bool], lineup: Lineup, won: [Seats], end: Size) {
  require won.size == side.size, lineup.held.size == side.size, end <= side.size
  require is_on(side, lineup.next)
  require every party in 0..side.size {
    won[party] >= lineup.held[party] + Int(party == lineup.next)
  }

  decreases end
  claim held_by(side, won, end) >= held_by(side, lineup.held, end) + Int(lineup.next < end)

  if end > 0 { lineup_is_won(side, lineup, won, end - 1) }
}

proof fn out_of_reach_is_kept(
  rules: Rules,
  count: Count,
  side: [Bool],
  n: Int,
  lineup: Lineup,
  target: Quotient,
  later: Count,
  final: Allocation,
) {
  require is_nth(rules, count, side, n, lineup, target)
  require not can_fill(rules, count, side, target, side.size, rules.seats - n + 1, count.uncounted)
  require can_follow(count, later), is_lawful(rules, later, final)
  claim share_of(side, final) >= n

  if share_of(side, final) < n {
    prove competes(rules, later, lineup.next)
    claims_add_up(final, side, side.size)
    to_fill = rules.seats - n + 1
    prove to_fill <= claimed_by_rivals(final, side, side.size)
    prove every party in 0..side.size {
      final.won[party] >= lineup.held[party] + Int(party == lineup.next)
    } by {
      if final.won[party] < lineup.held[party] + Int(party == lineup.next) {
        prove competes(rules, later, party)
        rivals_fill(
          rules, count, side, party, target, later, final, side.size, to_fill, count.uncounted,
        )
      }
    }

    lineup_is_won(side, lineup, final.won, side.size)
  }
}

proof fn out_of_reach_is_sure(
  rules: Rules,
  count: Count,
  side: [Bool],
  n: Int,
  lineup: Lineup,
  target: Quotient,
) {
  require is_nth(rules, count, side, n, lineup, target)
  claim can_fill(rules, count, side, target, side.size, rules.seats - n + 1, count.uncounted)
    or side_is_sure_of(rules, count, side, n)

  if not can_fill(rules, count, side, target, side.size, rules.seats - n + 1, count.uncounted) {
    prove every later: Count {
      every final: Allocation {
        if can_follow(count, later) and is_lawful(rules, later, final) {
          share_of(side, final) >= n
        }
      }
    } by {
      out_of_reach_is_kept(rules, count, side, n, lineup, target, later, final)
    }
  }
}

// Why every seat is safe once the count is over. A rival's price is then only ever met by a
// quotient that has won or is tied, so the rivals can fill no more seats than they claim.

spec fn are_enough(
  rules: Rules,
  count: Count,
  votes: Int,
  target_votes: Int,
  target_divisor: Int,
  found: [Price],
) -> Bool {
  target_votes == 0 or every share, price in found {
    price <= count.uncounted
      and if price == 0 {
        reaches(rules, count, votes, target_votes, target_divisor, share, 0)
      }
  }
}

spec fn is_reached(before: [Price], rival_prices: [Price], after: [Price]) -> Bool {
  after.size == before.size and every n in 0..before.size {
    after[n] == before[n] or any share in 0..min(n + 1, rival_prices.size) {
      after[n] == before[n - share] + rival_prices[share]
    }
  }
}

spec fn are_free_seats_filled(
  rules: Rules,
  count: Count,
  side: [Bool],
  target: Quotient,
  end: Size,
  cheapest: [Price],
) -> Bool {
  count.uncounted > 0 or target.votes == 0 or every to_fill, price in cheapest {
    if price == 0 { can_fill(rules, count, side, target, end, to_fill, 0) }
  }
}

proof fn winners_have_a_sure_member(rules: Rules, count: Count, side: [Bool], n: Int) {
  require side.size == count.votes.size, n >= 1
  require every party in 0..side.size { not is_sure_member(rules, count, side, party) }
  claim not side_has_won_for_good(rules, count, side, n)
}

// Whether the `highest` quotients include one of the party's that's no higher than `target`.
spec fn go_down_to(
  rules: Rules,
  count: Count,
  highest: [Seats],
  party: Size,
  target: Quotient,
) -> Bool {
  highest_have_won(rules, count, highest)
    and party < highest.size
    and highest[party] > 0
    and count.votes[party] * target.divisor
      <= target.votes * nth_divisor(rules.method, highest[party])
}

proof fn rivals_have_no_more(
  rules: Rules,
  count: Count,
  side: [Bool],
  highest: [Seats],
  party: Size,
  target: Quotient,
  end: Size,
) {
  require go_down_to(rules, count, highest, party, target), end <= highest.size
  decreases end
  claim every to_fill: Int {
    if can_fill(rules, count, side, target, end, to_fill, 0) {
      to_fill <= highest[..end].sum() - held_by(side, highest, end)
    }
  }

  if end == 0 { return }
  rival = end - 1
  rivals_have_no_more(rules, count, side, highest, party, target, rival)
}

// If the side has n of the `highest` quotients, its rivals have no others as high as its nth.
proof fn highest_are_out_of_reach(
  rules: Rules,
  count: Count,
  side: [Bool],
  n: Int,
  lineup: Lineup,
  target: Quotient,
  highest: [Seats],
) {
  require is_nth(rules, count, side, n, lineup, target), count.uncounted == 0
  require highest_have_won(rules, count, highest), held_by(side, highest, side.size) >= n
  require highest.sum() - held_by(side, highest, side.size) <= rules.seats - n
  claim not can_fill(rules, count, side, target, side.size, rules.seats - n + 1, 0)

  if can_fill(rules, count, side, target, side.size, rules.seats - n + 1, 0) {
    prove every party in 0..side.size {
      if side[party] { highest[party] <= lineup.held[party] }
    } by {
      if highest[party] > lineup.held[party] {
        rivals_have_no_more(rules, count, side, highest, party, target, side.size)
      }
    }
  }
}

spec fn are_claimed(final: Allocation, seats: [Seats]) -> Bool {
  seats.size == final.won.size and every party, own in seats { own == claimed(final, party) }
}

proof fn claimed_are_highest(rules: Rules, count: Count, final: Allocation, seats: [Seats]) {
  require is_lawful(rules, count, final), are_claimed(final, seats)
  claim highest_have_won(rules, count, seats)
}

proof fn claimed_add_up(side: [Bool], final: Allocation, seats: [Seats], end: Size) {
  require are_claimed(final, seats), final.is_tied.size == seats.size, end <= seats.size
  decreases end
  claim seats[..end].sum()
    == final.won[..end].sum() + final.is_tied[..end].count(is_tied => is_tied)
  claim seats[..end].sum() - held_by(side, seats, end) == claimed_by_rivals(final, side, end)

  if end > 0 { claimed_add_up(side, final, seats, end - 1) }
}

proof fn share_is_out_of_reach(
  rules: Rules,
  count: Count,
  side: [Bool],
  n: Int,
  lineup: Lineup,
  target: Quotient,
  final: Allocation,
) {
  require is_nth(rules, count, side, n, lineup, target), count.uncounted == 0
  require is_lawful(rules, count, final), share_of(side, final) >= n
  claim not can_fill(rules, count, side, target, side.size, rules.seats - n + 1, 0)

  if held_by(side, final.won, side.size) >= n {
    highest_are_out_of_reach(rules, count, side, n, lineup, target, final.won)
  } else {
    prove final.open > 0 and every won in final.won { won < rules.seats }
    seats = range_list(0, side.size).map(party => Seats.of(claimed(final, party)) else 0)
    claimed_are_highest(rules, count, final, seats)
    claimed_add_up(side, final, seats, side.size)
    claims_add_up(final, side, side.size)
    highest_are_out_of_reach(rules, count, side, n, lineup, target, seats)
  }
}

proof fn won_is_out_of_reach(
  rules: Rules,
  count: Count,
  side: [Bool],
  n: Int,
  lineup: Lineup,
  target: Quotient,
) {
  require is_nth(rules, count, side, n, lineup, target)
  claim if side_has_won_for_good(rules, count, side, n) {
    not can_fill(rules, count, side, target, side.size, rules.seats - n + 1, 0)
  }

  prove every final: Allocation {
    if count.uncounted == 0 and is_lawful(rules, count, final) and share_of(side, final) >= n {
      not can_fill(rules, count, side, target, side.size, rules.seats - n + 1, 0)
    }
  } by {
    share_is_out_of_reach(rules, count, side, n, lineup, target, final)
  }
}

proof fn one_adds_up(side: [Bool], party: Size, final: Allocation, end: Size) {
  require party < side.size, every other in 0..side.size { side[other] == (other == party) }
  require final.won.size == side.size, final.is_tied.size == side.size, end <= side.size
  decreases end
  claim held_by(side, final.won, end) == if party < end { Int(final.won[party]) } else { 0 }
  claim tied_outside(side, final.is_tied, end) + Int(party < end)
    >= final.is_tied[..end].count(is_tied => is_tied)

  if end > 0 { one_adds_up(side, party, final, end - 1) }
}

// A party alone never gets a tied seat for certain, since another is always tied for it.
proof fn side_of_one(rules: Rules, side: [Bool], party: Size) {
  require party < side.size, every other in 0..side.size { side[other] == (other == party) }
  claim every count: Count {
    every final: Allocation {
      if count.votes.size == side.size and is_lawful(rules, count, final) {
        share_of(side, final) == final.won[party]
      }
    }
  } by {
    one_adds_up(side, party, final, side.size)
  }
}
