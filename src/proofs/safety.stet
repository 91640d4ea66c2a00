// Why a safe seat is kept. If a later count took it, the rivals' seats in that count would show a
// way to fill the district with the uncounted ballots, and the knapsack has ruled out every way.
part of safety

// Whether `ballots` more would give a rival that has `votes` so many quotients as high as
// `target_votes` / `target_divisor`.
spec fn reaches(
  rules: Rules,
  count: Count,
  votes: Int,
  target_votes: Int,
  target_divisor: Int,
  share: Int,
  ballots: Int,
) -> Bool {
  share == 0
    or (qualifies(rules, votes + ballots, count.counted + ballots)
      and (votes + ballots) * target_divisor >= target_votes * nth_divisor(rules.method, share))
}

// Whether the rivals among the first `end` parties could share `ballots` so as to have `to_fill`
// quotients as high as the party's nth.
spec fn can_fill(
  rules: Rules,
  count: Count,
  party: Size,
  n: Int,
  end: Int,
  to_fill: Int,
  ballots: Int,
) -> Bool {
  decreases end

  if end <= 0 or end > count.votes.size or party >= count.votes.size { return to_fill == 0 }
  if end - 1 == party {
    return can_fill(rules, count, party, n, end - 1, to_fill, ballots)
  }

  any share in 0..=to_fill {
    any spent in 0..=ballots {
      reaches(
        rules,
        count,
        count.votes[end - 1],
        count.votes[party],
        nth_divisor(rules.method, n),
        share,
        spent,
      ) and can_fill(rules, count, party, n, end - 1, to_fill - share, ballots - spent)
    }
  }
}

spec fn is_out_of_reach(rules: Rules, count: Count, party: Size, n: Int) -> Bool {
  party < count.votes.size
    and qualifies(rules, count.votes[party], count.counted + count.uncounted)
    and not can_fill(rules, count, party, n, count.votes.size, rules.seats - n + 1, count.uncounted)
}

spec fn are_prices(
  rules: Rules,
  count: Count,
  votes: Int,
  target_votes: Int,
  target_divisor: Int,
  most: Int,
  found: [Price],
) -> Bool {
  every share in 0..=most {
    every ballots in 0..=count.uncounted {
      if reaches(rules, count, votes, target_votes, target_divisor, share, ballots) {
        share < found.size and found[share] <= ballots
      }
    }
  }
}

spec fn is_combined(before: [Price], rival_prices: [Price], after: [Price]) -> Bool {
  after.size == before.size and every n in 0..before.size {
    every share in 0..min(n + 1, rival_prices.size) {
      after[n] <= before[n - share] + rival_prices[share]
    }
  }
}

spec fn is_lower_bound(
  rules: Rules,
  count: Count,
  party: Size,
  n: Int,
  end: Int,
  cheapest: [Price],
) -> Bool {
  every to_fill in 0..cheapest.size {
    every ballots in 0..=count.uncounted {
      if can_fill(rules, count, party, n, end, to_fill, ballots) { cheapest[to_fill] <= ballots }
    }
  }
}

// The seats that a party has won or is tied for.
spec fn claimed(final: Allocation, party: Int) -> Int {
  if 0 <= party < final.won.size and party < final.is_tied.size {
    final.won[party] + Int(final.is_tied[party])
  } else {
    0
  }
}

// The same for all of a party's rivals among the first `end` parties.
spec fn claimed_by_rivals(final: Allocation, party: Size, end: Int) -> Int {
  decreases end
  claim result >= 0

  if end <= 0 { return 0 }
  claimed_by_rivals(final, party, end - 1)
    + if end - 1 == party { 0 } else { claimed(final, end - 1) }
}

proof fn claims_add_up(final: Allocation, party: Size, end: Size) {
  require end <= final.won.size, final.is_tied.size == final.won.size
  decreases end
  claim claimed_by_rivals(final, party, end) + (if party < end { claimed(final, party) } else { 0 })
    == final.won[..end].sum() + final.is_tied[..end].count(is_tied => is_tied)

  if end > 0 { claims_add_up(final, party, end - 1) }
}

// No party has gained more votes than the total has.
proof fn gains_add_up(count: Count, later: Count, end: Size) {
  require can_follow(count, later), end <= count.votes.size
  decreases end
  claim later.votes[..end].sum() >= count.votes[..end].sum()
  claim every party in 0..end {
    later.votes[party] - count.votes[party] <= later.votes[..end].sum() - count.votes[..end].sum()
  }

  if end > 0 { gains_add_up(count, later, end - 1) }
}

// Whether `final` is the outcome of a later count in which the party competes, and has fewer than n
// seats.
spec fn falls_short(
  rules: Rules,
  count: Count,
  party: Size,
  n: Int,
  later: Count,
  final: Allocation,
) -> Bool {
  can_follow(count, later)
    and is_lawful(rules, later, final)
    and competes(rules, later, party)
    and final.won[party] < n
}

proof fn rival_reaches(
  rules: Rules,
  count: Count,
  party: Size,
  n: Int,
  later: Count,
  final: Allocation,
  rival: Size,
  share: Int,
) {
  require falls_short(rules, count, party, n, later, final)
  require rival < count.votes.size, 0 <= share <= claimed(final, rival)
  claim reaches(
    rules,
    count,
    count.votes[rival],
    count.votes[party],
    nth_divisor(rules.method, n),
    share,
    later.votes[rival] - count.votes[rival],
  )

  if share > 0 {
    gains_add_up(count, later, count.votes.size)
    prove not is_higher(
      rules.method,
      later.votes[party],
      final.won[party] + 1,
      later.votes[rival],
      claimed(final, rival),
    )
  }
}

proof fn rivals_fill(
  rules: Rules,
  count: Count,
  party: Size,
  n: Int,
  later: Count,
  final: Allocation,
  end: Size,
  to_fill: Int,
  ballots: Int,
) {
  require falls_short(rules, count, party, n, later, final)
  require end <= count.votes.size, 0 <= to_fill <= claimed_by_rivals(final, party, end)
  require ballots >= later.votes[..end].sum() - count.votes[..end].sum()
  decreases end
  claim can_fill(rules, count, party, n, end, to_fill, ballots)

  if end == 0 { return }
  rival = end - 1
  if rival == party {
    rivals_fill(rules, count, party, n, later, final, rival, to_fill, ballots)
  } else {
    share = min(to_fill, claimed(final, rival))
    spent = later.votes[rival] - count.votes[rival]
    rival_reaches(rules, count, party, n, later, final, rival, share)
    rivals_fill(rules, count, party, n, later, final, rival, to_fill - share, ballots - spent)
  }
}

proof fn out_of_reach_is_kept(
  rules: Rules,
  count: Count,
  party: Size,
  n: Int,
  later: Count,
  final: Allocation,
) {
  require 1 <= n <= rules.seats, is_out_of_reach(rules, count, party, n)
  require can_follow(count, later), is_lawful(rules, later, final)
  claim final.won[party] >= n

  prove competes(rules, later, party)

  if final.won[party] < n {
    claims_add_up(final, party, count.votes.size)
    rivals_fill(
      rules,
      count,
      party,
      n,
      later,
      final,
      count.votes.size,
      rules.seats - n + 1,
      count.uncounted,
    )
  }
}

proof fn out_of_reach_is_sure(rules: Rules, count: Count, party: Size, n: Seats) {
  require party < count.votes.size, n <= rules.seats
  require n == 0 or is_out_of_reach(rules, count, party, n)
  claim is_sure_of(rules, count, party, n)

  prove every later: Count {
    every final: Allocation {
      if can_follow(count, later) and is_lawful(rules, later, final) { final.won[party] >= n }
    }
  } by {
    if n > 0 { out_of_reach_is_kept(rules, count, party, n, later, final) }
  }
}

// Why every seat is safe once the count is over. A rival's price is then only ever met by a
// quotient that has won, so the rivals can fill no more seats than they hold.

spec fn are_enough(
  rules: Rules,
  count: Count,
  votes: Int,
  target_votes: Int,
  target_divisor: Int,
  found: [Price],
) -> Bool {
  target_votes == 0 or every share, price in found {
    price <= count.uncounted
      and if price == 0 {
        reaches(rules, count, votes, target_votes, target_divisor, share, 0)
      }
  }
}

spec fn is_reached(before: [Price], rival_prices: [Price], after: [Price]) -> Bool {
  after.size == before.size and every n in 0..before.size {
    after[n] == before[n] or any share in 0..min(n + 1, rival_prices.size) {
      after[n] == before[n - share] + rival_prices[share]
    }
  }
}

spec fn won_by_rivals(final: Allocation, party: Size, end: Size) -> Int {
  if end > final.won.size { return 0 }
  final.won[..end].sum() - if party < end { final.won[party] } else { 0 }
}

spec fn fills_only_won_seats(
  rules: Rules,
  count: Count,
  party: Size,
  n: Int,
  end: Size,
  cheapest: [Price],
) -> Bool {
  count.uncounted > 0 or party >= count.votes.size or every final: Allocation {
    if is_lawful(rules, count, final) and final.won[party] >= n {
      every to_fill, price in cheapest {
        if price == 0 { to_fill <= won_by_rivals(final, party, end) }
      }
    }
  }
}

proof fn rival_fills_only_won_seats(
  rules: Rules,
  count: Count,
  party: Size,
  n: Int,
  rival: Size,
  before: [Price],
  rival_prices: [Price],
  after: [Price],
) {
  require party < count.votes.size, rival < count.votes.size, rival != party, n >= 1
  require fills_only_won_seats(rules, count, party, n, rival, before)
  require are_enough(
    rules,
    count,
    count.votes[rival],
    count.votes[party],
    nth_divisor(rules.method, n),
    rival_prices,
  )
  require is_reached(before, rival_prices, after)
  claim fills_only_won_seats(rules, count, party, n, rival + 1, after)

  prove every final: Allocation {
    if is_lawful(rules, count, final) and final.won[party] >= n {
      every share, price in rival_prices {
        if price == 0 { share <= final.won[rival] }
      }
    }
  }
}
