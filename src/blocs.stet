// What a bloc of parties has, is sure of and could still reach.
part specs/blocs, proofs/blocs

import json { Json }
import ./count { Count }
import ./election { Bloc, District }
import ./feed { Report }
import ./law { can_follow, qualifies }
import ./results { DistrictResult, allocation_in, is_result_for }
import ./rules { Rules, Seats }
import ./safety { side_is_sure_of, safe_between }
import ./seats { Allocation, is_lawful }
import ./sides {
  are_opposed, held_by, is_draw_of, is_on, largest_share_of, no_member_has_a_seat, seats_are_split,
  seats_between, share_is_drawn, share_of, ties_are_split,
}

// A bloc's figures in the district that has this name. `seats` includes tied seats that it gets
// however lots are drawn.
pub data Figures { name: Text, seats: Seats, safe: Seats, at_most: Seats }

pub fn Figures.before_report(bloc: Bloc, district: District) -> Figures {
  stands = district.ballot.any(code => bloc.parties.has(code))
  at_most = if stands { district.rules.seats } else { 0 }
  Figures { name: district.name, seats: 0, safe: 0, at_most }
}

pub fn Figures.of(bloc: Bloc, district: District, shown: DistrictResult) -> Figures {
  proved require is_result_for(district, shown.report, shown)
  claim are_figures_for(bloc, district, shown, result)

  report = shown.report else return Figures.before_report(bloc, district)
  (rules, allocation) = (district.rules, shown.allocation())
  side = district.ballot.map(code => bloc.parties.has(code))
  seats = seats_between(side, allocation)
  safe = safe_between(rules, report.count, side, seats)
  at_most = most_seats(rules, report.count, side, allocation)
  proof bounds_hold(rules, report.count, side, safe, at_most)
  Figures { name: district.name, seats, safe, at_most }
}

// A side can have any seat that its rivals aren't sure of, provided that it can compete at all.
fn most_seats(rules: Rules, count: Count, side: [Bool], allocation: Allocation) -> Seats {
  require side.size == count.votes.size
  proved require is_lawful(rules, count, allocation)
  claim ends_with_at_most(rules, count, side, result)
  claim share_of(side, allocation) <= result <= rules.seats
  claim side.has(true) or result == 0
  claim if count.uncounted == 0 { result == largest_share_of(side, allocation) }

  minimum = rules.votes_to_compete(count.counted + count.uncounted)
  can_compete = any party, votes in count.votes {
    side[party] and votes + count.uncounted >= minimum
  }

  if not can_compete {
    proof shut_out_side_gets_nothing(rules, count, side, allocation)
    return 0
  }

  rivals = side.map(is_member => not is_member)
  rivals_safe = safe_between(rules, count, rivals, seats_between(rivals, allocation))
  proof shares_fit(rules, count, side, rivals, allocation)
  proof rivals_keep_their_seats(rules, count, side, rivals, rivals_safe)
  rules.seats - rivals_safe
}

pub table Verdict  | title: Str {
  safe_majority    | "safe majority"
  majority_for_now | "majority for now"
  within_reach     | "within reach"
  out_of_reach     | "out of reach"
}

pub Verdict is Json {
  fn written_as(self) -> Text { @title }
}

pub fn Verdict.of(majority: Int, seats: Int, safe: Int, at_most: Int) -> Verdict {
  claim is_verdict_for(majority, seats, safe, at_most, result)

  if safe >= majority {
    :safe_majority
  } else if seats >= majority {
    :majority_for_now
  } else if at_most >= majority {
    :within_reach
  } else {
    :out_of_reach
  }
}

// A bloc's totals. `districts` has its figures in each, in the election's order.
pub data BlocResult {
  name: Text,
  parties: List<Text>,
  seats: Int,
  safe: Int,
  at_most: Int,
  verdict: Verdict,
  districts: List<Figures>,
}

pub fn BlocResult.of(bloc: Bloc, majority: Int, take districts: List<Figures>) -> BlocResult {
  claim result.districts == districts and is_sum_for(bloc, majority, result)

  seats = districts.sum(figures => Int(figures.seats))
  safe = districts.sum(figures => Int(figures.safe))
  at_most = districts.sum(figures => Int(figures.at_most))
  verdict = Verdict.of(majority, seats, safe, at_most)
  BlocResult { name: bloc.name, parties: bloc.parties, seats, safe, at_most, verdict, districts }
}

// Returns the districts that aren't settled for the bloc, with the widest difference first. The
// sort is stable, so those that are level stay in the election's order.
pub fn BlocResult.open_districts(self) -> List<Figures> {
  claim every figures: Figures {
    result.has(figures) == (@districts.has(figures) and figures.safe < figures.at_most)
  }

  @districts
    .filter(figures => figures.safe < figures.at_most)
    .sorted_by(figures => Int(figures.safe) - figures.at_most)
}
