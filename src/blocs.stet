// What a bloc of parties has, is sure of and could still reach.
part specs/blocs

import ./count { Count }
import ./election { Bloc, District }
import ./feed { Report }
import ./law { can_follow }
import ./results { DistrictResult, allocation_in, is_result_for }
import ./rules { Rules, Seats }
import ./safety { safe_between }
import ./seats { Allocation, is_lawful }
import ./sides { held_by, is_draw_of, is_on, largest_share_of, seats_between, share_of }

// A bloc's figures in the district that has this name. `seats` includes tied seats that it gets
// however lots are drawn.
pub data Figures { name: Text, seats: Seats, safe: Seats, at_most: Seats }

pub fn Figures.before_report(bloc: Bloc, district: District) -> Figures {
  stands = district.ballot.any(code => bloc.parties.has(code))
  at_most = if stands { district.rules.seats } else { 0 }
  Figures { name: district.name, seats: 0, safe: 0, at_most }
}

pub fn Figures.of(
  bloc: Bloc,
  district: District,
  latest: Report?,
  shown: DistrictResult,
) -> Figures {
  proved require is_result_for(district, latest, shown)
  claim are_figures_for(bloc, district, latest, shown, result)

  report = latest else return Figures.before_report(bloc, district)
  (rules, allocation) = (district.rules, shown.allocation())
  side = district.ballot.map(code => bloc.parties.has(code))
  seats = seats_between(side, allocation)
  Figures {
    name: district.name,
    seats,
    safe: safe_between(rules, report.count, side, seats),
    at_most: most_seats(rules, report.count, side, allocation),
  }
}

// A side can have any seat that its rivals aren't sure of, provided that it can compete at all.
fn most_seats(rules: Rules, count: Count, side: [Bool], allocation: Allocation) -> Seats {
  require side.size == count.votes.size
  proved require is_lawful(rules, count, allocation)

  minimum = rules.votes_to_compete(count.counted + count.uncounted)
  can_compete = any party, votes in count.votes {
    side[party] and votes + count.uncounted >= minimum
  }

  if not can_compete { return 0 }

  rivals = side.map(is_member => not is_member)
  rules.seats - safe_between(rules, count, rivals, seats_between(rivals, allocation))
}
