// Why a bloc ends between its safe seats and its at most.
part of blocs

spec fn ends_with_at_most(rules: Rules, count: Count, side: [Bool], most: Int) -> Bool {
  every later: Count {
    every final: Allocation {
      every drawn: List<Seats> {
        if can_follow(count, later)
            and is_lawful(rules, later, final)
            and is_draw_of(final, drawn) {
          held_by(side, drawn, side.size) <= most
        }
      }
    }
  }
}

// Whether a member would meet the threshold if it got every uncounted ballot.
spec fn could_compete(rules: Rules, count: Count, side: [Bool]) -> Bool {
  any party, votes in count.votes {
    is_on(side, party)
      and qualifies(rules, votes + count.uncounted, count.counted + count.uncounted)
  }
}

proof fn is_shut_out(rules: Rules, count: Count, side: [Bool], later: Count, final: Allocation) {
  require side.size == count.votes.size, not could_compete(rules, count, side)
  require can_follow(count, later), is_lawful(rules, later, final)
  claim every party in 0..side.size {
    if side[party] { final.won[party] == 0 and not final.is_tied[party] }
  }
}

proof fn shut_out_side_gets_nothing(rules: Rules, count: Count, side: [Bool], now: Allocation) {
  require side.size == count.votes.size, not could_compete(rules, count, side)
  require is_lawful(rules, count, now)
  claim ends_with_at_most(rules, count, side, 0)
  claim share_of(side, now) == 0 and largest_share_of(side, now) == 0

  is_shut_out(rules, count, side, count, now)
  no_member_has_a_seat(side, now.won, side.size)
  prove every later: Count {
    every final: Allocation {
      every drawn: List<Seats> {
        if can_follow(count, later)
            and is_lawful(rules, later, final)
            and is_draw_of(final, drawn) {
          held_by(side, drawn, side.size) <= 0
        }
      }
    }
  } by {
    is_shut_out(rules, count, side, later, final)
  }
}

proof fn shares_fit(rules: Rules, count: Count, side: [Bool], rivals: [Bool], now: Allocation) {
  require side.size == count.votes.size, are_opposed(side, rivals), is_lawful(rules, count, now)
  claim share_of(side, now) + share_of(rivals, now) <= rules.seats
  claim if count.uncounted == 0 and could_compete(rules, count, side) {
    largest_share_of(side, now) + share_of(rivals, now) == rules.seats
  }

  seats_are_split(side, rivals, now.won, side.size)
  ties_are_split(side, rivals, now.is_tied, side.size)
}

proof fn rivals_keep_their_seats(
  rules: Rules,
  count: Count,
  side: [Bool],
  rivals: [Bool],
  safe: Int,
) {
  require side.size == count.votes.size, are_opposed(side, rivals)
  require side_is_sure_of(rules, count, rivals, safe)
  claim ends_with_at_most(rules, count, side, rules.seats - safe)

  prove every later: Count {
    every final: Allocation {
      every drawn: List<Seats> {
        if can_follow(count, later)
            and is_lawful(rules, later, final)
            and is_draw_of(final, drawn) {
          held_by(side, drawn, side.size) <= rules.seats - safe
        }
      }
    }
  } by {
    share_is_drawn(rivals, final, drawn)
    seats_are_split(side, rivals, drawn, side.size)
  }
}

proof fn bounds_hold(rules: Rules, count: Count, side: [Bool], safe: Int, most: Int) {
  require side.size == count.votes.size
  require side_is_sure_of(rules, count, side, safe), ends_with_at_most(rules, count, side, most)
  claim ends_within(rules, count, side, safe, most)
}

pub proof fn district_ends_within(
  bloc: Bloc,
  district: District,
  shown: DistrictResult,
  figures: Figures,
  last: DistrictResult,
  drawn: List<Seats>,
) {
  require are_figures_for(bloc, district, shown, figures), leads_to(shown.report, last.report)
  require is_result_for(district, last.report, last), is_draw_of(allocation_in(last), drawn)
  claim figures.safe <= seats_drawn(bloc, district, drawn) <= figures.at_most
}
