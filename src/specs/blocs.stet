// What a bloc's figures have to say. It calls none of the code that works them out.
part of blocs

spec fn side_of(bloc: Bloc, district: District) -> [Bool] {
  district.ballot.map(code => bloc.parties.has(code))
}

// A bloc's seats in a district whose parties, in the ballot's order, end with `drawn`.
pub spec fn seats_drawn(bloc: Bloc, district: District, drawn: [Seats]) -> Int {
  held_by(side_of(bloc, district), drawn, district.ballot.size)
}

// Whether counting more ballots could lead from one report to the other.
pub spec fn leads_to(earlier: Report?, later: Report?) -> Bool {
  was = earlier else return true
  later is some(now) and can_follow(was.count, now.count)
}

// Whether a side ends with `fewest` to `most` seats, however the uncounted ballots and lots fall.
spec fn ends_within(rules: Rules, count: Count, side: [Bool], fewest: Int, most: Int) -> Bool {
  every later: Count {
    every final: Allocation {
      every drawn: List<Seats> {
        if can_follow(count, later)
            and is_lawful(rules, later, final)
            and is_draw_of(final, drawn) {
          fewest <= held_by(side, drawn, side.size) <= most
        }
      }
    }
  }
}

// `shown` is the district's own result.
pub spec fn are_figures_for(
  bloc: Bloc,
  district: District,
  shown: DistrictResult,
  figures: Figures,
) -> Bool {
  side = side_of(bloc, district)
  figures.name == district.name
    and figures.safe <= figures.seats <= figures.at_most <= district.rules.seats
    and (side.has(true) or figures.at_most == 0)
    and if shown.report is some(report) {
      figures.seats == share_of(side, allocation_in(shown))
        and ends_within(district.rules, report.count, side, figures.safe, figures.at_most)
        and if report.count.uncounted == 0 {
          figures.safe == figures.seats
            and figures.at_most == largest_share_of(side, allocation_in(shown))
        }
    } else {
      figures.seats == 0 and if side.has(true) { figures.at_most == district.rules.seats }
    }
}

pub spec fn is_verdict_for(
  majority: Int,
  seats: Int,
  safe: Int,
  at_most: Int,
  verdict: Verdict,
) -> Bool {
  match verdict {
    :safe_majority => safe >= majority
    :majority_for_now => safe < majority and seats >= majority
    :within_reach => safe < majority and seats < majority and at_most >= majority
    :out_of_reach => safe < majority and seats < majority and at_most < majority
  }
}

// Whether a result is this bloc's, with the sums of its own districts and the verdict for them.
pub spec fn is_sum_for(bloc: Bloc, majority: Int, total: BlocResult) -> Bool {
  total.name == bloc.name
    and total.parties == bloc.parties
    and total.seats == total.districts.sum(figures => Int(figures.seats))
    and total.safe == total.districts.sum(figures => Int(figures.safe))
    and total.at_most == total.districts.sum(figures => Int(figures.at_most))
    and is_verdict_for(majority, total.seats, total.safe, total.at_most, total.verdict)
}
