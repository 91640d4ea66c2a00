// What a district's result has to say. It's put in terms of the names and figures that a reader
// sees, and calls none of the code that works them out.
part of results

// Whether `result` is the right one for a district whose latest report is `latest`.
pub spec fn is_result_for(district: District, latest: Report?, result: DistrictResult) -> Bool {
  result.name == district.name
    and result.seats == district.rules.seats
    and result.report == latest
    and result.parties.size == district.ballot.size
    and every at, own in result.parties {
      own.party == district.ballot[at] and own.safe <= own.seats
    }
    and result.parties.sum(own => own.seats) + (result.tie?.seats else 0) + result.undecided
      == district.rules.seats
    and if latest is some(report) {
      shows_votes(report.count, result)
        and shows_seats(district, report.count, result)
        and shows_safe_seats(district, report.count, result)
        and shows_last_seat(district, report.count, result)
    } else {
      result.tie is none
        and result.last_seat is none
        and every own in result.parties { own.votes == 0 and own.seats == 0 }
    }
}

pub spec fn lists_each_party_once(result: DistrictResult) -> Bool {
  every b in 0..result.parties.size {
    every a in 0..b { result.parties[a].party != result.parties[b].party }
  }
}

spec fn shows_votes(count: Count, result: DistrictResult) -> Bool {
  result.parties.size == count.votes.size
    and every at, own in result.parties { own.votes == count.votes[at] }
}

// The seats and the tie as a reader takes them from a result.
pub spec fn allocation_in(result: DistrictResult) -> Allocation {
  Allocation {
    won: result.parties.map(own => own.seats),
    open: result.tie?.seats else result.undecided,
    is_tied: result.parties.map(own => result.tie is some(tie) and tie.parties.has(own.party)),
  }
}

spec fn shows_seats(district: District, count: Count, result: DistrictResult) -> Bool {
  is_lawful(district.rules, count, allocation_in(result))
    and if result.tie is some(tie) {
      result.undecided == 0
        and 0 < tie.seats < tie.parties.size
        and every code in tie.parties { district.ballot.has(code) }
    }
}

spec fn shows_safe_seats(district: District, count: Count, result: DistrictResult) -> Bool {
  every at, own in result.parties {
    party_is_sure_of(district.rules, count, at, own.safe)
      and if count.uncounted == 0 { own.safe == own.seats }
  }
}

spec fn shows_last_seat(district: District, count: Count, result: DistrictResult) -> Bool {
  allocation = allocation_in(result)
  last = result.last_seat else return allocation.open > 0
  allocation.open == 0 and names_last_seat(district, count, allocation.won, last)
}

spec fn names_last_seat(district: District, count: Count, won: [Seats], last: LastSeat) -> Bool {
  rules = district.rules
  not last.holders.is_empty()
    and every code in last.holders { district.ballot.has(code) }
    and every code in last.challengers { district.ballot.has(code) }
    and every at, code in district.ballot {
      last.holders.has(code) == holds_last_seat(rules, count, won, at)
    }
    and if last.gap is some(gap) {
      gap >= 1
        and not last.challengers.is_empty()
        and none_is_nearer(rules, count, won, gap)
        and every at, code in district.ballot {
          last.challengers.has(code) == would_pass(rules, count, won, at, gap)
        }
    } else {
      district.ballot.size == 1 and last.challengers.is_empty()
    }
}

// A seat that's shown as safe is shown under the same party's name in any result that comes of
// counting more of the ballots.
pub proof fn safe_seats_stay_with_their_party(
  district: District,
  report: Report,
  shown: DistrictResult,
  later_report: Report,
  later: DistrictResult,
) {
  require is_result_for(district, report, shown), is_result_for(district, later_report, later)
  require can_follow(report.count, later_report.count)
  claim every was in shown.parties {
    every now in later.parties {
      if now.party == was.party { now.seats >= was.safe }
    }
  }
}

// Parties with equal votes have equal seats, and a tie names both or neither.
pub proof fn place_on_the_ballot_wins_nothing(
  district: District,
  report: Report,
  shown: DistrictResult,
) {
  require is_result_for(district, report, shown)
  claim every a in shown.parties {
    every b in shown.parties {
      if a.votes == b.votes {
        a.seats == b.seats
          and if shown.tie is some(tie) { tie.parties.has(a.party) == tie.parties.has(b.party) }
      }
    }
  }
}
