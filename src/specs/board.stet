// What a board's totals have to say.
part of board

// A party's figures in one district. They're 0 where it doesn't stand.
spec fn votes_in(results: [PartyResult], code: Str) -> Int {
  results.sum(own => if own.party == code { Int(own.votes) } else { 0 })
}

spec fn seats_in(results: [PartyResult], code: Str) -> Int {
  results.sum(own => if own.party == code { Int(own.seats) } else { 0 })
}

spec fn safe_in(results: [PartyResult], code: Str) -> Int {
  results.sum(own => if own.party == code { Int(own.safe) } else { 0 })
}

spec fn is_tied_in(district: DistrictResult, code: Str) -> Bool {
  district.tie is some(tie) and tie.parties.has(code)
}

spec fn is_total_for(party: Party, districts: [DistrictResult], total: PartyTotal) -> Bool {
  total.party == party.code
    and total.name == party.name
    and total.votes == districts.sum(district => votes_in(district.parties, party.code))
    and total.seats == districts.sum(district => seats_in(district.parties, party.code))
    and total.safe == districts.sum(district => safe_in(district.parties, party.code))
    and total.ties == districts.count(district => is_tied_in(district, party.code))
}

// Whether each of the totals is the sum of the districts' figures, and every seat is counted once.
spec fn are_sums_of(parties: [Party], districts: [DistrictResult], totals: Totals) -> Bool {
  totals.parties.size == parties.size
    and every at, party in parties { is_total_for(party, districts, totals.parties[at]) }
    and totals.tied == districts.sum(district => Int(district.tie?.seats else 0))
    and totals.undecided == districts.sum(district => Int(district.undecided))
    and totals.districts_reporting == districts.count(district => district.report is not none)
    and totals.parties.sum(total => total.seats) + totals.tied + totals.undecided
      == districts.sum(district => Int(district.seats))
}

// A majority is the fewest seats that are more than half.
pub spec fn are_totals_of(parties: [Party], districts: [DistrictResult], totals: Totals) -> Bool {
  are_sums_of(parties, districts, totals)
    and totals.seats == districts.sum(district => Int(district.seats))
    and 2 * (totals.majority - 1) <= totals.seats < 2 * totals.majority
}

pub spec fn majority_in(election: Election) -> Int {
  election.districts.sum(district => Int(district.rules.seats)) / 2 + 1
}

// Whether each bloc has its figures for every district's latest report, and their sums.
spec fn are_blocs_of(
  election: Election,
  feed: Feed,
  districts: [DistrictResult],
  totals: [BlocResult],
) -> Bool {
  totals.size == election.blocs.size and every at, total in totals {
    is_bloc_of(election, feed, districts, election.blocs[at], total)
  }
}

spec fn is_bloc_of(
  election: Election,
  feed: Feed,
  districts: [DistrictResult],
  bloc: Bloc,
  total: BlocResult,
) -> Bool {
  feed.latest.size == election.districts.size
    and districts.size == election.districts.size
    and total.districts.size == election.districts.size
    and is_sum_for(bloc, majority_in(election), total)
    and every at, figures in total.districts {
      are_figures_for(bloc, election.districts[at], feed.latest[at], districts[at], figures)
    }
}
