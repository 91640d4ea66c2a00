// What a board's totals have to say.
part of board

// A party's figures in one district. They're 0 where it doesn't stand.
spec fn votes_in(results: [PartyResult], code: Str) -> Int {
  results.sum(own => if own.party == code { Int(own.votes) } else { 0 })
}

spec fn seats_in(results: [PartyResult], code: Str) -> Int {
  results.sum(own => if own.party == code { Int(own.seats) } else { 0 })
}

spec fn safe_in(results: [PartyResult], code: Str) -> Int {
  results.sum(own => if own.party == code { Int(own.safe) } else { 0 })
}

spec fn is_tied_in(district: DistrictResult, code: Str) -> Bool {
  district.tie is some(tie) and tie.parties.has(code)
}

spec fn is_total_for(party: Party, districts: [DistrictResult], total: PartyTotal) -> Bool {
  total.party == party.code
    and total.name == party.name
    and total.votes == districts.sum(district => votes_in(district.parties, party.code))
    and total.seats == districts.sum(district => seats_in(district.parties, party.code))
    and total.safe == districts.sum(district => safe_in(district.parties, party.code))
    and total.ties == districts.count(district => is_tied_in(district, party.code))
}

// Whether each of the totals is the sum of the districts' figures, and every seat is counted once.
spec fn are_sums_of(parties: [Party], districts: [DistrictResult], totals: Totals) -> Bool {
  totals.parties.size == parties.size
    and every at, party in parties { is_total_for(party, districts, totals.parties[at]) }
    and totals.tied == districts.sum(district => Int(district.tie?.seats else 0))
    and totals.undecided == districts.sum(district => Int(district.undecided))
    and totals.districts_reporting == districts.count(district => district.report is not none)
    and totals.parties.sum(total => total.seats) + totals.tied + totals.undecided
      == districts.sum(district => Int(district.seats))
}

// A majority is the fewest seats that are more than half.
pub spec fn are_totals_of(parties: [Party], districts: [DistrictResult], totals: Totals) -> Bool {
  are_sums_of(parties, districts, totals)
    and totals.seats == districts.sum(district => Int(district.seats))
    and 2 * (totals.majority - 1) <= totals.seats < 2 * totals.majority
}

pub spec fn majority_in(election: Election) -> Int {
  election.districts.sum(district => Int(district.rules.seats)) / 2 + 1
}

// Whether each bloc has its figures for every district's latest report, and their sums.
spec fn are_blocs_of(
  election: Election,
  districts: [DistrictResult],
  totals: [BlocResult],
) -> Bool {
  totals.size == election.blocs.size
    and every at, total in totals { is_bloc_of(election, districts, election.blocs[at], total) }
}

spec fn is_bloc_of(
  election: Election,
  districts: [DistrictResult],
  bloc: Bloc,
  total: BlocResult,
) -> Bool {
  districts.size == election.districts.size
    and total.districts.size == election.districts.size
    and is_sum_for(bloc, majority_in(election), total)
    and every at, figures in total.districts {
      are_figures_for(bloc, election.districts[at], districts[at], figures)
    }
}

// The seats that a bloc ends with in the first `end` districts. `drawn` has each district's seats
// once lots have been drawn.
spec fn seats_at_the_end(election: Election, bloc: Bloc, drawn: [List<Seats>], end: Int) -> Int {
  decreases end

  if end <= 0 or end > election.districts.size or end > drawn.size { return 0 }
  seats_at_the_end(election, bloc, drawn, end - 1)
    + seats_drawn(bloc, election.districts[end - 1], drawn[end - 1])
}

// Whether counting on from `shown`, with no correction, could give `last`, and its lots `drawn`.
spec fn can_end_as(shown: Board, last: Board, drawn: [List<Seats>]) -> Bool {
  last.election == shown.election
    and drawn.size == last.districts.size
    and drawn.size == shown.districts.size
    and every at, seats in drawn {
      leads_to(shown.districts[at].report, last.districts[at].report)
        and is_draw_of(allocation_in(last.districts[at]), seats)
    }
}

// A bloc never ends with fewer seats than were called safe, or with more than its at most.
pub proof fn bloc_ends_within_its_totals(
  shown: Board,
  at: Size,
  last: Board,
  drawn: [List<Seats>],
) {
  require at < shown.blocs.size, can_end_as(shown, last, drawn)
  claim shown.blocs[at].safe
    <= seats_at_the_end(shown.election, shown.election.blocs[at], drawn, drawn.size)
    <= shown.blocs[at].at_most

  endings_add_up(shown, at, last, drawn, drawn.size)
}
