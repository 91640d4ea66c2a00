// What's true partway through adding up a board's totals.
part of board

spec fn are_positions_of(totals: [PartyTotal], positions: Map<Text, Size>) -> Bool {
  every at, total in totals { positions.get(total.party) == at }
    and every code, at in positions { at < totals.size and totals[at].party == code }
}

spec fn lists_tied_parties(district: DistrictResult) -> Bool {
  tie = district.tie else return true
  every code in tie.parties { district.parties.any(own => own.party == code) }
}

// Whether `after` is `before` with some of a district's `results` added.
spec fn are_added(
  before: [PartyTotal],
  district: DistrictResult,
  results: [PartyResult],
  after: [PartyTotal],
) -> Bool {
  after.size == before.size
    and after.sum(total => total.seats)
      == before.sum(total => total.seats) + results.sum(own => own.seats)
    and every at, was in before {
      now = after[at]
      now.party == was.party
        and now.name == was.name
        and now.votes == was.votes + votes_in(results, was.party)
        and now.seats == was.seats + seats_in(results, was.party)
        and now.safe == was.safe + safe_in(results, was.party)
        and now.ties
          == was.ties
            + Int(is_tied_in(district, was.party) and results.any(own => own.party == was.party))
    }
}

proof fn endings_add_up(shown: Board, at: Size, last: Board, drawn: [List<Seats>], end: Size) {
  require at < shown.blocs.size, can_end_as(shown, last, drawn), end <= drawn.size
  decreases end
  claim shown.blocs[at].districts[..end].sum(figures => Int(figures.safe))
    <= seats_at_the_end(shown.election, shown.election.blocs[at], drawn, end)
    <= shown.blocs[at].districts[..end].sum(figures => Int(figures.at_most))

  if end == 0 { return }
  place = end - 1
  endings_add_up(shown, at, last, drawn, place)
  district_ends_within(
    shown.election.blocs[at],
    shown.election.districts[place],
    shown.districts[place],
    shown.blocs[at].districts[place],
    last.districts[place],
    drawn[place],
  )
}
