// What's true partway through adding up a board's totals.
part of board

spec fn are_positions_of(totals: [PartyTotal], positions: Map<Text, Size>) -> Bool {
  every at, total in totals { positions.get(total.party) == at }
    and every code, at in positions { at < totals.size and totals[at].party == code }
}

spec fn lists_tied_parties(district: DistrictResult) -> Bool {
  tie = district.tie else return true
  every code in tie.parties { district.parties.any(own => own.party == code) }
}

// Whether `after` is `before` with some of a district's `results` added.
spec fn are_added(
  before: [PartyTotal],
  district: DistrictResult,
  results: [PartyResult],
  after: [PartyTotal],
) -> Bool {
  after.size == before.size
    and after.sum(total => total.seats)
      == before.sum(total => total.seats) + results.sum(own => own.seats)
    and every at, was in before {
      now = after[at]
      now.party == was.party
        and now.name == was.name
        and now.votes == was.votes + votes_in(results, was.party)
        and now.seats == was.seats + seats_in(results, was.party)
        and now.safe == was.safe + safe_in(results, was.party)
        and now.ties
          == was.ties
            + Int(is_tied_in(district, was.party) and results.any(own => own.party == was.party))
    }
}
