// One district's result, with its parties named, as the screen and a snapshot show it.
part specs/results

import json { Json }
import ./count { Count }
import ./election { District }
import ./feed { Report }
import ./last_seat { holds_last_seat, none_is_nearer, would_pass }
import ./law { can_follow }
import ./rules { SeatCount, Seats, Votes }
import ./safety { party_is_sure_of, safe_seats }
import ./seats { Allocation, award, highest_have_won, is_lawful }

// `seats` includes the safe ones, but none that the party is tied for.
pub data PartyResult { party: Text, votes: Votes, seats: Seats, safe: Seats }

pub data Tie { seats: Seats, parties: List<Text> }

// A challenger needs `gap` more votes to win the seat outright.
pub data LastSeat { holders: List<Text>, challengers: List<Text>, gap: Int? }

// A snapshot's readers always find the same fields.
pub LastSeat is Json { writes_null = true }

// `report` is the one that the result is for. Seats are `undecided` until some party has the votes
// to compete. There's a `last_seat` unless some are tied or undecided.
pub data DistrictResult {
  name: Text,
  seats: SeatCount,
  report: Report?,
  parties: List<PartyResult>,
  tie: Tie?,
  undecided: Seats,
  last_seat: LastSeat?,
}

pub fn DistrictResult.of(district: District, latest: Report?) -> DistrictResult {
  require if latest is some(report) { report.count.votes.size == district.ballot.size }
  claim is_result_for(district, latest, result)

  // No seat that the bound finds safe is left out.
  claim if latest is some(report) {
    every at, own in result.parties {
      own.safe == safe_seats(district.rules, report.count, at, own.seats)
    }
  }

  count = latest?.count else Count.empty(district.ballot.size)
  allocation = award(district.rules, count)
  tie = find_tie(district, allocation)
  DistrictResult {
    name: district.name,
    seats: district.rules.seats,
    report: latest,
    parties: party_results(district, count, allocation),
    tie,
    undecided: if tie is none { allocation.open } else { 0 },
    last_seat: find_last_seat(district, count, allocation),
  }
}

fn party_results(district: District, count: Count, allocation: Allocation) -> List<PartyResult> {
  require count.votes.size == district.ballot.size
  proved require is_lawful(district.rules, count, allocation)
  claim result.size == district.ballot.size
  claim every at, own in result {
    own.party == district.ballot[at]
      and own.votes == count.votes[at]
      and allocation.won.get(at) == own.seats
      and own.safe <= own.seats
      and own.safe == safe_seats(district.rules, count, at, own.seats)
      and party_is_sure_of(district.rules, count, at, own.safe)
      and if count.uncounted == 0 { own.safe == own.seats }
  }

  var results = List<PartyResult>()
  for party, code in district.ballot {
    won = allocation.won[party]
    safe = safe_seats(district.rules, count, party, won)
    results.push(PartyResult { party: code, votes: count.votes[party], seats: won, safe })
  }

  results
}

fn find_tie(district: District, allocation: Allocation) -> Tie? {
  require allocation.is_tied.size == district.ballot.size
  claim (result is none) == not allocation.is_tied.has(true)
  claim if result is some(tie) {
    tie.seats == allocation.open
      and tie.parties.size == allocation.is_tied.count(is_tied => is_tied)
      and every code in tie.parties { district.ballot.has(code) }
      and every at, code in district.ballot { tie.parties.has(code) == allocation.is_tied[at] }
  }

  var parties = List<Text>()
  for party, is_tied in allocation.is_tied {
    if is_tied { parties.push(district.ballot[party]) }
  }

  if parties.is_empty() { none } else { Tie { seats: allocation.open, parties } }
}

fn find_last_seat(district: District, count: Count, allocation: Allocation) -> LastSeat? {
  proved require highest_have_won(district.rules, count, allocation.won)
  require count.votes.size == district.ballot.size
  claim (result is none) == (allocation.open > 0)
  claim if result is some(last) { names_last_seat(district, count, allocation.won, last) }

  if allocation.open > 0 { return none }
  found = last_seat.find(district.rules, count, allocation.won)
  LastSeat {
    holders: found.holders.map(party => district.ballot[party]),
    challengers: found.challengers.map(party => district.ballot[party]),
    gap: found.gap,
  }
}

pub fn DistrictResult.safe(self) -> Int { @parties.sum(party => Int(party.safe)) }

pub fn DistrictResult.allocation(self) -> Allocation {
  claim result == allocation_in(self)

  Allocation {
    won: @parties.map(own => own.seats),
    open: @tie?.seats else @undecided,
    is_tied: @parties.map(own => @tie is some(tie) and tie.parties.has(own.party)),
  }
}
