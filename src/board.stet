// The whole parliament at one moment: each district's result for its latest report, and the totals.
part specs/board, proofs/board

import json { Json }
import ./blocs {
  BlocResult, Figures, are_figures_for, district_ends_within, is_sum_for, leads_to, seats_drawn,
}
import ./election { Bloc, Election, Party }
import ./feed { Feed, is_feed_of }
import ./results {
  DistrictResult, PartyResult, allocation_in, is_result_for, lists_each_party_once,
}
import ./rules { Seats }
import ./sides { is_draw_of }

pub type Board {
  pub readonly election: Election,
  pub readonly feed: Feed,
  pub readonly districts: List<DistrictResult>,
  pub readonly blocs: List<BlocResult>,
}
  claim @feed.latest.size == @election.districts.size
    and @districts.size == @election.districts.size
  claim every at in 0..@districts.size {
    is_result_for(@election.districts[at], @feed.latest[at], @districts[at])
  }

  // No result is left over from an earlier report.
  claim every at in 0..@districts.size {
    @districts[at] == DistrictResult.of(@election.districts[at], @feed.latest[at])
  }

  claim are_blocs_of(@election, @districts, @blocs)

pub fn Board.new(take election: Election) -> Board {
  claim is_feed_of(result.election, List<u8>().parts('\n'), result.feed)

  feed = Feed { latest: election.districts.map(_ => none) }
  districts = election.districts.map(district => DistrictResult.of(district, none))
  totals = election.blocs.map(bloc => {
    figures = election.districts.map(district => Figures.before_report(bloc, district))
    BlocResult.of(bloc, election.majority(), figures)
  })

  Board { election, feed, districts, blocs: totals }
}

// Returns the board for all that the feed now holds. Only districts whose reports differ from this
// board's are worked out again.
pub fn Board.with_feed(self, source: [u8]) -> Board {
  claim result.election == @election and is_feed_of(@election, source.parts('\n'), result.feed)

  feed = Feed.parse(@election, source)
  var districts = List<DistrictResult>()
  for at, district in @election.districts {
    latest = feed.latest[at]
    districts.push(
      if latest == @feed.latest[at] { @districts[at] } else { DistrictResult.of(district, latest) }
    )
  }

  totals = List.filled_by(@blocs.size, at => @bloc_after(at, districts))
  Board { election: copy @election, feed, districts, blocs: totals }
}

// Returns the result of the bloc at `position` for a newer feed, which has given these `districts`.
fn Board.bloc_after(self, position: Size, districts: [DistrictResult]) -> BlocResult {
  require position < @blocs.size and districts.size == @districts.size
  proved require every at, shown in districts {
    is_result_for(@election.districts[at], shown.report, shown)
      and if shown.report == @districts[at].report { shown == @districts[at] }
  }

  claim is_bloc_of(@election, districts, @election.blocs[position], result)

  bloc = @election.blocs[position]
  var figures = List<Figures>()
  for at, shown in districts {
    figures.push(
      if shown.report == @districts[at].report {
        @blocs[position].districts[at]
      } else {
        Figures.of(bloc, @election.districts[at], shown)
      }
    )
  }

  BlocResult.of(bloc, @election.majority(), figures)
}

// `seats` includes the safe ones. `ties` is the number of districts where the party is tied for
// one more.
pub data PartyTotal {
  party: Text,
  name: Text,
  votes: Int = 0,
  seats: Int = 0,
  safe: Int = 0,
  ties: Int = 0,
}

// `parties` is in the election's order.
pub data Totals is Json {
  seats: Int,
  majority: Int,
  parties: List<PartyTotal>,
  tied: Int = 0,
  undecided: Int = 0,
  districts_reporting: Int = 0,
}

pub fn Board.totals(self) -> Totals {
  claim are_totals_of(@election.parties, @districts, result)

  seats = @election.seats()
  var totals = Totals { seats, majority: @election.majority(), parties: [] }
  var positions = Map<Text, Size>()
  for at, party in @election.parties {
    invariant totals.parties.size == at and are_positions_of(totals.parties, positions)
    invariant every done, total in totals.parties {
      total
        == PartyTotal { party: @election.parties[done].code, name: @election.parties[done].name }
    }

    positions[party.code] = totals.parties.size
    totals.parties.push(PartyTotal { party: party.code, name: party.name })
  }

  for at, district in @districts {
    invariant totals.seats == seats and totals.majority == seats / 2 + 1
    invariant are_sums_of(@election.parties, @districts[..at], totals)

    prove is_result_for(@election.districts[at], @feed.latest[at], district)
    prove lists_each_party_once(district) and lists_tied_parties(district)

    totals.tied += district.tie?.seats else 0
    totals.undecided += district.undecided
    if district.report is not none { totals.districts_reporting += 1 }
    add_district(edit totals.parties, positions, district)
  }

  totals
}

// `positions` says where each party's total is.
fn add_district(
  edit totals: List<PartyTotal>,
  positions: Map<Text, Size>,
  district: DistrictResult,
) {
  proved require are_positions_of(totals, positions)
  proved require lists_each_party_once(district) and lists_tied_parties(district)
  claim are_added(old totals, district, district.parties, totals)

  for done, result in district.parties {
    invariant are_added(old totals, district, district.parties[..done], totals)

    edit total = totals[positions.get(result.party) else panic("ballots were checked")]
    total.votes += result.votes
    total.seats += result.seats
    total.safe += result.safe
    if district.tie is some(tie) and tie.parties.has(result.party) { total.ties += 1 }
  }
}
