import ./results { LastSeat, PartyResult, Progress, Tie }
import ./samples { AnyReport, board_after, isles, north, small_election }

test "before any report, every seat is undecided" {
  totals = Board.new(small_election()).totals()
  expect (totals.seats, totals.majority, totals.undecided, totals.districts_reporting)
    == (8, 5, 8, 0)
  expect totals.parties.all(party => party.seats == 0 and party.safe == 0)
}

test "a district's result names its parties" {
  expect board_after([isles(4, red: 100, blue: 40, uncounted: 20)]).districts[1] == DistrictResult {
    name: "Isles",
    seats: 3,
    report: Progress { number: 4, last_correction: none, counted: 140, uncounted: 20 },
    parties: [
      PartyResult { party: "BLU", votes: 40, seats: 1, safe: 0 },
      PartyResult { party: "RED", votes: 100, seats: 2, safe: 2 },
    ],
    tie: none,
    undecided: 0,
    last_seat: LastSeat { holders: ["BLU"], challengers: ["RED"], gap: 21 },
  }
}

test "totals add up by party, whatever order each ballot has, and keep ties apart" {
  board =
    board_after([north(1, 300, 200, 100, uncounted: 0), isles(1, red: 50, blue: 50, uncounted: 60)])
  expect board.districts[0].tie == Tie { seats: 2, parties: ["RED", "GRN", "BLU"] }
  expect board.totals() == Totals {
    seats: 8,
    majority: 5,
    parties: [
      PartyTotal { party: "RED", name: "Red Party", votes: 350, seats: 3, safe: 3, ties: 2 },
      PartyTotal { party: "GRN", name: "Green Party", votes: 200, seats: 1, safe: 1, ties: 1 },
      PartyTotal { party: "BLU", name: "Blue Party", votes: 150, seats: 1, safe: 1, ties: 2 },
    ],
    tied: 3,
    districts_reporting: 2,
  }
}

test "report by report, every seat is counted once, and only a correction takes a safe one" (
  reports: List<AnyReport>,
) {
  var board = Board.new(small_election()), source = ""
  for index, report in reports {
    source.add(report.line(index + 1))
    next = board.with_feed(source)
    expect next.districts == board_after([source]).districts

    totals = next.totals()
    expect totals.parties.sum(party => party.seats) + totals.tied + totals.undecided == 8
    for at, district in next.districts {
      if district.report?.last_correction == index + 1 { continue }
      for party, result in district.parties {
        expect result.safe >= board.districts[at].parties[party].safe
      }
    }

    board = next
  }
}
