import ./feed { Report }
import ./model { count_of }
import ./results { LastSeat, PartyResult, Tie }
import ./samples {
  AnyReport, Town, bloc_town, elm_alone, harbour_report, isles_report, left, numbered, outlooks,
  threshold_town,
}

test "before any report, every seat is undecided" {
  totals = Board.new(threshold_town.election()).totals()
  expect (totals.seats, totals.majority, totals.undecided, totals.districts_reporting)
    == (8, 5, 8, 0)
  expect totals.parties.all(party => party.seats == 0 and party.safe == 0)
}

test "a district's result names its parties" {
  expect threshold_town.board([isles_report(4, ash: 100, oak: 40, uncounted: 20)]).districts[1]
    == DistrictResult {
      name: "Isles",
      seats: 3,
      report: Report { number: 4, count: count_of([40, 100], uncounted: 20) },
      parties: [
        PartyResult { party: "OAK", votes: 40, seats: 1, safe: 0 },
        PartyResult { party: "ASH", votes: 100, seats: 2, safe: 2 },
      ],
      tie: none,
      undecided: 0,
      last_seat: LastSeat { holders: ["OAK"], challengers: ["ASH"], gap: 21 },
    }
}

test "totals add up by party, whatever order each ballot has, and keep ties apart" {
  board = threshold_town.board([
    harbour_report(1, [300, 200, 100], uncounted: 0),
    isles_report(1, ash: 50, oak: 50, uncounted: 60),
  ])
  expect board.districts[0].tie == Tie { seats: 2, parties: ["ASH", "ELM", "OAK"] }
  expect board.totals() == Totals {
    seats: 8,
    majority: 5,
    parties: [
      PartyTotal { party: "ASH", name: "Ash Party", votes: 350, seats: 3, safe: 3, ties: 2 },
      PartyTotal { party: "ELM", name: "Elm Party", votes: 200, seats: 1, safe: 1, ties: 1 },
      PartyTotal { party: "OAK", name: "Oak Party", votes: 150, seats: 1, safe: 1, ties: 2 },
    ],
    tied: 3,
    districts_reporting: 2,
  }
}

test "report by report, every seat is counted once, and only a correction takes a safe one" (
  reports: List<AnyReport>,
) {
  var board = threshold_town.board([]), source = ""
  for index, line in numbered(reports) {
    source.add(line)
    next = board.with_feed(source)
    expect next.districts == threshold_town.board([source]).districts

    totals = next.totals()
    expect totals.parties.sum(party => party.seats) + totals.tied + totals.undecided == 8
    for at, district in next.districts {
      if district.report?.last_correction?.number == index + 1 { continue }
      for party, result in district.parties {
        expect result.safe >= board.districts[at].parties[party].safe
      }
    }

    board = next
  }
}

test "a bloc's verdict is the first that applies" {
  board = Town {}.board([harbour_report(1, uncounted: 20)])
  expect board.districts[0].parties.map(own => (own.seats, own.safe)) == [(2, 2), (1, 1), (2, 1)]
  expect outlooks(board.blocs)
    == ["Left 3/3/4 safe majority", "Centre 3/2/3 majority for now", "Oak 2/1/2 out of reach"]
}

test "a tie that a bloc is sure of is still a tie" {
  town = Town { districts: [`{"name": "Harbour", "seats": 1}`] }
  board = town.board([harbour_report(1, [100, 100, 50], uncounted: 0)])
  expect board.districts[0].tie == Tie { seats: 1, parties: ["ASH", "ELM"] }
  expect board.totals().parties.all(party => party.seats == 0)
  expect outlooks(board.blocs)
    == ["Left 1/1/1 safe majority", "Centre 0/0/1 within reach", "Oak 0/0/0 out of reach"]
}

test "half of the seats isn't a majority" {
  town = Town { districts: [`{"name": "Harbour", "seats": 2}`] }
  expect outlooks(town.board([harbour_report(1, [100, 100, 100], uncounted: 0)]).blocs)
    == ["Left 1/1/2 within reach", "Centre 1/1/2 within reach", "Oak 0/0/1 out of reach"]
}

test "a district that hasn't reported is open to the blocs that stand there" {
  town = Town { ..bloc_town, blocs: [left, elm_alone] }
  expect outlooks(town.board([]).blocs) == ["Left 0/0/8 within reach", "Elm 0/0/5 within reach"]
  expect outlooks(town.board([harbour_report(1, uncounted: 0)]).blocs)
    == ["Left 3/3/6 within reach", "Elm 1/1/1 out of reach"]
}

test "report by report, blocs change no party's figures, and only a correction widens their own" (
  reports: List<AnyReport>,
) {
  lines = numbered(reports.first_items(8))
  var board = bloc_town.board([])
  for end in 1..=lines.size {
    next = board.with_feed(lines[..end].join(""))
    expect next.blocs == bloc_town.board(lines[..end]).blocs
    expect next.districts == Town { ..bloc_town, blocs: [] }.board(lines[..end]).districts

    if not next.districts.any(district => district.report?.last_correction?.number == end) {
      for at, was in board.blocs {
        expect next.blocs[at].safe >= was.safe and next.blocs[at].at_most <= was.at_most
      }
    }

    board = next
  }
}
