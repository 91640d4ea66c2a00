import ./election { Election }
import ./model { FewBallots, SmallDistrict, SomeThreshold, count_of, model_draws, model_endings }
import ./rules { Method, SeatCount, Votes }

// One district with a party for each item of `side`, and the bloc of those that it marks.
type Contest { district: District, bloc: Bloc }

fn Contest.of(rules: Rules, side: [Bool]) -> Contest {
  codes = List.filled_by(side.size, party => Text("P{party}"))
  parties = codes.map(code => "\{\"code\": \"{code}\", \"name\": \"P\", \"color\": \"red\"}")
  source = """
    \{
      "name": "E", "method": "{rules.method.name}", "threshold_percent": {rules.threshold},
      "parties": [{parties.join(", ")}], "districts": [\{"name": "D", "seats": {rules.seats}}]
    }
    """
  parsed = Election.parse(source) catch e { panic("the sample is invalid: {e.reason}") }

  var members = List<Text>()
  for party, code in codes {
    if side[party] { members.push(code) }
  }

  Contest { district: parsed.districts[0], bloc: Bloc { name: "B", parties: members } }
}

fn Contest.after(self, votes: [Votes], uncounted: Votes) -> (Figures, DistrictResult) {
  report = Report { number: 1, count: count_of(votes, uncounted) }
  shown = DistrictResult.of(@district, report)
  (Figures.of(@bloc, @district, shown), shown)
}

// Gives seats/safe/at most for Left, Centre and Oak, which are parties 0 and 1, 1 and 2, and 2.
fn three_blocs(rules: Rules, votes: [Votes], uncounted: Votes) -> List<Text> {
  [[true, true, false], [false, true, true], [false, false, true]].map(side => {
    (figures, _) = Contest.of(rules, side).after(votes, uncounted)
    "{figures.seats}/{figures.safe}/{figures.at_most}"
  })
}

fn dhondt(seats: SeatCount) -> Rules { Rules { method: :dhondt, threshold: 0, seats } }

test "safe and at most close in as the ballots run out" {
  expect three_blocs(dhondt(5), [44, 29, 37], uncounted: 20) == ["3/3/4", "3/2/3", "2/1/2"]
  expect three_blocs(dhondt(5), [44, 29, 37], uncounted: 10) == ["3/3/4", "3/3/3", "2/1/2"]
  expect three_blocs(dhondt(5), [44, 29, 37], uncounted: 0) == ["3/3/3", "3/3/3", "2/2/2"]
}

test "a bloc has the tied seats that no draw of lots can take from it" {
  expect three_blocs(dhondt(1), [100, 100, 50], uncounted: 0) == ["1/1/1", "0/0/1", "0/0/0"]
  expect three_blocs(dhondt(2), [100, 100, 100], uncounted: 0) == ["1/1/2", "1/1/2", "0/0/1"]
}

test "one ballot could put an ally or a rival below the threshold" {
  expect three_blocs(Rules { ..dhondt(20), threshold: 5 }, [5900, 3600, 500], uncounted: 1)
    == ["19/19/20", "8/7/8", "1/0/1"]
}

test "undecided seats are within reach only while a party of the bloc could qualify" {
  expect three_blocs(dhondt(5), [0, 0, 0], uncounted: 1) == ["0/0/5", "0/0/5", "0/0/5"]
  expect three_blocs(dhondt(5), [0, 0, 0], uncounted: 0) == ["0/0/0", "0/0/0", "0/0/0"]
  expect three_blocs(Rules { ..dhondt(5), threshold: 60 }, [50, 30, 20], uncounted: 25)
    == ["0/0/5", "0/0/0", "0/0/0"]
}

test "the figures match trying every finish and every draw of lots" (
  district: SmallDistrict,
  uncounted: FewBallots,
  members: [Bool; 4],
) {
  (rules, votes) = (district.rules(), district.votes())
  if votes.is_empty() { return }  // A ballot can't be empty.
  side = members[..votes.size]
  (figures, _) = Contest.of(rules, side).after(votes, uncounted)
  expect Int(figures.seats) == model_draws(rules, votes, side).min()

  endings = model_endings(rules, votes, uncounted, side)
  expect endings.all(seats => figures.safe <= seats <= figures.at_most)
  if district.threshold is :off or uncounted == 0 {
    expect endings.has(figures.safe) and endings.has(figures.at_most)
  }
}

type SomeVotes = Int where 0 <= it <= 200
type SomeSeats = Int where 1 <= it <= 25

data Entrant { is_member: Bool, votes: SomeVotes, gain: FewBallots }

// A district that's too large to try every finish of.
data LargerDistrict {
  method: Method,
  threshold: SomeThreshold,
  seats: SomeSeats,
  entrants: [Entrant; 6],
}

fn LargerDistrict.contest(self) -> Contest {
  rules = Rules { method: @method, threshold: @threshold.percent, seats: @seats }
  Contest.of(rules, @entrants.map(entrant => entrant.is_member))
}

test "the figures are never more cautious than the parties' own safe seats" (
  district: LargerDistrict,
  uncounted: SomeVotes,
) {
  contest = district.contest()
  (figures, shown) =
    contest.after(district.entrants.map(entrant => Votes(entrant.votes)), uncounted)
  own_safe =
    shown.parties.filter(own => contest.bloc.parties.has(own.party)).sum(own => Int(own.safe))
  expect figures.safe >= own_safe
  expect figures.at_most <= district.seats - (shown.safe() - own_safe)
}

test "counting more ballots never lowers safe or raises at most" (
  district: LargerDistrict,
  spoiled: FewBallots,
  left: SomeVotes,
) {
  (contest, entrants) = (district.contest(), district.entrants)
  uncounted = entrants.sum(entrant => Int(entrant.gain)) + spoiled + left
  (before, _) = contest.after(entrants.map(entrant => Votes(entrant.votes)), uncounted)
  (after, _) = contest.after(entrants.map(entrant => Votes(entrant.votes + entrant.gain)), left)
  expect after.safe >= before.safe and after.at_most <= before.at_most
}
