import ./changes { Acknowledged, pending }
import ./samples {
  AnyReport, Tens, Town, bloc_town, harbour_report, isles_report, numbered, threshold_town,
}

const evening = Moment.from_ms(1_799_355_845_060)

fn snapshot_of(town: Town, lines: [Text]) -> Snapshot {
  var desk = town.desk(lines)
  desk.acknowledge(desk.changes.value)
  Snapshot.of(desk, evening) else panic("everything was acknowledged")
}

test "there's no snapshot while a change or a refused line is waiting" {
  line = each(isles_report(1, ash: 100, oak: 40, uncounted: 20), Text("hello\n"))
  expect Snapshot.of(threshold_town.desk([line]), evening) is none
}

test "the file's name and contents" {
  snapshot = snapshot_of(threshold_town, [isles_report(1, ash: 50, oak: 50, uncounted: 9)])
  expect snapshot.file_name() == "2027-01-07T210405.060Z.json"

  saved = json.parse(snapshot.file_text())
  expect saved.at("taken_at").text() == "2027-01-07T21:04:05.060Z"
  expect saved.at("districts").item(0).json().contains(`"report":null`)
  expect json.encode(snapshot.districts[1])
    == [
      `{"name":"Isles","seats":3,`,
      `"report":{"number":1,"last_correction":null,"counted":100,"uncounted":9},`,
      `"parties":[{"party":"OAK","votes":50,"seats":1,"safe":1},`,
      `{"party":"ASH","votes":50,"seats":1,"safe":1}],`,
      `"tie":{"seats":1,"parties":["OAK","ASH"]},"undecided":0,"last_seat":null}`,
    ].join("")
}

test "a snapshot lists the lines that were refused" {
  unknown = isles_report(1, ash: 50, oak: 50, uncounted: 9).replace("Isles", "South")
  saved = json.parse(snapshot_of(threshold_town, ["\n", unknown]).file_text())
  expect saved.at("refused_lines").json() == `[{"line":2,"reason":"there's no district South"}]`
}

test "the saved totals are the sums of the saved districts" (reports: List<AnyReport>) {
  lines = numbered(reports)
  saved = json.decode<Snapshot>(snapshot_of(threshold_town, lines).file_text())
  for total in saved.totals.parties {
    own = saved.districts.flat_map(
      district => district.parties.filter(result => result.party == total.party)
    )
    expect total.votes == own.sum(result => Int(result.votes))
    expect total.seats == own.sum(result => Int(result.seats))
    expect total.safe == own.sum(result => Int(result.safe))
  }

  expect saved.totals.tied == saved.districts.sum(district => Int(district.tie?.seats else 0))
  expect saved.totals.parties.sum(total => total.seats) + saved.totals.tied + saved.totals.undecided
    == 8
}

test "with no blocs, a snapshot's list of them is empty" {
  expect json.parse(snapshot_of(threshold_town, []).file_text()).at("blocs").json() == "[]"
}

test "a snapshot has each bloc, with its figures in every district" {
  taken = snapshot_of(bloc_town, [harbour_report(1, uncounted: 20)])
  expect taken.blocs.map(bloc => bloc.name) == ["Left", "Centre", "Oak", "Elm"]
  expect json.encode(taken).contains(
    [
      `{"name":"Elm","parties":["ELM"],"seats":1,"safe":1,"at_most":2,"verdict":"out of reach",`,
      `"districts":[{"name":"Harbour","seats":1,"safe":1,"at_most":2},`,
      `{"name":"Isles","seats":0,"safe":0,"at_most":0}]}`,
    ].join("")
  )
}

test "a bloc's saved totals are the sums of its saved districts" (reports: List<AnyReport>) {
  saved = json.parse(snapshot_of(bloc_town, numbered(reports)).file_text())
  for bloc in saved.at("blocs").items() {
    for figure in ["seats", "safe", "at_most"] {
      var sum = 0
      for district in bloc.at("districts").items() { sum += district.at(figure).int() }
      expect bloc.at(figure).int() == sum
    }

    expect bloc.at("verdict").text()
      == match ["safe", "seats", "at_most"].find_where(figure => bloc.at(figure).int() >= 5) {
        some(0) => "safe majority"
        some(1) => "majority for now"
        some(_) => "within reach"
        none => "out of reach"
      }
  }
}

// Few numbers and votes make repeats, conflicts and late reports common.
type FewNumbers = Int where 1 <= it <= 6
type FewTens = Int where 0 <= it <= 2

data MixedReport { is_harbour: Bool, number: FewNumbers, votes: [FewTens; 2], uncounted: Tens? }

fn MixedReport.counted(self) -> Int { 10 * (@votes[0] + @votes[1]) }

fn MixedReport.line_with(self, uncounted: Int?) -> Text {
  (ash, oak) = (10 * @votes[0], 10 * @votes[1])
  if @is_harbour { return harbour_report(@number, [ash, 0, oak], uncounted) }
  isles_report(@number, ash, oak, uncounted)
}

// Does the desk's subtraction by hand. Where there's no figure to be had, it gives a negative one.
fn figure_by_hand(report: MixedReport, accepted: [(MixedReport, Int)]) -> Int {
  if report.uncounted is some(tens) { return 10 * tens }
  own = accepted.filter(((was, _)) => was.is_harbour == report.is_harbour)
  for (was, figure) in own {
    if was.number == report.number and was.votes == report.votes { return figure }
  }

  (last, figure) = own.last() else return -1
  if report.number != last.number + 1 { return -1 }
  last.counted() + figure - report.counted()
}

test "leaving figures out changes nothing from working them out by hand" (
  reports: List<MixedReport>,
) {
  var accepted = List<(MixedReport, Int)>(), as_sent = List<Text>(), by_hand = List<Text>()
  for report in reports {
    figure = figure_by_hand(report, accepted)
    line = report.line_with(figure)
    by_hand.push(line)
    as_sent.push(if report.uncounted is none { report.line_with(none) } else { line })

    is_newest =
      accepted.all(((was, _)) => was.is_harbour != report.is_harbour or was.number < report.number)
    if figure >= 0 and is_newest { accepted.push((report, figure)) }
  }

  (short, full) = (bloc_town.board(as_sent), bloc_town.board(by_hand))
  expect pending(short, Acknowledged {}).filter(change => change is not :refusal(_))
    == pending(full, Acknowledged {}).filter(change => change is not :refusal(_))

  // The same lines are refused, though not always in the same words.
  (saved, expected) = (snapshot_of(bloc_town, as_sent), snapshot_of(bloc_town, by_hand))
  expect saved.refused_lines.map(refused => refused.line)
    == expected.refused_lines.map(refused => refused.line)
  expect Snapshot { ..saved, refused_lines: [] } == Snapshot { ..expected, refused_lines: [] }
}
