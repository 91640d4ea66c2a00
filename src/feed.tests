import ./model { count_of }
import ./samples {
  Tens, full_report, harbour_report, isles_report, plain_town, threshold_town, with_field,
}

fn feed_of(lines: [Text]) -> Feed { Feed.parse(threshold_town.election(), lines.join("")) }

const first = harbour_report(1, [50, 30, 20], uncounted: 100)

test "votes are put in the order of the district's ballot" {
  expect feed_of([isles_report(1, ash: 7, oak: 9, uncounted: 4)])
    == Feed { latest: [none, Report { number: 1, count: count_of([9, 7], 4) }] }
}

test "a later report replaces the earlier one" {
  expect feed_of([first, harbour_report(2, [90, 40, 20], uncounted: 50)]).latest[0]
    == Report { number: 2, count: count_of([90, 40, 20], 50) }
}

test "fewer votes or more ballots make a correction, which later reports remember" {
  corrected = each(
    harbour_report(2, [49, 31, 20], uncounted: 100),
    harbour_report(2, [50, 30, 20], uncounted: 101),
  )
  report = feed_of([first, corrected]).latest[0] else panic("it was accepted")
  expect report.last_correction == Correction { number: 2, count: report.count }
  expect feed_of([
    first,
    corrected,
    harbour_report(3, [60, 40, 20], uncounted: 0),
  ]).latest[0]?.last_correction == report.last_correction
}

test "a second copy of an old report changes nothing" {
  corrected = harbour_report(2, [30, 50, 20], uncounted: 100)
  expect feed_of([first, corrected, first, corrected]) == feed_of([first, corrected])
}

test "a report with no figure has the ballots that it hasn't counted, down to none" {
  (ash, left) = each((0, 150), (50, 100), (149, 1), (150, 0))
  expect feed_of([
    first,
    harbour_report(2, [60, 30, 20], uncounted: none),
    harbour_report(3, [ash, 30, 20], uncounted: none),
  ])
    == feed_of([
      first,
      harbour_report(2, [60, 30, 20], uncounted: 90),
      harbour_report(3, [ash, 30, 20], left),
    ])
}

test "a report with no figure can have the most ballots that a district may" {
  feed = feed_of([
    harbour_report(1, [0, 0, 0], uncounted: max_ballots),
    harbour_report(2, [1, 0, 0], uncounted: none),
  ])
  expect feed.latest[0]?.count == count_of([1, 0, 0], max_ballots - 1)
}

test "a repeat needs no figure, whatever ballots the district has by then" {
  lines = [
    first,
    harbour_report(2, [60, 30, 20], uncounted: none),
    harbour_report(3, [5, 5, 5], uncounted: each(0, 500)),
  ]
  repeat = each(
    harbour_report(1, [50, 30, 20], uncounted: none),
    lines[1],
    harbour_report(2, [60, 30, 20], uncounted: 90),
  )
  expect feed_of([lines.join(""), repeat]) == feed_of(lines)
}

test "a line that was refused for want of a figure counts if it's sent again in time" {
  early = harbour_report(2, [60, 30, 20], uncounted: none)
  expect feed_of([early, first]).latest[0]?.number == 1
  expect feed_of([early, first, early]).latest[0]?.count == count_of([60, 30, 20], 90)

  corrected = harbour_report(3, [40, 30, 20], uncounted: 100)
  late = feed_of([early, first, corrected, early])
  expect late.latest == feed_of([first, corrected]).latest
  expect late.refusals.map(refusal => refusal.line) == [1, 4]
}

test "a bad line is listed, and the rest still count" {
  second = harbour_report(2, [60, 30, 20], uncounted: 90)
  third = harbour_report(3, [70, 30, 20], uncounted: 80)
  (line, reason) = each(
    (first, "Harbour, report 1: it came after a report with a higher number"),
    (second.replace("60", "61"), "Harbour, report 2: it came before with other figures"),
    (second.replace("90", "89"), "Harbour, report 2: it came before with other figures"),
    (third.replace("Harbour", "South"), "there's no district South"),
    (third.replace("ELM", "TAN"), "Harbour, report 3: TAN isn't on the ballot"),
    (third.replace(`"ELM": 30, `, ""), "Harbour, report 3: ELM is missing"),
    (third.replace(`"ELM": 30`, `"ELM": 30, "ELM": 31`), `"votes.*": appears twice`),
    (third.replace("70", "-70"), `"votes.*": must be`),
    (third.replace("70", "70.5"), `"votes.*": must be`),
    (third.replace("70", "999999999999"), "it has over 1,000,000,000,000 ballots"),
    (third.replace("80", "null"), `"uncounted": is null`),
    (third.replace("80", "-1"), `"uncounted": must be 0 to 1000000000000`),
    (third.replace("80", "80.5"), `"uncounted": must be a whole number`),
    (third.replace("80", `"80"`), `"uncounted": must be a whole number`),
    (second.replace("60", "999999999999"), "it has over 1,000,000,000,000 ballots"),
    (
      harbour_report(1, [50, 30, 20], uncounted: none),
      "Harbour, report 1: it came after a report with a higher number, and it needs uncounted",
    ),
    (
      harbour_report(4, [70, 30, 20], uncounted: none),
      "Harbour, report 4: it needs uncounted, since report 3 hasn't been accepted",
    ),
    (harbour_report(Int.max_value(), [70, 30, 20], uncounted: none), "it needs uncounted"),
    (
      harbour_report(2, [61, 30, 20], uncounted: none),
      "Harbour, report 2: it came before with other figures",
    ),
    (
      harbour_report(2, [600, 30, 20], uncounted: none),
      "Harbour, report 2: it came before with other figures",
    ),
    (
      harbour_report(3, [151, 30, 20], uncounted: none),
      "Harbour, report 3: uncounted is missing, and it has more votes than report 2's 200 ballots",
    ),
    (
      harbour_report(3, [max_ballots, max_ballots, 0], uncounted: none),
      "more votes than report 2's 200 ballots",
    ),
    (
      isles_report(1, 7, 9, uncounted: none),
      "Isles, report 1: uncounted is missing, and there's no earlier report to work it out from",
    ),
    (
      isles_report(1, 7, 9, uncounted: 4).replace("uncounted", "left"),
      `Isles, report 1: uncounted is missing, and there's no field "left"`,
    ),
    (with_field(third.replace("uncounted", "left"), `"at": 9`), `no field "left" or "at"`),
    (
      with_field(harbour_report(3, [70, 30, 20], uncounted: none), `"at": 9, "at": 9`),
      `no field "at"`,
    ),
    (with_field(harbour_report(3, [70, 30, 20], uncounted: none), `"": null`), `no field ""`),
    (second.replace("uncounted", "uncounted "), `no field "uncounted "`),
    (Text("hello\n"), ""),
  )
  other = isles_report(1, 7, 9, uncounted: 4)
  feed = feed_of([second, "\r\n", line, other])
  expect feed.latest == feed_of([second, other]).latest
  expect feed.refusals.size == 1 and feed.refusals[0].line == 3
  expect feed.refusals[0].reason.contains(reason)
}

fn reasons_after_first_report(lines: [Text]) -> List<Text> {
  source = harbour_report(1, uncounted: 20) + lines.join("")
  Feed.parse(plain_town.election(), source).refusals.map(refusal => refusal.reason)
}

test "a line that's wrong in several ways is refused for the first of them" {
  expect reasons_after_first_report([
    with_field(full_report("South", 2, [48, 32, 40], uncounted: none), `"time": "21:04"`),
    harbour_report(3, [48, 32, 40], uncounted: none).replace("OAK", "FIR"),
    harbour_report(3, [900, 32, 40], uncounted: none),
  ])
    == [
      `South, report 2: uncounted is missing, and there's no field "time"`,
      "Harbour, report 3: FIR isn't on the ballot",
      "Harbour, report 3: it needs uncounted, since report 2 hasn't been accepted",
    ]
}

test "too many ballots come before a wrong number, unless the line is late and has no figure" {
  expect reasons_after_first_report([
    harbour_report(3, uncounted: 20),
    harbour_report(2, [max_ballots, 0, 0], uncounted: 1),
    harbour_report(1, [max_ballots, 0, 0], uncounted: none),
    harbour_report(2, [max_ballots, 1, 0], uncounted: none),
  ])
    == [
      "Harbour, report 2: it has over 1,000,000,000,000 ballots",
      "Harbour, report 1: it has over 1,000,000,000,000 ballots",
      "Harbour, report 2: it came after a report with a higher number, and it needs uncounted",
    ]
}

test "a line that's half written is waited for" {
  written = each(1..first.size - 1)
  expect feed_of([first[..written]]) == Feed { latest: [none, none], unfinished_line: 1 }
}

test "a line that's ended, or is whole JSON, is refused and not waited for" {
  feed = feed_of([each("{first[..20]}\n", first.replace("Harbour", "South").replace("\n", ""))])
  expect feed.refusals.map(refusal => refusal.line) == [1] and feed.unfinished_line is none
}

test "a last line with a mistake in it is refused, even with no newline after it" {
  feed = feed_of([first, harbour_report(2, [30, 50, 20], uncounted: 100).replace("}\n", ",}")])
  expect feed.refusals.map(refusal => refusal.line) == [2] and feed.unfinished_line is none
}

test "a report that's written to its end means the same with or without its newline" (
  position: u8,
  slip: u8,
) {
  // These can leave a string open, and then the line may really be half written.
  if slip is '"' | '\\' | '\n' { return }

  var line = copy first.trim().bytes
  line.insert(Int(position) % (line.size + 1), slip)

  // So may one that opens a list, which the next test has.
  if line.starts_with("[") { return }
  expect Feed.parse(threshold_town.election(), line)
    == Feed.parse(threshold_town.election(), concat([line, "\n"]))
}

test "a report after an opening bracket is JSON that stops too soon, until its line ends" {
  expect feed_of(["[{first.trim()}"]) == Feed { latest: [none, none], unfinished_line: 1 }
  expect feed_of(["[{first}"]).refusals.map(refusal => refusal.line) == [1]
}

test "a line is waited for wherever it's cut, even inside a character, a word or a number" {
  extras = `"by": "Zoë \u00e9\n", "flags": [true, false, null], "swing": -1.5e+3`
  line = "\u{feff} {first.replace("}\n", ", {extras}}")}"
  expect feed_of([line]) == feed_of([first])
  expect Feed.parse(threshold_town.election(), line.bytes[..each(1..line.size)])
    == Feed { latest: [none, none], unfinished_line: 1 }
}

test "CR LF, a byte-order mark, extra fields and a missing last newline are accepted" {
  line = each(first.replace("\n", "\r\n"), "\u{feff}{first}", first.replace("}\n", ", \"at\": 9}"))
  expect feed_of([line]) == feed_of([first])
}

test "a report with no figure may be written in any way that JSON allows" {
  short = harbour_report(2, [60, 30, 20], uncounted: none)
  line = each(
    short.replace("\n", "\r\n"),
    "\u{feff} {short}",
    short.replace("60", "60.0"),
    short.replace("number", `n\u0075mber`),
  )
  expect feed_of([first, line]) == feed_of([first, harbour_report(2, [60, 30, 20], uncounted: 90)])
}

test "beside a figure, an unknown field is ignored, whatever it holds" {
  field = each(`"uncouted": 500`, `"at": 1, "at": 2`, `"by": {"a": 1, "a": 2}`)
  expect feed_of([with_field(first, field)]) == feed_of([first])
}

type FewReports = Int where 1 <= it <= 5

test "the highest number wins in any order, with any repeats" (numbers: List<FewReports>) {
  feed =
    feed_of(numbers.map(number => harbour_report(number, [100 - number, number, 0], uncounted: 0)))
  highest = numbers.max() else return
  expect feed.latest[0]?.count == count_of([100 - highest, highest, 0])
}

test "a damaged line is never silently dropped" (position: u8, byte: u8) {
  var line = copy first.bytes
  line[Int(position) % line.size] = byte
  feed = Feed.parse(threshold_town.election(), line)
  expect feed.latest[0] is not none
    or not feed.refusals.is_empty()
    or feed.unfinished_line is not none
}

// What a district knows when it reports, and how it writes that down. It only means to leave out
// `uncounted` if it has as many ballots as in its previous report.
data TrueReport { ash: Tens, has_more_ballots: Bool, figure: Figure, has_time: Bool }
type Figure = given | left_out | misspelled(position: u8, letter: Letter)
type Letter = u8 where it is 'A'..='Z'

// Returns the line for each report, numbered from 1, and the count that the district meant by it.
fn lines_and_counts(reports: [TrueReport]) -> List<(Text, Count)> {
  var sent = List<(Text, Count)>(), ballots = 0
  for at, report in reports {
    needs_figure = at == 0 or report.has_more_ballots
    if needs_figure { ballots += 100 }
    (ash, left) = (10 * report.ash, ballots - 10 * report.ash)
    full = harbour_report(at + 1, [ash, 0, 0], uncounted: left)
    line = match report.figure {
      :left_out if not needs_figure => harbour_report(at + 1, [ash, 0, 0], uncounted: none)
      :given | :left_out => full
      :misspelled(position, letter) => {
        var name = copy "uncounted".bytes
        name[Int(position) % name.size] = letter
        full.replace("uncounted", name.utf8_lossy())
      }
    }

    timed = if report.has_time { with_field(line, `"time": "21:04"`) } else { line }
    sent.push((timed, count_of([ash, 0, 0], left)))
  }

  sent
}

test "whatever slips a district makes, a report that stands has the ballots that it meant" (
  reports: List<TrueReport>,
) {
  sent = lines_and_counts(reports)
  var lines = List<Text>()
  for at, (line, _) in sent {
    lines.push(line)
    latest = feed_of(lines).latest[0]
    if latest is some(report) { expect report.count == sent[report.number - 1].1 }
    if reports[at].figure is :given { expect latest?.number == at + 1 }
  }
}

test "however reports are lost, delayed or repeated, one that stands has the ballots it meant" {
  sent = lines_and_counts(List.filled_by(4, at => TrueReport {
    ash: at,
    has_more_ballots: at == 0 or each(false, true),
    figure: :left_out,
    has_time: false,
  }))

  var lines = List<Text>()
  for _ in 0..4 {
    lines.push(sent[each(0..4)].0)
    if feed_of(lines).latest[0] is some(report) { expect report.count == sent[report.number - 1].1 }
  }
}
