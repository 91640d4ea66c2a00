// A Session runs the view with no terminal.
import extra/tui { Frame }
import ./election { Color }
import ./samples {
  AnyReport, Town, bloc_town, centre, elm_alone, harbour, harbour_report, isles_report, left,
  numbered, plain_town, threshold_town,
}

type Screen { app: App, session: ui.Session }

fn Screen.of(take desk: Desk, size: (Int, Int) = (80, 24)) -> Screen {
  Screen { app: App { desk }, session: ui.Session.new(size) }
}

fn Screen.read_feed(edit self, lines: [Text]) { @app.desk.read_feed(lines.join("").into_bytes()) }

fn Screen.frame_after(edit self, keys: Str) -> Frame {
  @session.send_keys(keys)
  @session.render((edit provider) => with ui.View = edit provider {
    if show(edit @app) is some(:acknowledge(first, end)) {
      @app.acknowledge(first, end, _ => {})
    }
  })
}

// Types the keys and returns the screen's rows, with single spaces between their words.
fn Screen.press(edit self, keys: Str) -> Text {
  @frame_after(keys).text().lines().map(line => line.words().list().join(" ")).join("\n")
}

fn shown(town: Town, lines: [Text], keys: Str = "") -> Text {
  var screen = Screen.of(town.desk(lines))
  screen.press(keys)
}

test "the screen names the election, its rules and the districts that it's waiting for" {
  expect shown(threshold_town, []).contains(
    each(
      "Town Council 0 of 2 districts reporting",
      "D'Hondt, 5% district threshold",
      "Harbour waiting 0 of 5\n",
    )
  )
}

test "a district's row has its last seat, the challenger and the votes between them" {
  expect shown(threshold_town, [isles_report(1, ash: 10_000, oak: 4000, uncounted: 2000)])
    .contains("Isles 87% 2 of 3 OAK ASH 2,001\n")
}

test "a tie is shown with every party that's in it" {
  expect shown(threshold_town, [harbour_report(1, [300, 200, 100], uncounted: 0)])
    .contains("Harbour 100% 3 of 5 TIE for 2 ASH=ELM=OAK tied\n")
}

test "a district isn't 100% counted while a ballot is left" {
  expect shown(threshold_town, [harbour_report(1, [99_999, 0, 0], uncounted: 1)])
    .contains("Harbour 99% ")
}

test "a line that's never finished doesn't go unnoticed" {
  expect shown(threshold_town, ["\{\"district\": "]).contains("Waiting for the rest of line 1")
}

test "the parliament sets safe seats apart from those that could move" {
  screen = shown(threshold_town, [
    harbour_report(1, [300, 200, 100], uncounted: 0),
    isles_report(1, ash: 100, oak: 40, uncounted: 20),
  ])
  expect screen.contains("● 5 safe ○ 1 could move ? 2 tied · 0 undecided Majority: 5 of 8")
  expect screen.contains(each("ASH Ash Party 4 4 1 54.0%", "OAK Oak Party 1 0 1 18.9%"))

  // The legend has one of each mark too.
  expect (screen.count("●"), screen.count("○"), screen.count("?")) == (6, 2, 3)
}

test "a majority is called only when its seats are safe" {
  expect shown(threshold_town, [harbour_report(1, [900, 0, 0], uncounted: 180)])
    .contains("Majority: 5 of 8")
  expect shown(threshold_town, [harbour_report(1, [900, 0, 0], uncounted: 179)])
    .contains("Safe majority: ASH")
}

test "parties that don't fit are added up in one row" {
  var screen = Screen.of(
    threshold_town.desk([harbour_report(1, [310, 210, 90], uncounted: 0)]),
    size: (80, 10),
  )
  expect screen.press("").contains("2 others 2 2 49.1%")
}

const down = "\x1b[B"
const escape = "\x1b"

test "Enter shows how a district's seats were worked out, and Esc goes back" {
  var screen = Screen.of(threshold_town.desk([
    harbour_report(1, [7000, 3000, 400], uncounted: 0),
    harbour_report(2, [7000, 2900, 400], uncounted: 150),
  ]))
  expect screen.press("\r").contains(
    each(
      "Harbour, 5 seats",
      "Report 2: 10,300 counted, at most 150 uncounted. Report 2 was a correction.",
      "ASH has the last seat. ELM would pass with 601 more votes.",
      "ASH 7,000 67.9% 4 4 1,750.00 (÷4) 1,400.00 (÷5)",
      "OAK 400 3.8% 0 0 below threshold",
    )
  )

  expect screen.press(escape).contains("Votes apart")
  expect screen.press("{down}\r").contains("Isles, 3 seats\nNo report has come yet.")
}

test "a district's page gives the modified method's divisors as they're known" {
  town = Town { ..plain_town, method: :modified_sainte_lague }
  expect shown(town, [harbour_report(1, uncounted: 20)], "\r").contains(
    each(
      "OAK has the last seat. ELM would pass with 9 more votes.",
      "ASH 44 40.0% 2 2 14.66 (÷3) 8.80 (÷5)",
      "ELM 29 26.3% 1 1 20.71 (÷1.4) 9.66 (÷3)",
      "OAK 37 33.6% 2 1 12.33 (÷3) 7.40 (÷5)",
    )
  )
}

test "a district's page names its parties, even with nearly the most ballots" {
  page = shown(
    threshold_town,
    [harbour_report(1, [500_000_000_000, 400_000_000_000, 0], uncounted: 0)],
    "\r",
  )
  expect page.contains("\nASH 500,000,000,000 55.5% 3 3 ")
}

test "at 80 columns, a party's code, votes and seats are whole for a count of any size" (
  report: AnyReport,
) {
  scale: Int = Int(10).pow(each(0..=10))
  line = harbour_report(
    1,
    [report.votes[0] * scale, report.votes[1] * scale, report.votes[2] * scale],
    report.uncounted * scale,
  )
  page = shown(threshold_town, [line], "\r")
  for own in threshold_town.board([line]).districts[0].parties {
    row = page.lines().last_where(row => row.starts_with("{own.party} ")) else ""
    words = row.words().filter(word => not word.ends_with("%"))
    expect words.first_items(4).join(" ")
      == "{own.party} {own.votes.with_commas()} {own.seats} {own.safe}"
  }
}

test "a district's page spells out its tie" {
  expect shown(threshold_town, [harbour_report(1, [300, 200, 100], uncounted: 0)], "\r")
    .contains("ASH and ELM and OAK are tied for 2 seats.")
}

test "a district's page names every party that's level" {
  expect shown(threshold_town, [isles_report(1, ash: 200, oak: 100, uncounted: 0)], "{down}\r")
    .contains(
      "OAK and ASH won the last seats with equal quotients. OAK or ASH would pass with\n101 more"
    )
  expect shown(threshold_town, [harbour_report(1, [500, 90, 90], uncounted: 0)], "\r")
    .contains("ASH has the last seat. ELM or OAK would pass with 11 more votes.")
}

test "a list of parties that doesn't fit is marked as cut short, and is whole on the page" {
  level = harbour_report(1, [40, 40, 20], uncounted: 0)
  expect shown(threshold_town, [level]).contains("Harbour 100% 5 of 5 ASH=ELM=O… ASH=ELM=OAK 21\n")
  expect shown(threshold_town, [level], "\r").contains("ASH and ELM and OAK won the last seats")
}

test "a party that's exactly at the threshold isn't shown below it" {
  expect shown(threshold_town, [harbour_report(1, [950, 50, 0], uncounted: 0)], "\r")
    .contains("ELM 50 5.0% 0 0 50.00 (÷1)")
  expect shown(threshold_town, [harbour_report(1, [951, 50, 0], uncounted: 0)], "\r")
    .contains("ELM 50 4.9% 0 0 below threshold")
}

test "each figure on the screen is the board's, beside the right name" (reports: List<AnyReport>) {
  lines = numbered(reports)

  // No column is cut short at this width.
  var screen = Screen.of(threshold_town.desk(lines), size: (100, 24))
  board = copy screen.app.desk.board.value
  rows = screen.press("").lines().map(line => Text(line))
  for total in board.totals().parties {
    ties = if total.ties > 0 { " {total.ties}" } else { Text("") }
    figures = "{total.party} {total.name} {total.seats} {total.safe}{ties}"
    expect rows.any(row => row.contains("{figures} ") or row.ends_with(figures))
  }

  for district in board.districts {
    last_seat = if district.tie is some(tie) {
      " TIE for {tie.seats} {tie.parties.join("=")} tied"
    } else if district.last_seat is some(last) {
      " {last.holders.join("=")} {last.challengers.join("=")} {last.gap else 0}"
    } else {
      Text("")
    }

    safe = district.parties.sum(own => Int(own.safe))
    row = rows.first_where(row => row.contains(district.name)) else panic("each district has a row")
    expect row.ends_with(" {safe} of {district.seats}{last_seat}")

    page = screen.press("\r")
    for own in district.parties {
      line = page.lines().last_where(line => line.starts_with("{own.party} {own.votes}")) else ""
      words = line.words().filter(word => not word.ends_with("%"))
      expect words.first_items(4).join(" ") == "{own.party} {own.votes} {own.seats} {own.safe}"
    }

    _ = screen.press(escape)
    _ = screen.press(down)
  }
}

test "a party's seats and its code are drawn in its color" {
  var screen = Screen.of(threshold_town.desk([
    harbour_report(1, [310, 210, 90], uncounted: 0),
    isles_report(1, 0, oak: 9, uncounted: 0),
  ]))
  runs = screen.frame_after("").runs().flatten()
  (code, color, seats) =
    each(("ASH", Color.red, 3), ("ELM", Color.green, 2), ("OAK", Color.blue, 3))
  colored = runs.filter(run => run.style.color == styles.of_color(color).color)
  expect colored.sum(run => run.text.count("●")) == seats
  expect colored.any(run => run.text.starts_with("{code} "))
}

const first_reports: List<Text> = [
  harbour_report(1, [700, 300, 0], uncounted: 100),
  isles_report(1, ash: 100, oak: 40, uncounted: 20),
]

test "changes are acknowledged one by one, or all at once" {
  var screen = Screen.of(threshold_town.desk(first_reports))
  expect screen.press("").contains(each("2 changes waiting", "! Harbour", "! Isles"))
  expect screen.press("c")
    .contains("Harbour\nASH seats 0→4, safe 0→3; ELM seats 0→1, safe 0→1\nIsles\n")
  expect screen.press("{down}a").contains("1 change to review\nHarbour\n")

  between = screen.press(escape)
  expect between.contains("! Harbour") and not between.contains("! Isles")
  expect screen.press("ca").contains("No changes waiting")
  expect shown(threshold_town, first_reports, "cA").contains("No changes waiting")
}

test "a report that comes during a review isn't acknowledged by it" {
  var screen = Screen.of(threshold_town.desk(first_reports))
  _ = screen.press("c")
  screen.read_feed(first_reports + [harbour_report(2, [300, 700, 0], uncounted: 100)])
  expect screen.press("").contains("Newer changes have come in")
  expect screen.press("A").contains("SAFE SEAT WITHDRAWN 1 change waiting")
  expect screen.press("c")
    .contains("Harbour SAFE SEAT WITHDRAWN\ncorrected by report 2; ASH seats 4→1, safe 3→1;")
}

test "a withdrawn safe seat is flagged among other changes, and only then" {
  var screen = Screen.of(threshold_town.desk(first_reports[..1]))
  expect not screen.press("").contains("WITHDRAWN") and not screen.press("c").contains("WITHDRAWN")
  _ = screen.press("A")
  screen.read_feed(first_reports + [harbour_report(2, [300, 700, 0], uncounted: 100)])
  expect screen.press("").contains("SAFE SEAT WITHDRAWN 2 changes waiting")
}

test "a acknowledges the change that's highlighted, however far the list has scrolled" {
  var screen = Screen.of(threshold_town.desk(List.filled(30, Text("hello\n"))))
  steps = each(0, 1, 12, 29)
  highlighted = ui.highlighted_text(screen.frame_after("c" + down.repeat(steps)))
  expect highlighted.contains("Line {steps + 1} of the feed")
  _ = screen.press("a")
  expect screen.app.desk.acknowledged.refusals.keys().map(refusal => refusal.line) == [steps + 1]
}

type Side = Int where 0 <= it <= 100

test "no keys crash the screen, at any size" (
  columns: Side,
  rows: Side,
  reports: List<AnyReport>,
  choices: List<u8>,
) {
  lines = numbered(reports)
  var screen = Screen.of(threshold_town.desk(lines[..lines.size / 2]), (columns, rows))
  screen.wander(choices, lines)
}

// Makes each choice among the keys and clicks that work. The feed grows to `lines` partway through.
fn Screen.wander(edit self, choices: [u8], lines: [Text]) {
  _ = @press("")
  for step, choice in choices.first_items(20) {
    if step == 3 { @read_feed(lines) }
    events = @session.active_events()
    @session.send_event(events[choice % events.size])
    _ = @press("")
  }
}

test "b lists the blocs in order, each with its parties, totals, verdict and bar" {
  (safe, for_now, at_most) = ("●".repeat(8), "○".repeat(8), "·".repeat(8))
  expect shown(Town {}, [harbour_report(1, uncounted: 20)], "b").contains("""
    Blocs ● safe ○ for now · at most | majority: 3 of 5
    Left seats 3 safe 3 at most 4 safe majority
    ASH, ELM {safe}{safe}●●●●|●●●●{at_most}
    Centre seats 3 safe 2 at most 3 majority for now
    ELM, OAK {safe}{safe}○○○○|○○○○
    Oak seats 2 safe 1 at most 2 out of reach
    OAK {safe}{for_now} |
    """)
}

test "with no blocs, b says so, and isn't offered" {
  expect shown(threshold_town, [], each("b", "b\r"))
    .contains("There are no blocs in this election.")
  expect not shown(threshold_town, []).contains("blocs") and shown(Town {}, []).contains("b blocs")
}

test "a review still has its keys on one row" {
  expect shown(Town {}, [harbour_report(1, uncounted: 20)], "c")
    .contains("a acknowledge shift+a all escape back c changes s save snapshot q quit")
}

test "each of many blocs can be reached, and a long name is whole" {
  name = "The Grand Alliance for Harbours, Hills and Everything Between"
  many = List.filled_by(12, at => "\{\"name\": \"{name} {at}\", \"parties\": [\"OAK\", \"ASH\"]}")
  var screen = Screen.of(Town { blocs: many }.desk([]))
  expect ui.highlighted_text(screen.frame_after("b" + down.repeat(11)))
    .contains(each("The Grand Alliance", "Between 11", "OAK, ASH", "at most 5", "within reach"))
}

test "Enter lists a bloc's open districts, and Esc goes back a page at a time" {
  town = Town { ..bloc_town, blocs: [left, elm_alone] }
  var screen = Screen.of(town.desk([harbour_report(1, uncounted: 0)]))
  expect screen.press("b\r")
    .contains("1 district still open\nDistrict Seats Safe At most\nIsles 0 0 3\n\n")
  expect screen.press(escape).contains("Elm seats 1 safe 1 at most 1 out of reach")
  expect screen.press("{down}\r").contains("No district is still open for Elm.")
  expect ui.highlighted_text(screen.frame_after(escape)).contains("Elm")
  expect screen.press(escape).contains("Votes apart")
}

test "the widest difference comes first, and then the election's order" {
  others = [("Weir", 2), ("Mill", 4), ("Dale", 2)].map(
    ((name, seats)) => "\{\"name\": \"{name}\", \"seats\": {seats}}"
  )
  town = Town { districts: [Text(harbour)] + others }
  expect shown(town, [harbour_report(1, uncounted: 20)], "b\r")
    .contains("Mill 0 0 4\nWeir 0 0 2\nDale 0 0 2\nHarbour 3 3 4\n")
}

test "each bloc's figures on the screen are the board's, beside the right name" (
  reports: List<AnyReport>,
) {
  var screen = Screen.of(bloc_town.desk(numbered(reports)))
  board = copy screen.app.desk.board.value
  list = screen.press("b")
  for bloc in board.blocs {
    row =
      "{bloc.name} seats {bloc.seats} safe {bloc.safe} at most {bloc.at_most} {bloc.verdict.title}"
    page = screen.press("\r")
    expect list.contains("\n{row}\n{bloc.parties.join(", ")} ") and page.contains(row)
    for own in bloc.districts {
      expect page.contains(own.name) == (own.safe < own.at_most)
      expect page.contains("\n{own.name} {own.seats} {own.safe} {own.at_most}\n")
        == (own.safe < own.at_most)
    }

    _ = screen.press(escape)
    _ = screen.press(down)
  }
}

test "no keys crash the blocs' pages, at any size" (
  columns: Side,
  rows: Side,
  reports: List<AnyReport>,
  choices: List<u8>,
) {
  lines = numbered(reports)
  var screen = Screen.of(bloc_town.desk(lines[..lines.size / 2]), (columns, rows))
  _ = screen.press(each("b", "b\r"))
  screen.wander(choices, lines)
}

test "the overview names the first bloc with a safe majority, and counts the others" {
  expect not shown(Town {}, [harbour_report(1, uncounted: 90)]).contains("Safe majority")
  expect shown(Town {}, [harbour_report(1, uncounted: 20)])
    .contains("Majority: 3 of 5\nSafe majority: Left\n")
  expect shown(Town {}, [harbour_report(1, uncounted: 10)])
    .contains("\nSafe majority: Left and 1 other bloc\n")

  everyone = `{"name": "All", "parties": ["ASH", "ELM", "OAK"]}`
  expect shown(Town { blocs: [elm_alone, centre, everyone, left] }, [
    harbour_report(1, uncounted: 0),
  ]).contains("\nSafe majority: Centre and 2 other blocs\n")
}

test "a party's safe majority is named in place of any bloc's" {
  screen = shown(Town {}, [harbour_report(1, [90, 5, 5], uncounted: 0)])
  expect screen.contains("Safe majority: ASH\n") and not screen.contains("Left")
}
