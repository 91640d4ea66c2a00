// A Session runs the view with no terminal.
import ./changes { Acknowledged }
import ./samples { AnyReport, board_after, isles, north }

type Screen { app: App, session: ui.Session }

fn Screen.of(lines: [Text], size: (Int, Int) = (80, 24)) -> Screen {
  app = App { desk: Desk.new(board_after(lines), Acknowledged {}) }
  Screen { app, session: ui.Session.new(size) }
}

// Types the keys and returns the screen's rows, with single spaces between their words.
fn Screen.press(edit self, keys: Str) -> Text {
  @session.send_keys(keys)
  frame = @session.render((edit provider) => with ui.View = edit provider {
    if show(edit @app) is some(:acknowledge(first, end)) {
      @app.acknowledge(first, end, _ => {})
    }
  })

  frame.text().lines().map(line => line.words().list().join(" ")).join("\n")
}

fn shown(lines: [Text], keys: Str = "") -> Text {
  var screen = Screen.of(lines)
  screen.press(keys)
}

test "the screen names the election, its rules and the districts that it's waiting for" {
  expect shown([]).contains(
    each(
      "Test Assembly 0 of 2 districts reporting",
      "D'Hondt, 5% district threshold",
      "North waiting 0 of 5\n",
    )
  )
}

test "a district's row has its last seat, the challenger and the votes between them" {
  expect shown([isles(1, red: 10_000, blue: 4000, uncounted: 2000)])
    .contains("Isles 87% 2 of 3 BLU RED 2,001\n")
}

test "a tie is shown with every party that's in it" {
  expect shown([north(1, 300, 200, 100, uncounted: 0)])
    .contains("North 100% 3 of 5 TIE for 2 RED=GRN=BLU tied\n")
}

test "a district isn't 100% counted while a ballot is left" {
  expect shown([north(1, 99_999, 0, 0, uncounted: 1)]).contains("North 99% ")
}

test "a line that's never finished doesn't go unnoticed" {
  expect shown(["\{\"district\": "]).contains("Waiting for the rest of line 1")
}

test "the parliament sets safe seats apart from those that could move" {
  screen =
    shown([north(1, 300, 200, 100, uncounted: 0), isles(1, red: 100, blue: 40, uncounted: 20)])
  expect screen.contains("● 5 safe ○ 1 could move ? 2 tied · 0 undecided Majority: 5 of 8")
  expect screen.contains(each("RED Red Party 4 4 1 54.0%", "BLU Blue Party 1 0 1 18.9%"))

  // The legend has one of each mark too.
  expect (screen.count("●"), screen.count("○"), screen.count("?")) == (6, 2, 3)
}

test "a majority is called only when its seats are safe" {
  expect shown([north(1, 900, 0, 0, uncounted: 180)]).contains("Majority: 5 of 8")
  expect shown([north(1, 900, 0, 0, uncounted: 179)]).contains("Safe majority: RED")
}

test "parties that don't fit are added up in one row" {
  var screen = Screen.of([north(1, 310, 210, 90, uncounted: 0)], size: (80, 10))
  expect screen.press("").contains("2 others 2 2 49.1%")
}

const down = "\x1b[B"
const escape = "\x1b"

test "Enter shows how a district's seats were worked out, and Esc goes back" {
  var screen =
    Screen.of([north(1, 7000, 3000, 400, uncounted: 0), north(2, 7000, 2900, 400, uncounted: 150)])
  expect screen.press("\r").contains(
    each(
      "North, 5 seats",
      "Report 2: 10,300 counted, at most 150 uncounted. Report 2 was a correction.",
      "RED has the last seat. GRN would pass with 601 more votes.",
      "RED 7,000 67.9% 4 4 1,750.00 (÷4) 1,400.00 (÷5)",
      "BLU 400 3.8% 0 0 below threshold",
    )
  )

  expect screen.press(escape).contains("Votes apart")
  expect screen.press("{down}\r").contains("Isles, 3 seats\nNo report has come yet.")
}

test "a district's page spells out its tie" {
  expect shown([north(1, 300, 200, 100, uncounted: 0)], "\r")
    .contains("RED and GRN and BLU are tied for 2 seats.")
}

const first_reports: List<Text> = [
  north(1, 700, 300, 0, uncounted: 100),
  isles(1, red: 100, blue: 40, uncounted: 20),
]

test "changes are acknowledged one by one, or all at once" {
  var screen = Screen.of(first_reports)
  expect screen.press("").contains(each("2 changes waiting", "! North", "! Isles"))
  expect screen.press("c")
    .contains("North\nRED seats 0→4, safe 0→3; GRN seats 0→1, safe 0→1\nIsles\n")
  expect screen.press("{down}a").contains("1 change to review\nNorth\n")

  between = screen.press(escape)
  expect between.contains("! North") and not between.contains("! Isles")
  expect screen.press("ca").contains("No changes waiting")
  expect shown(first_reports, "cA").contains("No changes waiting")
}

test "a report that comes during a review isn't acknowledged by it" {
  var screen = Screen.of(first_reports)
  _ = screen.press("c")
  screen.app.desk.read_feed(first_reports.join("") + north(2, 300, 700, 0, uncounted: 100))
  expect screen.press("").contains("Newer changes have come in")
  expect screen.press("A").contains("SAFE SEAT WITHDRAWN 1 change waiting")
  expect screen.press("c")
    .contains("North SAFE SEAT WITHDRAWN\ncorrected by report 2; RED seats 4→1, safe 3→1;")
}

type Side = Int where 0 <= it <= 100

test "no keys crash the screen, at any size" (
  columns: Side,
  rows: Side,
  reports: List<AnyReport>,
  choices: List<u8>,
) {
  lines = List.filled_by(reports.size, index => reports[index].line(index + 1))
  var screen = Screen.of(lines[..lines.size / 2], (columns, rows))
  _ = screen.press("")
  for step, choice in choices.first_items(20) {
    if step == 3 { screen.app.desk.read_feed(lines.join("")) }
    events = screen.session.active_events()
    screen.session.send_event(events[choice % events.size])
    _ = screen.press("")
  }
}
