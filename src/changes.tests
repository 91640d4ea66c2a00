import ./samples {
  AnyReport, Town, bloc_town, harbour_report, isles_report, left, numbered, oak_alone,
  threshold_town,
}

// Returns what's read back after acknowledging all that's waiting on each board in turn.
fn acknowledged_on(boards: [Board]) -> Acknowledged {
  var acknowledged = Acknowledged {}
  for seen in boards {
    for change in pending(seen, copy acknowledged) { acknowledged.add(change) }
  }

  json.decode_saved<Acknowledged>(json.encode(acknowledged)) catch e {
    panic("it's unreadable: {e}")
  }
}

// Describes what's waiting `now`, once each of the boards that were `seen` has been acknowledged.
fn waiting_on(now: Board, seen: [Board]) -> List<Text> {
  pending(now, acknowledged_on(seen)).map(change => {
    alarm = if change.withdraws_safe_seat() { " (withdrawn)" } else { "" }
    "{change.subject()}{alarm}: {change.description()}"
  })
}

const first = harbour_report(1, [700, 300, 0], uncounted: 100)

test "a change says how the seats have moved since they were acknowledged" {
  (empty, early) = (threshold_town.board([]), threshold_town.board([first]))
  tied = threshold_town.board([first, harbour_report(2, [700, 350, 0], uncounted: 50)])
  final = threshold_town.board([first, harbour_report(3, [700, 400, 0], uncounted: 0)])
  expect waiting_on(empty, seen: [empty]).is_empty()
  expect waiting_on(early, seen: [empty])
    == ["Harbour: ASH seats 0→4, safe 0→3; ELM seats 0→1, safe 0→1"]
  expect waiting_on(tied, seen: [early]) == ["Harbour: ASH seats 4→3; ASH=ELM tied for 1"]
  expect waiting_on(final, seen: [tied]) == ["Harbour: ELM seats 1→2, safe 1→2; the tie is over"]
}

test "a change names a party that has lost its last seat" {
  now = threshold_town.board([first, harbour_report(2, [790, 100, 0], uncounted: 0)])
  expect waiting_on(now, seen: [threshold_town.board([first])]) == [
    "Harbour (withdrawn): corrected by report 2; ASH seats 4→5, safe 3→5; ELM seats 1→0, safe 1→0",
  ]
}

test "a change spells out a tie that has gained a party" {
  lines = [
    harbour_report(1, [400, 200, 99], uncounted: 1),
    harbour_report(2, [400, 200, 100], uncounted: 0),
  ]
  expect waiting_on(threshold_town.board(lines), seen: [threshold_town.board(lines[..1])])
    == ["Harbour: ASH=ELM=OAK tied for 1"]
}

test "a correction that's taken out of the feed is a change" {
  corrected = threshold_town.board([first, harbour_report(2, [699, 300, 0], uncounted: 100)])
  expect waiting_on(threshold_town.board([first]), seen: [corrected])
    == ["Harbour: a correction has left the feed"]
}

test "a correction that's taken out isn't announced as the one before it" {
  older = [first, harbour_report(2, [699, 300, 0], uncounted: 100)]
  newer = older[..] + [harbour_report(3, [698, 300, 0], uncounted: 100)]
  expect waiting_on(threshold_town.board(older), seen: [threshold_town.board(newer)])
    == ["Harbour: a correction has left the feed, and the latest is now report 2"]
}

test "votes that move no seat need no acknowledgement" {
  now = threshold_town.board([first, harbour_report(2, [701, 301, 0], uncounted: 98)])
  expect waiting_on(now, seen: [threshold_town.board([first])]).is_empty()
}

test "a correction is a change even if the seats end up as they were" {
  wrong = harbour_report(2, [700, 0, 300], uncounted: 100)
  now = threshold_town.board([first, wrong, harbour_report(3, [700, 300, 0], uncounted: 100)])
  expect waiting_on(now, seen: [threshold_town.board([first])])
    == ["Harbour: corrected by report 3"]
}

test "a correction that's edited in place waits again, even behind a later report" {
  (second, third) = (
    harbour_report(2, [699, 299, 0], uncounted: 100),
    harbour_report(3, [700, 300, 0], uncounted: 90),
  )
  seen = acknowledged_on([threshold_town.board([first, second, third])])
  edited = each(second.replace("699", "698"), second.replace("100", "101"))
  expect pending(threshold_town.board([first, edited, third]), seen)
      .map(change => change.description())
    == ["corrected by report 2"]
}

test "reports that follow an acknowledged correction don't bring it back" {
  corrected = [first, harbour_report(2, [699, 300, 0], uncounted: 100)]
  now = threshold_town.board(corrected[..] + [harbour_report(3, [701, 301, 0], uncounted: 97)])
  expect waiting_on(now, seen: [threshold_town.board(corrected)]).is_empty()
}

test "a correction that was acknowledged without its figures loads, and waits once more" {
  saved = json.decode_saved<Acknowledged>(
    `{"calls":{"Harbour":{"parties":{"ASH":{"seats":4,"safe":3},"ELM":{"seats":1,"safe":1}},`
      + `"last_correction":2}}}`
  )
  now = threshold_town.board([first, harbour_report(2, [699, 300, 0], uncounted: 100)])
  expect pending(now, saved).map(change => change.description()) == ["corrected by report 2"]
}

test "each refused line is a change of its own" {
  unknown = first.replace("Harbour", "South")
  expect waiting_on(threshold_town.board([unknown, unknown]), seen: [
    threshold_town.board([unknown]),
  ]) == ["Line 2 of the feed: refused: there's no district South"]
}

test "a bad line isn't covered by the acknowledgement of one that stood in its place" {
  seen =
    acknowledged_on([threshold_town.board([first, isles_report(1, ash: -1, oak: 2, uncounted: 0)])])
  changes =
    pending(threshold_town.board([first, harbour_report(2, [300, 700, -1], uncounted: 100)]), seen)
  expect changes.map(change => change.subject()) == ["Line 2 of the feed"]
}

test "an acknowledgement that was saved without its line's text is asked for again" {
  saved = json.decode_saved<Acknowledged>(
    `{"calls":{},"refusals":[{"line":1,"reason":"there's no district South"}]}`
  )
  expect pending(threshold_town.board([first.replace("Harbour", "South")]), saved).size == 1
}

type Slip = negative_votes | no_uncounted | not_json | unknown_party

data BadLine { report: AnyReport, slip: Slip }

fn BadLine.text(self) -> Text {
  line = @report.line(1)
  match @slip {
    :negative_votes => line.replace(`"ASH": `, `"ASH": -1`)
    :no_uncounted => line.replace("uncounted", "left")
    :not_json => "x{line}"
    :unknown_party => line.replace("ASH", "TAN")
  }
}

test "however the feed is rewritten, a bad line waits unless that very line was acknowledged" (
  seen: List<BadLine>,
  later: List<BadLine>,
  kept: u8,
) {
  was = seen.map(line => line.text())
  now = was.first_items(kept % 4) + later.map(line => line.text())
  saved = acknowledged_on([threshold_town.board(was)])
  waiting = pending(threshold_town.board(now), saved).map(change => change.subject())
  for at, line in now {
    expect waiting.has("Line {at + 1} of the feed") == (at >= was.size or was[at] != line)
  }
}

test "a withdrawn safe seat comes first" {
  seen = AnyReport { is_harbour: false, votes: [6, 0, 0], uncounted: 0 }
  changes = pending(
    threshold_town.board([seen.line(1), first, AnyReport { ..seen, votes: [6, 0, 4] }.line(2)]),
    acknowledged_on([threshold_town.board([seen.line(1)])]),
  )
  expect changes.map(change => (change.subject(), change.withdraws_safe_seat()))
    == [("Isles", true), ("Harbour", false)]
}

test "every change has something to say, and acknowledging them all leaves none" (
  seen: List<AnyReport>,
  later: List<AnyReport>,
) {
  lines = numbered(seen + later)
  (before, after) = (threshold_town.board(lines[..seen.size]), threshold_town.board(lines))
  expect pending(after, acknowledged_on([before]))
    .all(change => not change.description().is_empty())
  expect waiting_on(after, seen: [before, after]).is_empty()
}

// Returns what an editor has to be told about a district, worked out from its two results.
fn moves_between(was: DistrictResult, now: DistrictResult) -> Set<Text> {
  var moves = Set<Text>()
  if now.report?.last_correction?.number is some(number)
      and number != was.report?.last_correction?.number {
    moves.add("corrected by report {number}")
  }

  for at, after in now.parties {
    before = was.parties[at]
    (seats, safe) = ("seats {before.seats}→{after.seats}", "safe {before.safe}→{after.safe}")
    match (before.seats != after.seats, before.safe != after.safe) {
      (true, true) => moves.add("{after.party} {seats}, {safe}")
      (true, false) => moves.add("{after.party} {seats}")
      (false, true) => moves.add("{after.party} {safe}")
      (false, false) => {}
    }
  }

  if now.tie != was.tie {
    moves.add(
      now.tie.map(tie => "{tie.parties.join("=")} tied for {tie.seats}") else "the tie is over"
    )
  }

  moves
}

test "a description has every move and no other, and says if a safe seat has gone" (
  seen: List<AnyReport>,
  later: List<AnyReport>,
) {
  lines = numbered(seen + later)
  (before, after) = (threshold_town.board(lines[..seen.size]), threshold_town.board(lines))
  changes = pending(after, acknowledged_on([before]))
  for at, now in after.districts {
    was = before.districts[at]
    change = changes.first_where(change => change.subject() == now.name) else {
      expect moves_between(was, now).is_empty()
      continue
    }

    expect Set.of(change.description().split_text("; ").map(move => Text(move)))
      == moves_between(was, now)
    expect change.withdraws_safe_seat()
      == any party, own in now.parties { own.safe < was.parties[party].safe }
  }
}

test "when lines are lost from the end of the feed, no district is said to have been corrected" (
  kept: List<AnyReport>,
  lost: List<AnyReport>,
) {
  lines = numbered(kept + lost)
  changes = pending(
    threshold_town.board(lines[..kept.size]),
    acknowledged_on([threshold_town.board(lines)]),
  )
  for was in threshold_town.board(lines).districts {
    text = changes.first_where(change => change.subject() == was.name)?.description() else ""
    has_lost_correction = (was.report?.last_correction?.number else 0) > kept.size
    expect text.contains("a correction has left the feed") == has_lost_correction
    expect not text.contains("corrected by")
  }
}

const harbour_night: List<Text> = [
  harbour_report(1, uncounted: 20),
  harbour_report(2, uncounted: 10),
  harbour_report(3, uncounted: 20),
]

fn harbour_after(reports: Size, town: Town = Town {}) -> Board {
  town.board(harbour_night[..reports])
}

test "a bloc is first compared with its figures before any report" {
  expect waiting_on(bloc_town.board([]), seen: []).is_empty()
  expect waiting_on(harbour_after(1), seen: []) == [
    "Harbour: ASH seats 0→2, safe 0→2; ELM seats 0→1, safe 0→1; OAK seats 0→2, safe 0→1",
    "Bloc Left: seats 0→3, safe 0→3, at most 5→4; within reach→safe majority",
    "Bloc Centre: seats 0→3, safe 0→2, at most 5→3; within reach→majority for now",
    "Bloc Oak: seats 0→2, safe 0→1, at most 5→2; within reach→out of reach",
  ]
}

test "a bloc can be waiting when no district is" {
  expect waiting_on(harbour_after(2), seen: [harbour_after(1)])
    == ["Bloc Centre: seats 3, safe 2→3, at most 3; majority for now→safe majority"]
}

test "a bloc's lower safe total comes first" {
  expect waiting_on(harbour_after(3), seen: [harbour_after(2)]) == [
    "Bloc Centre (withdrawn): seats 3, safe 3→2, at most 3; safe majority→majority for now",
    "Harbour: corrected by report 3",
  ]
}

test "a bloc with a new name or new parties starts afresh, and a removed one isn't waiting" {
  seen = [harbour_after(1)]
  renamed = Town { blocs: [left.replace("Left", "Wood")] }
  expect waiting_on(harbour_after(1, renamed), seen)
    == ["Bloc Wood: seats 0→3, safe 0→3, at most 5→4; within reach→safe majority"]

  smaller = Town { blocs: [left.replace(`, "ELM"`, "")] }
  expect waiting_on(harbour_after(1, smaller), seen)
    == ["Bloc Left: seats 0→2, safe 0→2, at most 5→3; within reach"]
}

test "a bloc's acknowledgement outlasts a reordering, or a spell with other parties" {
  reordered = Town { blocs: [oak_alone, left.replace(`"ASH", "ELM"`, `"ELM", "ASH"`)] }
  expect waiting_on(harbour_after(1, reordered), seen: [harbour_after(1)]).is_empty()

  smaller = Town { blocs: [left.replace(`, "ELM"`, "")] }
  expect waiting_on(harbour_after(1), seen: [harbour_after(1), harbour_after(1, smaller)])
    .is_empty()
}

test "a correction's acknowledgement outlasts a reordering of the ballot" {
  district = `{"name": "Harbour", "seats": 5, "parties": ["OAK", "ELM", "ASH"]}`
  expect waiting_on(harbour_after(3, Town { districts: [district] }), seen: [harbour_after(3)])
    .is_empty()
}

test "a verdict that moves with the majority is a change, though the totals stand" {
  town = Town { blocs: [left] }
  isle = `{"name": "Isle", "seats": 2, "parties": ["OAK"]}`
  larger = Town { ..town, districts: town.districts + [isle] }
  expect waiting_on(harbour_after(1, larger), seen: [harbour_after(1, town)])
    == ["Bloc Left: seats 3, safe 3, at most 4; safe majority→within reach"]
}

test "a bloc waits just when its totals or verdict have moved, and says if safe has fallen" (
  seen: List<AnyReport>,
  later: List<AnyReport>,
) {
  lines = numbered(seen + later)
  (before, after) = (bloc_town.board(lines[..seen.size]), bloc_town.board(lines))
  changes = pending(after, acknowledged_on([before]))
  for at, now in after.blocs {
    was = before.blocs[at]
    own = changes.filter(change => change.subject() == "Bloc {now.name}")
    has_moved = BlocResult { ..was, districts: now.districts } != now
    expect own.size == Int(has_moved)
    expect own.any(change => change.withdraws_safe_seat()) == (now.safe < was.safe)
  }

  expect waiting_on(after, seen: [before, after]).is_empty()
}

test "with no blocs, the saved acknowledgements don't mention them" {
  expect not json.encode(acknowledged_on([threshold_town.board([first])])).contains("blocs")
}

// Small differences, which move none of ASH's five seats, so that only a correction is news.
type Slight = Int where 0 <= it <= 1

data NearReport { skips_number: Bool, elm: Slight, oak: Slight, uncounted: Slight }

fn near_lines(reports: [NearReport]) -> List<Text> {
  var lines: List<Text> = [harbour_report(1, [900, 1, 1], uncounted: 0)], number = 1
  for report in reports {
    number += 1 + Int(report.skips_number)
    lines.push(harbour_report(number, [900, report.elm, report.oak], report.uncounted))
  }

  lines
}

// A line has just a report's number, votes and uncounted ballots, so it can stand for them.
fn correcting_line(lines: [Text]) -> Text? {
  number = try threshold_town.board(lines).districts[0].report?.last_correction?.number
  copy try lines.first_where(line => line.contains("\"number\": {number},"))
}

test "however the feed is rewritten, a correction waits unless that very one was acknowledged" (
  seen: List<NearReport>,
  other: NearReport,
  later: List<NearReport>,
) {
  was = near_lines(seen.first_items(4))
  saved = acknowledged_on([threshold_town.board(was)])
  for at in 0..was.size - 1 {
    edited = seen[..at] + [other] + seen[at + 1..was.size - 1]
    for now in [near_lines(edited), near_lines(edited + later.first_items(2))] {
      changes = pending(threshold_town.board(now), saved)
      expect changes.size == Int(correcting_line(now) != correcting_line(was))
      expect changes.all(change => not change.description().is_empty())
    }
  }
}
