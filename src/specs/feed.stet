// What a whole feed means. Apart from the JSON reader, it calls none of the code that reads one.
part of feed

// A report as a line gives it, with its votes in the order of the district's ballot.
spec data Written { number: Int, votes: List<Votes>, uncounted: Votes? }

// A report with its uncounted ballots, whether they were given or worked out.
spec data Sent { number: Int, votes: List<Votes>, uncounted: Int }

// Returns the report that a line of the feed has for a district, if it has a valid one.
spec fn report_on(district: District, text: [u8]) -> Written? {
  claim if result is some(written) {
    written.number >= 1 and written.votes.size == district.ballot.size
  }

  if text.size > Size.max_items() or text.trim().is_empty() { return none }
  if json.decode_strict<ReportLine>(text, ignores_unknown_names: true) returns line {
    if line.district == district.name
        and is_valid_for(district, line)
        and (line.uncounted is not none or has_only_known_fields(text)) {
      return Written {
        number: line.number,
        votes: votes_on(district, line),
        uncounted: line.uncounted,
      }
    }
  }

  none
}

spec fn has_only_known_fields(text: [u8]) -> Bool {
  opaque

  if text.size > Size.max_items() { return false }
  if json.parse_with(text, any_fields) returns fields {
    return fields.deny_unknown_names(["district", "number", "votes", "uncounted"]) returns _
  }

  false
}

spec fn votes_on(district: District, line: ReportLine) -> List<Votes> {
  district.ballot.map(code => line.votes.get(code) else Votes(0))
}

spec fn names_the_ballot(district: District, line: ReportLine) -> Bool {
  every code, _ in line.votes { district.ballot.has(code) }
    and every code in district.ballot { line.votes.has(code) }
}

spec fn is_valid_for(district: District, line: ReportLine) -> Bool {
  names_the_ballot(district, line)
    and votes_on(district, line).sum() + (line.uncounted else 0) <= max_ballots
}

// Returns a report with the figure that it gives, or else with the ballots of the one `before` it
// that it hasn't counted. It has none unless that report's number is exactly one lower, and it has
// enough ballots for these votes.
spec fn completed(written: Written, before: Sent?) -> Sent? {
  if written.uncounted is some(given) {
    return Sent { number: written.number, votes: written.votes, uncounted: given }
  }

  earlier = before else return none
  left = earlier.votes.sum() + earlier.uncounted - written.votes.sum()
  if written.number != earlier.number + 1 or left < 0 { return none }
  Sent { number: written.number, votes: written.votes, uncounted: left }
}

// Whether a line has a report's number and votes, and either its figure or none.
spec fn states(written: Written, sent: Sent) -> Bool {
  written.number == sent.number
    and written.votes == sent.votes
    and if written.uncounted is some(given) { given == sent.uncounted }
}

// Returns a district's reports that had a higher number than any before them. The last one stands.
spec fn accepted_reports(district: District, lines: [[u8]]) -> [Sent] {
  claim every sent in result { 1 <= sent.number <= result[result.size - 1].number }
  claim every b in 0..result.size {
    every a in 0..b { result[a].number < result[b].number }
  }

  text = lines.last() else return []
  before = accepted_reports(district, lines[..lines.size - 1])
  written = report_on(district, text) else return before
  sent = completed(written, before.last()) else return before
  if sent.number > (before.last()?.number else 0) { before + [sent] } else { before }
}

// Returns the report that the line at `index` has for a district, given the lines before it.
spec fn report_at(district: District, lines: [[u8]], index: Int) -> Sent? {
  if index < 0 or index >= lines.size { return none }
  written = report_on(district, lines[index]) else return none
  completed(written, accepted_reports(district, lines[..index]).last())
}

// Whether a party has lost votes, or the district has more ballots than it allowed for.
spec fn corrects(earlier: Sent, later: Sent) -> Bool {
  later.votes.size != earlier.votes.size
    or later.votes.sum() + later.uncounted > earlier.votes.sum() + earlier.uncounted
    or any party in 0..later.votes.size { later.votes[party] < earlier.votes[party] }
}

spec fn last_correction_in(reports: [Sent]) -> Sent? {
  if reports.size < 2 { return none }
  last = reports[reports.size - 1]
  if corrects(reports[reports.size - 2], last) { return last }
  last_correction_in(reports[..reports.size - 1])
}

spec fn as_sent(number: Int, count: Count) -> Sent {
  Sent { number, votes: count.votes, uncounted: count.uncounted }
}

spec fn is_last_of(reports: [Sent], latest: Report?) -> Bool {
  report = latest else return reports.is_empty()
  reports.last() == as_sent(report.number, report.count)
    and report.last_correction.map(made => as_sent(made.number, made.count))
      == last_correction_in(reports)
}

// Whether the last line is blank, or is a report that was accepted, or is a repeat of one.
spec fn ends_well(election: Election, lines: [[u8]]) -> Bool {
  text = lines.last() else return true
  text.trim().is_empty() or any district in election.districts {
    report_on(district, text) is some(written)
      and any sent in accepted_reports(district, lines) { states(written, sent) }
  }
}

// Returns the numbers of the other lines.
spec fn unusable_lines(election: Election, lines: [[u8]]) -> [Int] {
  if lines.is_empty() { return [] }
  before = unusable_lines(election, lines[..lines.size - 1])
  if ends_well(election, lines) { before } else { before + [lines.size] }
}

spec fn is_cut_short(text: [u8]) -> Bool {
  text.size <= Size.max_items() and json.parse(text) fails _
}

spec fn quotes_its_line(lines: [[u8]], refusal: Refusal) -> Bool {
  1 <= refusal.line <= lines.size
    and lines[refusal.line - 1].size <= Size.max_items()
    and refusal.text == lines[refusal.line - 1].trim().utf8_lossy()
}

// Whether `feed` has each district's standing report, and lists just the lines that can't be used.
// Only the last of them may be waited for, and only if it isn't JSON yet.
pub spec fn is_feed_of(election: Election, lines: [[u8]], feed: Feed) -> Bool {
  refused = feed.refusals.map(refusal => Int(refusal.line))
  feed.latest.size == election.districts.size
    and every at, district in election.districts {
      is_last_of(accepted_reports(district, lines), feed.latest[at])
    }
    and every refusal in feed.refusals { quotes_its_line(lines, refusal) }
    and if feed.unfinished_line is some(line) {
      line == lines.size
        and line > 0
        and is_cut_short(lines[line - 1])
        and unusable_lines(election, lines) == refused + [line]
    } else {
      unusable_lines(election, lines) == refused
    }
}

// A district's figures are those of one line, so nothing is ever added twice, and no line has a
// valid report for it with a higher number, unless that had no figure and none could be worked out.
pub proof fn highest_number_stands(election: Election, lines: [[u8]], feed: Feed, at: Size) {
  require is_feed_of(election, lines, feed), at < election.districts.size
  claim if feed.latest[at] is some(report) {
    any text in lines {
      report_on(election.districts[at], text) is some(written)
        and states(written, as_sent(report.number, report.count))
    }
  }

  claim every index in 0..lines.size {
    if report_at(election.districts[at], lines, index) is some(sent) {
      feed.latest[at] is some(report) and report.number >= sent.number
    }
  }

  last_accepted_is_highest(election.districts[at], lines)
}

// A copy of an earlier line changes no district's report, so it never undoes a correction. The one
// exception was refused for want of a figure, and has a higher number than the report that stands.
pub proof fn late_copy_changes_nothing(
  election: Election,
  lines: [[u8]],
  feed: Feed,
  index: Size,
  after: Feed,
  at: Size,
) {
  require is_feed_of(election, lines, feed), index < lines.size
  require is_feed_of(election, lines + [lines[index]], after), at < election.districts.size
  claim after.latest[at] == feed.latest[at]
    or (report_on(election.districts[at], lines[index]) is some(written)
      and report_at(election.districts[at], lines, index) is none
      and written.number > (feed.latest[at]?.number else 0))

  last_accepted_is_highest(election.districts[at], lines)
}

// However many lines are added, a district's count is one that its safe seats allowed for, unless
// it shows a new correction.
pub proof fn no_correction_is_missed(
  election: Election,
  lines: [[u8]],
  feed: Feed,
  added: [[u8]],
  after: Feed,
  at: Size,
) {
  require is_feed_of(election, lines, feed), is_feed_of(election, lines + added, after)
  require at < election.districts.size
  claim if feed.latest[at] is some(was) {
    after.latest[at] is some(now)
      and (can_follow(was.count, now.count) or (now.last_correction?.number else 0) > was.number)
  }

  accepted_reports_grow(election.districts[at], lines, added)
}

// A report with no figure is accepted just when it has the very next number and its votes fit the
// district's ballots. It never makes a ballot vanish, which could call a seat safe too soon, and
// never adds one.
pub proof fn no_figure_keeps_the_ballots(
  election: Election,
  lines: [[u8]],
  feed: Feed,
  text: [u8],
  after: Feed,
  at: Size,
) {
  require is_feed_of(election, lines, feed), is_feed_of(election, lines + [text], after)
  require at < election.districts.size
  claim if report_on(election.districts[at], text) is some(written) and written.uncounted is none {
    if feed.latest[at] is some(was)
        and written.number == was.number + 1
        and written.votes.sum() <= was.count.counted + was.count.uncounted {
      after.latest[at] is some(now)
        and now.number == written.number
        and now.count.votes == written.votes
        and now.count.counted + now.count.uncounted == was.count.counted + was.count.uncounted
    } else {
      after.latest[at] == feed.latest[at]
    }
  }
}

// Whatever lines come `later`, a district's report is the same as if `short` had given the figure
// that was worked out for it, as `full` does.
pub proof fn worked_out_is_as_given(
  election: Election,
  before: [[u8]],
  short: [u8],
  full: [u8],
  later: [[u8]],
  feed: Feed,
  given: Feed,
  at: Size,
) {
  require is_feed_of(election, before + [short] + later, feed)
  require is_feed_of(election, before + [full] + later, given), at < election.districts.size
  require report_at(election.districts[at], before + [short], before.size) is some(sent)
    and report_on(election.districts[at], full) is some(written)
    and written.uncounted is not none
    and states(written, sent)
  claim feed.latest[at] == given.latest[at]

  same_reports_go_on_alike(election.districts[at], before + [short], before + [full], later)
}

// A line with an accepted report's number and votes, and no figure, is ignored wherever it comes.
pub proof fn repeat_needs_no_figure(
  election: Election,
  lines: [[u8]],
  feed: Feed,
  repeat: [u8],
  after: Feed,
  at: Size,
) {
  require is_feed_of(election, lines, feed), is_feed_of(election, lines + [repeat], after)
  require at < election.districts.size
  require report_on(election.districts[at], repeat) is some(written)
    and written.uncounted is none
    and any sent in accepted_reports(election.districts[at], lines) {
      sent.number == written.number and sent.votes == written.votes
    }

  claim after.latest[at] == feed.latest[at]
  claim unusable_lines(election, lines + [repeat]) == unusable_lines(election, lines)
}
