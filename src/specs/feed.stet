// What a whole feed means. Apart from the JSON reader, it calls none of the code that reads one.
part of feed

// A report as a line gives it, with its votes in the order of the district's ballot.
spec data Sent { number: Int, votes: List<Votes>, uncounted: Int }

// Returns the report that a line of the feed has for a district, if it has a valid one.
spec fn report_on(district: District, text: [u8]) -> Sent? {
  claim if result is some(sent) { sent.number >= 1 and sent.votes.size == district.ballot.size }

  if text.size > Size.max_items() or text.trim().is_empty() { return none }
  if json.decode_strict<Line>(text, ignores_unknown_names: true) returns line {
    if line.district == district.name and is_valid_for(district, line) {
      return Sent {
        number: line.number,
        votes: votes_on(district, line),
        uncounted: line.uncounted,
      }
    }
  }

  none
}

spec fn votes_on(district: District, line: Line) -> List<Votes> {
  district.ballot.map(code => line.votes.get(code) else Votes(0))
}

spec fn is_valid_for(district: District, line: Line) -> Bool {
  every code, _ in line.votes { district.ballot.has(code) }
    and every code in district.ballot { line.votes.has(code) }
    and votes_on(district, line).sum() + line.uncounted <= max_ballots
}

// Returns a district's reports that had a higher number than any before them. The last one stands.
spec fn accepted_reports(district: District, lines: [[u8]]) -> [Sent] {
  claim every sent in result { 1 <= sent.number <= result[result.size - 1].number }
  claim every b in 0..result.size {
    every a in 0..b { result[a].number < result[b].number }
  }

  text = lines.last() else return []
  before = accepted_reports(district, lines[..lines.size - 1])
  sent = report_on(district, text) else return before
  if sent.number > (before.last()?.number else 0) { before + [sent] } else { before }
}

// Whether a party has lost votes, or the district has more ballots than it allowed for.
spec fn corrects(earlier: Sent, later: Sent) -> Bool {
  later.votes.size != earlier.votes.size
    or later.votes.sum() + later.uncounted > earlier.votes.sum() + earlier.uncounted
    or any party in 0..later.votes.size { later.votes[party] < earlier.votes[party] }
}

spec fn last_correction_in(reports: [Sent]) -> Int? {
  if reports.size < 2 { return none }
  last = reports[reports.size - 1]
  if corrects(reports[reports.size - 2], last) { return last.number }
  last_correction_in(reports[..reports.size - 1])
}

spec fn as_sent(number: Int, count: Count) -> Sent {
  Sent { number, votes: count.votes, uncounted: count.uncounted }
}

spec fn is_last_of(reports: [Sent], latest: Report?) -> Bool {
  report = latest else return reports.is_empty()
  reports.last() == as_sent(report.number, report.count)
    and report.last_correction == last_correction_in(reports)
}

// Whether the last line is blank, or is a report that was accepted, or is an exact repeat of one.
spec fn ends_well(election: Election, lines: [[u8]]) -> Bool {
  text = lines.last() else return true
  text.trim().is_empty() or any district in election.districts {
    report_on(district, text) is some(sent) and accepted_reports(district, lines).has(sent)
  }
}

// Returns the numbers of the other lines.
spec fn unusable_lines(election: Election, lines: [[u8]]) -> [Int] {
  if lines.is_empty() { return [] }
  before = unusable_lines(election, lines[..lines.size - 1])
  if ends_well(election, lines) { before } else { before + [lines.size] }
}

spec fn is_cut_short(text: [u8]) -> Bool {
  text.size <= Size.max_items() and json.parse(text) fails _
}

spec fn quotes_its_line(lines: [[u8]], refusal: Refusal) -> Bool {
  1 <= refusal.line <= lines.size
    and lines[refusal.line - 1].size <= Size.max_items()
    and refusal.text == lines[refusal.line - 1].trim().utf8_lossy()
}

// Whether `feed` has each district's standing report, and lists just the lines that can't be used.
// Only the last of them may be waited for, and only if it isn't JSON yet.
pub spec fn is_feed_of(election: Election, lines: [[u8]], feed: Feed) -> Bool {
  refused = feed.refusals.map(refusal => Int(refusal.line))
  feed.latest.size == election.districts.size
    and every at, district in election.districts {
      is_last_of(accepted_reports(district, lines), feed.latest[at])
    }
    and every refusal in feed.refusals { quotes_its_line(lines, refusal) }
    and if feed.unfinished_line is some(line) {
      line == lines.size
        and line > 0
        and is_cut_short(lines[line - 1])
        and unusable_lines(election, lines) == refused + [line]
    } else {
      unusable_lines(election, lines) == refused
    }
}

// A district's figures are those of one line, so nothing is ever added twice, and no line has a
// valid report for it with a higher number.
pub proof fn highest_number_stands(election: Election, lines: [[u8]], feed: Feed, at: Size) {
  require is_feed_of(election, lines, feed), at < election.districts.size
  claim if feed.latest[at] is some(report) {
    any text in lines {
      report_on(election.districts[at], text) == as_sent(report.number, report.count)
    }
  }

  claim every text in lines {
    if report_on(election.districts[at], text) is some(sent) {
      feed.latest[at] is some(report) and report.number >= sent.number
    }
  }

  last_accepted_is_highest(election.districts[at], lines)
}

// A copy of any earlier line changes no district's report, so it never undoes a correction.
pub proof fn late_copy_changes_nothing(
  election: Election,
  lines: [[u8]],
  feed: Feed,
  repeat: [u8],
  after: Feed,
) {
  require is_feed_of(election, lines, feed), lines.has(repeat)
  require is_feed_of(election, lines + [repeat], after)
  claim after.latest == feed.latest

  prove every district in election.districts {
    accepted_reports(district, lines + [repeat]) == accepted_reports(district, lines)
  } by {
    last_accepted_is_highest(district, lines)
  }
}

// However many lines are added, a district's count is one that its safe seats allowed for, unless
// it shows a new correction.
pub proof fn no_correction_is_missed(
  election: Election,
  lines: [[u8]],
  feed: Feed,
  added: [[u8]],
  after: Feed,
  at: Size,
) {
  require is_feed_of(election, lines, feed), is_feed_of(election, lines + added, after)
  require at < election.districts.size
  claim if feed.latest[at] is some(was) {
    after.latest[at] is some(now)
      and (can_follow(was.count, now.count) or (now.last_correction else 0) > was.number)
  }

  accepted_reports_grow(election.districts[at], lines, added)
}
