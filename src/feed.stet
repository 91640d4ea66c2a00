// Reads the districts' reports, which arrive as lines of JSON, and keeps the latest of each.
part specs/feed, proofs/feed

import json { Json }
import ./count { Count }
import ./election { District, Election }
import ./law { can_follow }
import ./rules { Votes, max_ballots }

pub type ReportNumber = Int where it >= 1

// A report gives a district's whole count so far, and not what's new since the one before.
data ReportLine { district: Text, number: ReportNumber, votes: Map<Text, Votes>, uncounted: Votes? }

// `uncounted` may be left out, but a null is refused.
ReportLine is Json { null_is_none = false }

// A report that contradicted the one before it. Two are the same only if their numbers, votes and
// uncounted ballots all are.
pub data Correction { number: ReportNumber, count: Count }

// `last_correction` is the district's latest, which may be this report or an earlier one.
pub data Report { number: ReportNumber, count: Count, last_correction: Correction? = none }

// `text` is the line itself, so that acknowledging it doesn't cover another that takes its place.
// Older acknowledgements have none, and so match no line.
pub data Refusal is Json { line: Size, reason: Text, text: Text = "" }

// `latest` has an item for each district. `unfinished_line` is one that's still being written.
pub data Feed { latest: List<Report?>, refusals: List<Refusal> = [], unfinished_line: Size? = none }

data BadReport { reason: Text }

// `accepted` has every report so far by district and number, to tell a repeat from a conflict.
type Reader {
  election: read Election,
  positions: Map<Text, Size>,
  latest: List<Report?>,
  accepted: Map<(Size, ReportNumber), Count> = Map(),
}

// A line that can't be used is listed, and changes nothing else.
pub fn Feed.parse(election: Election, source: [u8]) -> Feed {
  claim is_feed_of(election, source.parts('\n'), result)

  var reader = Reader { election, positions: Map(), latest: election.districts.map(_ => none) }
  for position, district in election.districts { reader.positions[district.name] = position }

  var refusals = List<Refusal>(), unfinished_line: Size? = none
  lines = source.split('\n').list()
  for index, line in lines {
    invariant identical(reader.election, election) and has_read(reader, lines[..index])
    invariant every refusal in refusals { quotes_its_line(lines, refusal) }
    invariant if unfinished_line is some(number) {
      number == index
        and index == lines.size
        and is_cut_short(lines[number - 1])
        and unusable_lines(election, lines[..index])
          == refusals.map(refusal => Int(refusal.line)) + [number]
    } else {
      unusable_lines(election, lines[..index]) == refusals.map(refusal => Int(refusal.line))
    }

    reader.add(line, proof_only(lines[..index])) catch e {
      if index == lines.size - 1 and not is_json(line) and could_become_json(line) {
        unfinished_line = index + 1
      } else {
        refusals.push(Refusal { line: index + 1, reason: e.reason, text: line.trim().utf8_lossy() })
      }
    }
  }

  Feed { latest: reader.latest, refusals, unfinished_line }
}

fn is_json(source: [u8]) -> Bool {
  _ = json.parse(source) catch _ { return false }
  true
}

// The JSON reader takes a number, true, false or null that's cut off for a mistake. One of these
// finishes it.
const value_endings: [Str] = ["", "0", "e", "ue", "rue", "se", "lse", "alse", "l", "ll", "ull"]

// Whether all that's wrong with a line so far is that it stops too soon.
fn could_become_json(source: [u8]) -> Bool {
  value_endings.any(ending => {
    longer = concat([source.trim_partial_char(), ending])
    _ = json.parse(longer) catch e { return e.offset == longer.size }
    false
  })
}

// Accepts a line, ignores it, or fails with the first reason that there is to refuse it. `before`
// is the lines that it has read so far.
fn Reader.add(edit self, source: [u8], before: ProofOnly<[[u8]]>) {
  proved require has_read(self, before)
  claim identical(@election, old @election)
  claim has_read(self, before + [source])
  claim succeeds == ends_well(@election, before + [source])

  if source.trim().is_empty() { return }
  line = ReportLine.parse(source)
  position = @positions.get(line.district)
    else fail BadReport { reason: "there's no district {line.district}" }
  votes = line.ballot_votes(@election.districts[position])

  // Only a number that's higher than any before it can be accepted.
  if line.number <= (@latest[position]?.number else 0) {
    return @ignore_if_repeat(position, line, votes)
  }

  uncounted = line.uncounted else line.work_out_uncounted(votes, @latest[position])
  count = line.count(votes, uncounted)
  @latest[position] = Report.after(@latest[position].take(), line.number, count)
  @accepted[(position, line.number)] = count
}

// Refuses a line whose number isn't new, unless it repeats the report that has that number.
fn Reader.ignore_if_repeat(self, position: Size, line: ReportLine, take votes: List<Votes>) {
  if @accepted.get((position, line.number)) is some(earlier) {
    // With no figure it has that report's, since the district's ballots may have changed since.
    if line.count(votes, line.uncounted else earlier.uncounted) == earlier { return }
    fail line.refuse("it came before with other figures, and a correction needs a higher number")
  }

  // A late report is listed too, or one mistyped number would silence a district all night.
  late = "it came after a report with a higher number"
  given = line.uncounted else fail line.refuse("{late}, and it needs uncounted")
  _ = line.count(votes, given)  // Too many ballots is the reason, if it has both faults.
  fail line.refuse(late)
}

fn ReportLine.parse(source: [u8]) -> ReportLine {
  line = json.decode_strict<ReportLine>(source, ignores_unknown_names: true) catch e {
    fail BadReport { reason: "{e}" }
  }

  // An unknown field may be a misspelled `uncounted`, so it only does no harm beside a real one.
  if line.uncounted is none { line.deny_unknown_fields(source) }
  line
}

fn ReportLine.refuse(self, reason: Str) -> BadReport {
  BadReport { reason: "{@district}, report {@number}: {reason}" }
}

const field_names: [Str] = ["district", "number", "votes", "uncounted"]

// As when a line is decoded, an unknown field may be repeated, and may hold anything.
const any_fields = json.Options { allow_duplicates: true, keep_deeper_raw: true }

// This parses the line's `source` a second time, since decoding skips unknown fields without naming
// them. Decoding that denied them would only name the first, and would refuse 60.0 for 60 as well.
fn ReportLine.deny_unknown_fields(self, source: [u8]) {
  claim succeeds == has_only_known_fields(source)

  fields = json.parse_with(source, any_fields) catch e { fail @refuse("{e}") }
  fields.deny_unknown_names(field_names) catch _ {
    names = (fields.root().as_object() else json.no_members).map(field => field.name)
    unknown = names.filter(name => not field_names.has(name)).map(name => json.quote(name))
    fail @refuse("uncounted is missing, and there's no field {unknown.join(" or ")}")
  }
}

// Returns the votes in the order of the district's ballot.
fn ReportLine.ballot_votes(self, district: District) -> List<Votes> {
  claim succeeds == names_the_ballot(district, self)
  claim if succeeds { result == votes_on(district, self) }

  for code, _ in @votes {
    if not district.ballot.has(code) { fail @refuse("{code} isn't on the ballot") }
  }

  var votes = List<Votes>()
  for code in district.ballot {
    votes.push(@votes.get(code) else fail @refuse("{code} is missing"))
  }

  votes
}

fn ReportLine.count(self, take votes: List<Votes>, uncounted: Votes) -> Count {
  Count.of(votes, uncounted) else fail @refuse("it has over {max_ballots.with_commas()} ballots")
}

// Returns the ballots of the district's `latest` report that this line's `votes` haven't counted.
fn ReportLine.work_out_uncounted(self, votes: [Votes], latest: Report?) -> Votes {
  earlier = latest
    else fail @refuse("uncounted is missing, and there's no earlier report to work it out from")

  // A report in between may have changed the district's ballots.
  if @number - 1 != earlier.number {
    fail @refuse("it needs uncounted, since report {@number - 1} hasn't been accepted")
  }

  ballots = earlier.count.counted + earlier.count.uncounted

  // Nothing says how many are left after too many votes, and 0 would call every won seat safe.
  Votes.of(ballots - votes.sum()) else fail @refuse(
    "uncounted is missing, and it has more votes than report {earlier.number}'s "
      + "{ballots.with_commas()} ballots"
  )
}

// Returns the report that replaces a district's `latest`.
fn Report.after(take latest: Report?, number: ReportNumber, take count: Count) -> Report {
  proved require number > (latest?.number else 0)
  claim result.number == number and result.count == count

  // A count that the earlier report's safe seats didn't allow for is marked as a correction.
  claim if latest is some(earlier) and not can_follow(earlier.count, count) {
    result.last_correction == Correction { number, count }
  }

  // So is one that raises the limit on the ballots, and no other.
  claim if latest is some(earlier) {
    if corrects(as_sent(earlier.number, earlier.count), as_sent(number, count)) {
      result.last_correction == Correction { number, count }
    } else {
      result.last_correction == earlier.last_correction
    }
  } else {
    result.last_correction is none
  }

  earlier = latest else return Report { number, count }
  last_correction: Correction? = if continues(earlier.count, count) {
    earlier.last_correction
  } else {
    Correction { number, count }
  }

  Report { number, count, last_correction }
}

// Whether no party has lost votes, and the district has no more ballots than it allowed for.
fn continues(earlier: Count, later: Count) -> Bool {
  if later.votes.size != earlier.votes.size { return false }
  for party, votes in later.votes {
    if votes < earlier.votes[party] { return false }
  }

  later.counted + later.uncounted <= earlier.counted + earlier.uncounted
}
