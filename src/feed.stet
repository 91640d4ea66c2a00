// Reads the districts' reports, which arrive as lines of JSON, and keeps the latest of each.
part specs/feed, proofs/feed

import json { Json }
import ./count { Count }
import ./election { District, Election }
import ./law { can_follow }
import ./rules { Votes, max_ballots }

pub type ReportNumber = Int where it >= 1

// A report gives a district's whole count so far, and not what's new since the one before.
data ReportLine { district: Text, number: ReportNumber, votes: Map<Text, Votes>, uncounted: Votes? }

// `uncounted` may be left out, but a null is refused.
ReportLine is Json { null_is_none = false }

// A report that contradicted the one before it.
pub data Correction { number: ReportNumber, count: Count }

// `last_correction` is the district's latest, which may be this report or an earlier one.
pub data Report { number: ReportNumber, count: Count, last_correction: Correction? = none }

// `text` is the line itself, so that acknowledging it doesn't cover another that takes its place.
// Older acknowledgements have none, and so match no line.
pub data Refusal is Json { line: Size, reason: Text, text: Text = "" }

// `latest` has an item for each district. `unfinished_line` is one that's still being written.
pub data Feed { latest: List<Report?>, refusals: List<Refusal> = [], unfinished_line: Size? = none }

data BadReport { reason: Text }

// `accepted` has every report so far by district and number, to tell a repeat from a conflict.
type Reader {
  election: read Election,
  positions: Map<Text, Size>,
  latest: List<Report?>,
  accepted: Map<(Size, ReportNumber), Count> = Map(),
}

// A line that can't be used is listed, and changes nothing else.
pub fn Feed.parse(election: Election, source: [u8]) -> Feed {
  claim is_feed_of(election, source.parts('\n'), result)

  var reader = Reader { election, positions: Map(), latest: election.districts.map(_ => none) }
  for position, district in election.districts { reader.positions[district.name] = position }

  var refusals = List<Refusal>(), unfinished_line: Size? = none
  lines = source.split('\n').list()
  for index, line in lines {
    invariant identical(reader.election, election) and has_read(reader, lines[..index])
    invariant every refusal in refusals { quotes_its_line(lines, refusal) }
    invariant if unfinished_line is some(number) {
      number == index
        and index == lines.size
        and is_cut_short(lines[number - 1])
        and unusable_lines(election, lines[..index])
          == refusals.map(refusal => Int(refusal.line)) + [number]
    } else {
      unusable_lines(election, lines[..index]) == refusals.map(refusal => Int(refusal.line))
    }

    reader.add(line, proof_only(lines[..index])) catch e {
      if index == lines.size - 1 and not is_json(line) and could_become_json(line) {
        unfinished_line = index + 1
      } else {
        refusals.push(Refusal { line: index + 1, reason: e.reason, text: line.trim().utf8_lossy() })
      }
    }
  }

  Feed { latest: reader.latest, refusals, unfinished_line }
}

fn is_json(source: [u8]) -> Bool {
  _ = json.parse(source) catch _ { return false }
  true
}

// The JSON reader takes a number, true, false or null that's cut off for a mistake. One of these
// finishes it.
const value_endings: [Str] = ["", "0", "e", "ue", "rue", "se", "lse", "alse", "l", "ll", "ull"]

// Whether all that's wrong with a line so far is that it stops too soon.
fn could_become_json(source: [u8]) -> Bool {
  value_endings.any(ending => {
    longer = concat([source.trim_partial_char(), ending])
    _ = json.parse(longer) catch e { return e.offset == longer.size }
    false
  })
}

// `before` is the lines that it has read so far.
fn Reader.add(edit self, source: [u8], before: ProofOnly<[[u8]]>) {
  proved require has_read(self, before)
  claim identical(@election, old @election)
  claim has_read(self, before + [source])
  claim succeeds == ends_well(@election, before + [source])

  if source.trim().is_empty() { return }
  line = json.decode_strict<ReportLine>(source, ignores_unknown_names: true) catch e {
    fail BadReport { reason: "{e}" }
  }

  // An unknown field may be a misspelled `uncounted`, so it only does no harm beside a real one.
  if line.uncounted is none { line.deny_unknown_fields(source) }

  position = @positions.get(line.district)
    else fail BadReport { reason: "there's no district {line.district}" }
  votes = line.ballot_votes(@election.districts[position])
  uncounted = line.uncounted else @work_out_uncounted(position, line, votes)
  count = Count.of(votes, uncounted)
    else fail line.refuse("it has over {max_ballots.with_commas()} ballots")
  if @accepted.get((position, line.number)) is some(earlier) {
    if earlier == count { return }
    fail line.refuse("it came before with other figures, and a correction needs a higher number")
  }

  // A late report is listed too, or one mistyped number would silence a district all night.
  if not receive(edit @latest[position], line.number, count) {
    fail line.refuse("it came after a report with a higher number")
  }

  @accepted[(position, line.number)] = count
}

// Returns the figure for a line that gives none. `votes` are the line's.
fn Reader.work_out_uncounted(self, position: Size, line: ReportLine, votes: [Votes]) -> Votes {
  // A repeat is compared with its own report, since the district's ballots may have changed since.
  if @accepted.get((position, line.number)) is some(earlier) { return earlier.uncounted }

  latest = @latest[position]
    else fail line.refuse("uncounted is missing, and there's no earlier report to work it out from")
  if line.number < latest.number {
    fail line.refuse("it came after a report with a higher number, and it needs uncounted")
  }

  // A report in between may have changed the district's ballots.
  if line.number - 1 != latest.number {
    fail line.refuse("it needs uncounted, since report {line.number - 1} hasn't been accepted")
  }

  ballots = latest.count.counted + latest.count.uncounted

  // Nothing says how many are left after too many votes, and 0 would call every won seat safe.
  Votes.of(ballots - votes.sum()) else fail line.refuse(
    "uncounted is missing, and it has more votes than report {latest.number}'s "
      + "{ballots.with_commas()} ballots"
  )
}

fn ReportLine.refuse(self, reason: Str) -> BadReport {
  BadReport { reason: "{@district}, report {@number}: {reason}" }
}

const field_names: [Str] = ["district", "number", "votes", "uncounted"]

// As when a line is decoded, an unknown field may be repeated, and may hold anything.
const any_fields = json.Options { allow_duplicates: true, keep_deeper_raw: true }

// `source` is what the line was decoded from.
fn ReportLine.deny_unknown_fields(self, source: [u8]) {
  claim succeeds == has_only_known_fields(source)

  fields = json.parse_with(source, any_fields) catch e { fail @refuse("{e}") }
  fields.deny_unknown_names(field_names) catch _ {
    names = (fields.root().as_object() else json.no_members).map(field => field.name)
    unknown = names.filter(name => not field_names.has(name)).map(name => json.quote(name))
    fail @refuse("uncounted is missing, and there's no field {unknown.join(" or ")}")
  }
}

// Returns the votes in the order of the district's ballot.
fn ReportLine.ballot_votes(self, district: District) -> List<Votes> {
  claim succeeds == names_the_ballot(district, self)
  claim if succeeds { result == votes_on(district, self) }

  for code, _ in @votes {
    if not district.ballot.has(code) { fail @refuse("{code} isn't on the ballot") }
  }

  var votes = List<Votes>()
  for code in district.ballot {
    votes.push(@votes.get(code) else fail @refuse("{code} is missing"))
  }

  votes
}

// Replaces a district's report, and returns true, if this one has a higher number.
fn receive(edit latest: Report?, number: ReportNumber, take count: Count) -> Bool {
  claim result == (number > ((old latest)?.number else 0))
  claim if result {
    latest is some(now) and now.number == number and now.count == count
  } else {
    latest == old latest
  }

  // A count that the earlier report's safe seats didn't allow for is marked as a correction.
  claim if result and old latest is some(earlier) and not can_follow(earlier.count, count) {
    latest?.last_correction == Correction { number, count }
  }

  // So is one that raises the limit on the ballots, and no other.
  claim if result and latest is some(now) {
    if old latest is some(earlier) {
      if corrects(as_sent(earlier.number, earlier.count), as_sent(number, count)) {
        now.last_correction == Correction { number, count }
      } else {
        now.last_correction == earlier.last_correction
      }
    } else {
      now.last_correction is none
    }
  }

  var last_correction: Correction? = none
  if latest is some(earlier) {
    if number <= earlier.number { return false }
    last_correction = if continues(earlier.count, count) {
      earlier.last_correction
    } else {
      Correction { number, count }
    }
  }

  latest = Report { number, count, last_correction }
  true
}

// Whether no party has lost votes, and the district has no more ballots than it allowed for.
fn continues(earlier: Count, later: Count) -> Bool {
  if later.votes.size != earlier.votes.size { return false }
  for party, votes in later.votes {
    if votes < earlier.votes[party] { return false }
  }

  later.counted + later.uncounted <= earlier.counted + earlier.uncounted
}
