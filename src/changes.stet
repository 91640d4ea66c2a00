// What editors have acknowledged, and how a board differs from it.
part specs/changes

import json { Json }
import ./blocs { BlocResult, Figures, Verdict, is_verdict_for }
import ./board { Board, majority_in }
import ./count { Count }
import ./election { Bloc, District, Election }
import ./feed { Refusal, ReportNumber }
import ./results { DistrictResult, Tie, is_result_for, lists_each_party_once }
import ./rules { Seats, Votes }

pub data PartyCall { seats: Seats = 0, safe: Seats = 0 }

// A Correction's count, in a shape that's only for acknowledged.json. The votes are by party, since
// a ballot's order can be edited between runs.
pub data CorrectedCount { votes: Map<Text, Votes>, uncounted: Votes }

fn CorrectedCount.of(district: DistrictResult, count: Count) -> CorrectedCount {
  require count.votes.size == district.parties.size
  claim if lists_each_party_once(district) {
    is_count_of(result, district, count)
      and every other: CorrectedCount { (other == result) == is_count_of(other, district, count) }
  }

  var votes = Map<Text, Votes>()
  for at, own in district.parties { votes[own.party] = count.votes[at] }
  CorrectedCount { votes, uncounted: count.uncounted }
}

// The part of a district's result that an editor answers for, as acknowledged.json holds it.
// `parties` has those with seats. A report that only adds votes leaves it as it was.
pub data Call {
  parties: Map<Text, PartyCall> = Map(),
  tie: Tie? = none,
  // These two are the district's latest Correction, and are only apart for the file's sake. An
  // older build saved the number alone, which matches no correction.
  last_correction: ReportNumber? = none,
  corrected_count: CorrectedCount? = none,
}

fn Call.of(district: DistrictResult) -> Call {
  claim if lists_each_party_once(district) {
    is_call_of(result, district)
      and every call: Call { (call == result) == is_call_of(call, district) }
  }

  var parties = Map<Text, PartyCall>()
  for result in district.parties {
    if result.seats > 0 {
      parties[result.party] = PartyCall { seats: result.seats, safe: result.safe }
    }
  }

  correction = district.report?.last_correction
  Call {
    parties,
    tie: district.tie,
    last_correction: correction?.number,
    corrected_count: correction.map(made => CorrectedCount.of(district, made.count)),
  }
}

fn Call.of_party(self, code: Str) -> PartyCall { @parties.get(code) else PartyCall {} }

pub data CallChange { district: Text, before: Call, after: Call }

// What a bloc is acknowledged under. The parties are sorted, since their order means nothing.
pub data BlocKey { name: Text, parties: List<Text> }

fn BlocKey.of(bloc: Bloc) -> BlocKey { BlocKey { name: bloc.name, parties: bloc.parties.sorted() } }

// The part of a bloc's result that an editor answers for.
pub data BlocCall { seats: Int, safe: Int, at_most: Int, verdict: Verdict }

fn BlocCall.of(total: BlocResult) -> BlocCall {
  BlocCall { seats: total.seats, safe: total.safe, at_most: total.at_most, verdict: total.verdict }
}

pub data BlocChange { bloc: BlocKey, before: BlocCall, after: BlocCall }

pub type Change = call(CallChange) | bloc(BlocChange) | refusal(Refusal)

// This holds the calls themselves, and not report numbers, so that it's still right after the feed
// or the election's rules are edited.
pub data Acknowledged {
  calls: Map<Text, Call> = Map(),
  refusals: Set<Refusal> = Set(),
  blocs: Map<BlocKey, BlocCall> = Map(),
}

// An empty list is left out, so that a build from before blocs can read a file that has none.
pub Acknowledged is Json {
  is_saved = true
  omits_defaults = true
}

// Returns how a district differs from what was last acknowledged of it, if it does.
pub fn Acknowledged.change_in(self, district: DistrictResult) -> CallChange? {
  proved require lists_each_party_once(district)
  claim (result is none) == is_acknowledged(district, self)
  claim if result is some(changed) {
    changed.before == last_call(self, district.name) and presents(:call(changed), district)
  }

  (before, after) = (@calls.get(district.name) else Call {}, Call.of(district))
  if before == after { none } else { CallChange { district: district.name, before, after } }
}

// A bloc that has never been acknowledged is taken as it stood before any report.
fn Acknowledged.bloc_call(self, election: Election, bloc: Bloc) -> BlocCall {
  claim every call: BlocCall {
    (call == result) == is_last_bloc_call(self, election, bloc, call)
  }

  if @blocs.get(BlocKey.of(bloc)) is some(call) { return call }
  at_most = election.districts.sum(district => Int(Figures.before_report(bloc, district).at_most))
  BlocCall { seats: 0, safe: 0, at_most, verdict: Verdict.of(election.majority(), 0, 0, at_most) }
}

pub fn Acknowledged.add(edit self, change: Change) {
  match change {
    :call(changed) => @calls[changed.district] = changed.after
    :bloc(changed) => @blocs[changed.bloc] = changed.after
    :refusal(refusal) => @refusals.add(refusal)
  }
}

// Returns the changes that nobody has acknowledged, with withdrawn safe seats first.
pub fn pending(board: Board, acknowledged: Acknowledged) -> List<Change> {
  claim result.is_empty() == is_all_acknowledged(board, acknowledged)
  claim are_changes_of(board, acknowledged, result)

  var changes = List<Change>()
  for at, district in board.districts {
    invariant every change in changes { is_waiting(board, acknowledged, change) }
    invariant has_waiting_districts(board, acknowledged, changes, at)

    if acknowledged.change_in(district) is some(changed) { changes.push(:call(changed)) }
  }

  changes.append(pending_blocs(board, acknowledged))

  for at, refusal in board.feed.refusals {
    invariant every change in changes { is_waiting(board, acknowledged, change) }
    invariant has_waiting_districts(board, acknowledged, changes, board.districts.size)
    invariant has_waiting_blocs(board, acknowledged, changes, board.blocs.size)
    invariant every done in board.feed.refusals[..at] {
      acknowledged.refusals.has(done) or changes.has(:refusal(done))
    }

    if not acknowledged.refusals.has(refusal) { changes.push(:refusal(refusal)) }
  }

  prove are_changes_of(board, acknowledged, changes)
  changes.sort_by(change => not change.withdraws_safe_seat())
  changes
}

fn pending_blocs(board: Board, acknowledged: Acknowledged) -> List<Change> {
  claim every change in result { is_waiting(board, acknowledged, change) }
  claim has_waiting_blocs(board, acknowledged, result, board.blocs.size)

  var changes = List<Change>()
  for at, total in board.blocs {
    invariant every change in changes { is_waiting(board, acknowledged, change) }
    invariant has_waiting_blocs(board, acknowledged, changes, at)

    bloc = board.election.blocs[at]
    (before, after) = (acknowledged.bloc_call(board.election, bloc), BlocCall.of(total))
    if before != after {
      changes.push(:bloc(BlocChange { bloc: BlocKey.of(bloc), before, after }))
    }
  }

  changes
}

pub fn Change.withdraws_safe_seat(self) -> Bool {
  claim result
    == ((self is :bloc(moved) and moved.after.safe < moved.before.safe)
      or (self is :call(changed) and any code, was in changed.before.parties {
        (changed.after.parties.get(code)?.safe else 0) < was.safe
      }))

  match self {
    :call(changed) =>
      changed.before.parties.any((code, before) => changed.after.of_party(code).safe < before.safe)
    :bloc(changed) => changed.after.safe < changed.before.safe
    :refusal(_) => false
  }
}

pub fn Change.subject(self) -> Text {
  match self {
    :call(changed) => changed.district
    :bloc(changed) => "Bloc {changed.bloc.name}"
    :refusal(refusal) => "Line {refusal.line} of the feed"
  }
}

pub fn Change.description(self) -> Text {
  match self {
    :call(changed) => differences(changed.before, changed.after).join("; ")
    :bloc(changed) => bloc_description(changed.before, changed.after)
    :refusal(refusal) => "refused: {refusal.reason}"
  }
}

// Gives all that the editor is acknowledging, whether it has moved or not.
fn bloc_description(was: BlocCall, now: BlocCall) -> Text {
  seats = old_and_new("{was.seats}", "{now.seats}")
  safe = old_and_new("{was.safe}", "{now.safe}")
  at_most = old_and_new("{was.at_most}", "{now.at_most}")
  verdict = old_and_new(was.verdict.title, now.verdict.title)
  "seats {seats}, safe {safe}, at most {at_most}; {verdict}"
}

fn old_and_new(was: Str, now: Str) -> Text {
  if was == now { now } else { "{was}→{now}" }
}

fn differences(before: Call, after: Call) -> List<Text> {
  var found = List<Text>()
  if after.last_correction != before.last_correction
      or after.corrected_count != before.corrected_count {
    found.push(match after.last_correction {
      some(number) if number >= (before.last_correction else 0) => "corrected by report {number}"
      some(number) => "a correction has left the feed, and the latest is now report {number}"
      none => "a correction has left the feed"
    })
  }

  for code in Set.of(before.parties.keys() + after.parties.keys()) {
    (was, now) = (before.of_party(code), after.of_party(code))
    var moves = List<Text>()
    if was.seats != now.seats { moves.push("seats {was.seats}→{now.seats}") }
    if was.safe != now.safe { moves.push("safe {was.safe}→{now.safe}") }
    if not moves.is_empty() { found.push("{code} {moves.join(", ")}") }
  }

  if after.tie != before.tie {
    found.push(
      if after.tie is some(tie) {
        "{tie.parties.join("=")} tied for {tie.seats}"
      } else {
        "the tie is over"
      }
    )
  }

  found
}
