// What editors have acknowledged, and how a board differs from it.
part specs/changes

import json { Json }
import ./board { Board }
import ./election { District }
import ./feed { Refusal, Report, ReportNumber }
import ./results { DistrictResult, Tie, is_result_for, lists_each_party_once }
import ./rules { Seats }

pub data PartyCall { seats: Seats = 0, safe: Seats = 0 }

// The part of a district's result that an editor answers for. `parties` has those with seats. A
// report that only adds votes leaves it as it was.
pub data Call {
  parties: Map<Text, PartyCall> = Map(),
  tie: Tie? = none,
  last_correction: ReportNumber? = none,
}

pub fn Call.of(district: DistrictResult) -> Call {
  claim if lists_each_party_once(district) {
    is_call_of(result, district)
      and every call: Call { (call == result) == is_call_of(call, district) }
  }

  var parties = Map<Text, PartyCall>()
  for result in district.parties {
    if result.seats > 0 {
      parties[result.party] = PartyCall { seats: result.seats, safe: result.safe }
    }
  }

  Call { parties, tie: district.tie, last_correction: district.report?.last_correction }
}

fn Call.of_party(self, code: Str) -> PartyCall { @parties.get(code) else PartyCall {} }

pub data CallChange { district: Text, before: Call, after: Call }

pub type Change = call(CallChange) | refusal(Refusal)

// This holds the calls themselves, and not report numbers, so that it's still right after the feed
// or the election's rules are edited.
pub data Acknowledged { calls: Map<Text, Call> = Map(), refusals: Set<Refusal> = Set() }

pub Acknowledged is Json { is_saved = true }

pub fn Acknowledged.call(self, district: Str) -> Call { @calls.get(district) else Call {} }

pub fn Acknowledged.add(edit self, change: Change) {
  match change {
    :call(changed) => @calls[changed.district] = changed.after
    :refusal(refusal) => @refusals.add(refusal)
  }
}

// Returns the changes that nobody has acknowledged, with withdrawn safe seats first.
pub fn pending(board: Board, acknowledged: Acknowledged) -> List<Change> {
  claim result.is_empty() == is_all_acknowledged(board, acknowledged)
  claim are_changes_of(board, acknowledged, result)

  var changes = List<Change>()
  for district in board.districts {
    invariant every change in changes { is_waiting(board, acknowledged, change) }

    prove lists_each_party_once(district)

    (before, after) = (acknowledged.call(district.name), Call.of(district))
    if before != after {
      changes.push(:call(CallChange { district: district.name, before, after }))
    }
  }

  for at, refusal in board.feed.refusals {
    invariant every change in changes { is_waiting(board, acknowledged, change) }
    invariant every district in board.districts {
      is_acknowledged(district, acknowledged)
        or any change in changes { presents(change, district) }
    }

    invariant every done in board.feed.refusals[..at] {
      acknowledged.refusals.has(done) or changes.has(:refusal(done))
    }

    if not acknowledged.refusals.has(refusal) { changes.push(:refusal(refusal)) }
  }

  prove are_changes_of(board, acknowledged, changes)
  changes.sort_by(change => not change.withdraws_safe_seat())
  changes
}

pub fn Change.withdraws_safe_seat(self) -> Bool {
  claim result
    == (self is :call(changed) and any code, was in changed.before.parties {
      (changed.after.parties.get(code)?.safe else 0) < was.safe
    })

  :call(changed) = self else return false
  changed.before.parties.any((code, before) => changed.after.of_party(code).safe < before.safe)
}

pub fn Change.subject(self) -> Text {
  match self {
    :call(changed) => changed.district
    :refusal(refusal) => "Line {refusal.line} of the feed"
  }
}

pub fn Change.description(self) -> Text {
  match self {
    :call(changed) => differences(changed.before, changed.after).join("; ")
    :refusal(refusal) => "refused: {refusal.reason}"
  }
}

fn differences(before: Call, after: Call) -> List<Text> {
  var found = List<Text>()
  if after.last_correction != before.last_correction {
    found.push(match after.last_correction {
      some(number) if number > (before.last_correction else 0) => "corrected by report {number}"
      some(number) => "a correction has left the feed, and the latest is now report {number}"
      none => "a correction has left the feed"
    })
  }

  for code in Set.of(before.parties.keys() + after.parties.keys()) {
    (was, now) = (before.of_party(code), after.of_party(code))
    var moves = List<Text>()
    if was.seats != now.seats { moves.push("seats {was.seats}→{now.seats}") }
    if was.safe != now.safe { moves.push("safe {was.safe}→{now.safe}") }
    if not moves.is_empty() { found.push("{code} {moves.join(", ")}") }
  }

  if after.tie != before.tie {
    found.push(
      if after.tie is some(tie) {
        "{tie.parties.join("=")} tied for {tie.seats}"
      } else {
        "the tie is over"
      }
    )
  }

  found
}
