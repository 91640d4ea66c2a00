// What counts as a change. It calls none of the code that looks for one.
part of changes

// Whether `corrected` has a count's uncounted ballots and each party's votes, and nothing else.
spec fn is_count_of(corrected: CorrectedCount, district: DistrictResult, count: Count) -> Bool {
  corrected.uncounted == count.uncounted
    and count.votes.size == district.parties.size
    and every at, own in district.parties { corrected.votes.get(own.party) == count.votes[at] }
    and every code, _ in corrected.votes { district.parties.any(own => own.party == code) }
}

// Whether a call has a district's seats, safe seats and tie, its latest correction's number and
// count, and nothing else.
pub spec fn is_call_of(call: Call, district: DistrictResult) -> Bool {
  call.tie == district.tie
    and if district.report?.last_correction is some(made) {
      call.last_correction == made.number
        and call.corrected_count is some(corrected)
        and is_count_of(corrected, district, made.count)
    } else {
      call.last_correction is none and call.corrected_count is none
    }
    and every own in district.parties {
      if call.parties.get(own.party) is some(called) {
        own.seats > 0 and called.seats == own.seats and called.safe == own.safe
      } else {
        own.seats == 0
      }
    }
    and every code, _ in call.parties { district.parties.any(own => own.party == code) }
}

spec fn last_call(acknowledged: Acknowledged, name: Text) -> Call {
  acknowledged.calls.get(name) else Call {}
}

pub spec fn is_acknowledged(district: DistrictResult, acknowledged: Acknowledged) -> Bool {
  is_call_of(last_call(acknowledged, district.name), district)
}

spec fn key_of(bloc: Bloc) -> BlocKey {
  BlocKey { name: bloc.name, parties: bloc.parties.sorted() }
}

spec fn seats_where_standing(election: Election, bloc: Bloc) -> Int {
  election.districts.sum(district => {
    if district.ballot.any(code => bloc.parties.has(code)) { Int(district.rules.seats) } else { 0 }
  })
}

// Whether `call` is what was last acknowledged under a bloc's name and parties, or if nothing was,
// what the bloc had before any report.
spec fn is_last_bloc_call(
  acknowledged: Acknowledged,
  election: Election,
  bloc: Bloc,
  call: BlocCall,
) -> Bool {
  if acknowledged.blocs.get(key_of(bloc)) is some(last) { return call == last }
  call.seats == 0
    and call.safe == 0
    and call.at_most == seats_where_standing(election, bloc)
    and is_verdict_for(majority_in(election), 0, 0, call.at_most, call.verdict)
}

spec fn call_for(total: BlocResult) -> BlocCall {
  BlocCall { seats: total.seats, safe: total.safe, at_most: total.at_most, verdict: total.verdict }
}

// A bloc is given by its position in the election's list.
spec fn is_bloc_acknowledged(board: Board, at: Int, acknowledged: Acknowledged) -> Bool {
  bloc = board.election.blocs.get(at) else return false
  total = board.blocs.get(at) else return false
  is_last_bloc_call(acknowledged, board.election, bloc, call_for(total))
}

// Whether a change puts a bloc before an editor just as it stands.
spec fn presents_bloc(change: Change, board: Board, at: Int) -> Bool {
  bloc = board.election.blocs.get(at) else return false
  total = board.blocs.get(at) else return false
  change is :bloc(changed) and changed.bloc == key_of(bloc) and changed.after == call_for(total)
}

pub spec fn is_all_acknowledged(board: Board, acknowledged: Acknowledged) -> Bool {
  every district in board.districts { is_acknowledged(district, acknowledged) }
    and every at in 0..board.blocs.size { is_bloc_acknowledged(board, at, acknowledged) }
    and board.feed.refusals.all(refusal => acknowledged.refusals.has(refusal))
}

// Whether a change puts a district before an editor just as it stands.
pub spec fn presents(change: Change, district: DistrictResult) -> Bool {
  change is :call(changed)
    and changed.district == district.name
    and is_call_of(changed.after, district)
}

spec fn is_waiting(board: Board, acknowledged: Acknowledged, change: Change) -> Bool {
  match change {
    :call(changed) => changed.before == last_call(acknowledged, changed.district)
      and any district in board.districts {
        presents(change, district) and not is_acknowledged(district, acknowledged)
      }
    :bloc(changed) => any at, bloc in board.election.blocs {
      presents_bloc(change, board, at)
        and is_last_bloc_call(acknowledged, board.election, bloc, changed.before)
        and not is_bloc_acknowledged(board, at, acknowledged)
    }
    :refusal(refusal) => board.feed.refusals.has(refusal) and not acknowledged.refusals.has(refusal)
  }
}

// Whether `changes` has each of the first `end` districts that isn't acknowledged.
spec fn has_waiting_districts(
  board: Board,
  acknowledged: Acknowledged,
  changes: [Change],
  end: Int,
) -> Bool {
  every at, district in board.districts {
    at >= end
      or is_acknowledged(district, acknowledged)
      or any change in changes { presents(change, district) }
  }
}

// Whether `changes` has each of the first `end` blocs that isn't acknowledged.
spec fn has_waiting_blocs(
  board: Board,
  acknowledged: Acknowledged,
  changes: [Change],
  end: Int,
) -> Bool {
  every at in 0..end {
    is_bloc_acknowledged(board, at, acknowledged)
      or any change in changes { presents_bloc(change, board, at) }
  }
}

// Whether `changes` has each district, bloc and refused line that isn't acknowledged, and nothing
// else.
pub spec fn are_changes_of(board: Board, acknowledged: Acknowledged, changes: [Change]) -> Bool {
  every change in changes { is_waiting(board, acknowledged, change) }
    and has_waiting_districts(board, acknowledged, changes, board.districts.size)
    and has_waiting_blocs(board, acknowledged, changes, board.blocs.size)
    and every refusal in board.feed.refusals {
      acknowledged.refusals.has(refusal) or changes.has(:refusal(refusal))
    }
}

// Whether all that `after` has and `before` hadn't comes from the `shown` changes.
pub spec fn adds_only(before: Acknowledged, shown: [Change], after: Acknowledged) -> Bool {
  every name: Text {
    identical(after.calls.get(name), before.calls.get(name)) or any change in shown {
      change is :call(changed)
        and changed.district == name
        and identical(after.calls.get(name), some(changed.after))
    }
  }
    and every key: BlocKey {
      after.blocs.get(key) == before.blocs.get(key) or any change in shown {
        change is :bloc(changed) and changed.bloc == key and after.blocs.get(key) == changed.after
      }
    }
    and every refusal: Refusal {
      after.refusals.has(refusal) == (before.refusals.has(refusal) or shown.has(:refusal(refusal)))
    }
}

// Whether each district or bloc that was `shown` now has a call that was shown for it.
pub spec fn records(shown: [Change], after: Acknowledged) -> Bool {
  every change in shown {
    if change is :call(wanted) {
      any other in shown {
        other is :call(changed)
          and changed.district == wanted.district
          and identical(after.calls.get(wanted.district), some(changed.after))
      }
    }
  }
    and every change in shown {
      if change is :bloc(wanted) {
        any other in shown {
          other is :bloc(changed)
            and changed.bloc == wanted.bloc
            and after.blocs.get(wanted.bloc) == changed.after
        }
      }
    }
}

// Whatever the feed has done since a review was opened, a district doesn't become acknowledged
// unless the editor was shown it just as it stands.
pub proof fn unseen_result_stays_waiting(
  before: Acknowledged,
  shown: [Change],
  after: Acknowledged,
  district: DistrictResult,
) {
  require adds_only(before, shown, after)
  require not is_acknowledged(district, before)
  require not shown.any(change => presents(change, district))
  claim not is_acknowledged(district, after)
}

// Nor does a bloc.
pub proof fn unseen_bloc_stays_waiting(
  before: Acknowledged,
  shown: [Change],
  after: Acknowledged,
  board: Board,
  at: Size,
) {
  require adds_only(before, shown, after), not is_bloc_acknowledged(board, at, before)
  require not shown.any(change => presents_bloc(change, board, at))
  claim not is_bloc_acknowledged(board, at, after)
}

// Once a result is acknowledged, another is a change exactly when it differs in some party's seats
// or safe seats, in its tie, or in its latest correction's number, votes or uncounted ballots.
pub proof fn every_move_is_a_change(
  district: District,
  acknowledged: Acknowledged,
  seen: DistrictResult,
  now: DistrictResult,
) {
  require is_result_for(district, seen.report, seen), is_result_for(district, now.report, now)
  require is_acknowledged(seen, acknowledged)
  claim is_acknowledged(now, acknowledged)
    == (now.tie == seen.tie
      and now.report?.last_correction == seen.report?.last_correction
      and every at, own in now.parties {
        own.seats == seen.parties[at].seats and own.safe == seen.parties[at].safe
      })
}
