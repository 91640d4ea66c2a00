// What counts as a change. It calls none of the code that looks for one.
part of changes

// Whether a call has a district's seats, safe seats, tie and latest correction, and nothing else.
pub spec fn is_call_of(call: Call, district: DistrictResult) -> Bool {
  call.tie == district.tie
    and call.last_correction == district.report?.last_correction
    and every own in district.parties {
      if call.parties.get(own.party) is some(called) {
        own.seats > 0 and called.seats == own.seats and called.safe == own.safe
      } else {
        own.seats == 0
      }
    }
    and every code, _ in call.parties { district.parties.any(own => own.party == code) }
}

spec fn last_call(acknowledged: Acknowledged, name: Text) -> Call {
  acknowledged.calls.get(name) else Call {}
}

pub spec fn is_acknowledged(district: DistrictResult, acknowledged: Acknowledged) -> Bool {
  is_call_of(last_call(acknowledged, district.name), district)
}

pub spec fn is_all_acknowledged(board: Board, acknowledged: Acknowledged) -> Bool {
  board.districts.all(district => is_acknowledged(district, acknowledged))
    and board.feed.refusals.all(refusal => acknowledged.refusals.has(refusal))
}

// Whether a change puts a district before an editor just as it stands.
pub spec fn presents(change: Change, district: DistrictResult) -> Bool {
  change is :call(changed)
    and changed.district == district.name
    and is_call_of(changed.after, district)
}

spec fn is_waiting(board: Board, acknowledged: Acknowledged, change: Change) -> Bool {
  match change {
    :call(changed) => changed.before == last_call(acknowledged, changed.district)
      and any district in board.districts {
        presents(change, district) and not is_acknowledged(district, acknowledged)
      }
    :refusal(refusal) => board.feed.refusals.has(refusal) and not acknowledged.refusals.has(refusal)
  }
}

// Whether `changes` has each district and refused line that isn't acknowledged, and nothing else.
pub spec fn are_changes_of(board: Board, acknowledged: Acknowledged, changes: [Change]) -> Bool {
  every change in changes { is_waiting(board, acknowledged, change) }
    and every district in board.districts {
      is_acknowledged(district, acknowledged)
        or any change in changes { presents(change, district) }
    }
    and every refusal in board.feed.refusals {
      acknowledged.refusals.has(refusal) or changes.has(:refusal(refusal))
    }
}

// Whether all that `after` has and `before` hadn't comes from the `shown` changes.
pub spec fn adds_only(before: Acknowledged, shown: [Change], after: Acknowledged) -> Bool {
  every name: Text {
    identical(after.calls.get(name), before.calls.get(name)) or any change in shown {
      change is :call(changed)
        and changed.district == name
        and identical(after.calls.get(name), some(changed.after))
    }
  }
    and every refusal: Refusal {
      after.refusals.has(refusal) == (before.refusals.has(refusal) or shown.has(:refusal(refusal)))
    }
}

// Whether each district that was `shown` now has a call that was shown for it.
pub spec fn records(shown: [Change], after: Acknowledged) -> Bool {
  every change in shown {
    if change is :call(wanted) {
      any other in shown {
        other is :call(changed)
          and changed.district == wanted.district
          and identical(after.calls.get(wanted.district), some(changed.after))
      }
    }
  }
}

// Whatever the feed has done since a review was opened, a district doesn't become acknowledged
// unless the editor was shown it just as it stands.
pub proof fn unseen_result_stays_waiting(
  before: Acknowledged,
  shown: [Change],
  after: Acknowledged,
  district: DistrictResult,
) {
  require adds_only(before, shown, after)
  require not is_acknowledged(district, before), not shown.any(change => presents(change, district))
  claim not is_acknowledged(district, after)
}

// Once a result is acknowledged, another is a change exactly when it differs in some party's seats
// or safe seats, in its tie or in its latest correction.
pub proof fn every_move_is_a_change(
  district: District,
  acknowledged: Acknowledged,
  seen_report: Report?,
  seen: DistrictResult,
  report: Report?,
  now: DistrictResult,
) {
  require is_result_for(district, seen_report, seen), is_result_for(district, report, now)
  require is_acknowledged(seen, acknowledged)
  claim is_acknowledged(now, acknowledged)
    == (now.tie == seen.tie
      and report?.last_correction == seen_report?.last_correction
      and every at, own in now.parties {
        own.seats == seen.parties[at].seats and own.safe == seen.parties[at].safe
      })
}
