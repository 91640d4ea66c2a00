// The state of the screen. There are no ports here.
import ./changes { Change, adds_only, is_all_acknowledged, records }
import ./desk { Desk }
import ./snapshot { Snapshot, is_snapshot_of }

// A review lists the changes as they were when it was opened, so that a report can't slip in
// between an editor's reading and their key.
pub data Review { changes: Frozen<List<Change>>, selected: Size = 0 }

pub type Page =
  | overview
  | district(selected_party: Size)
  | review(Review)
  | blocs
  | bloc(selected_district: Size)

// What a key asks for that has to be saved. A review's changes are given by their positions.
pub type Command = acknowledge(first: Size, end: Size) | save_snapshot

// How the last command went.
pub type Notice = done(Text) | failed(Text)

// Why the screen has to be restarted. `unreadable` says what can't be read, and why.
pub type RestartReason = folder_replaced | election_changed | unreadable(Text)

pub data App {
  desk: Desk,
  // Why the feed can't be read, in which case the board may be out of date.
  feed_trouble: Text? = none,
  restart_reason: RestartReason? = none,
  notice: Notice? = none,
  // How many commands keys have asked for, which tells a notice from an earlier one like it.
  commands: Int = 0,
  page: Page = :overview,
  selected_district: Size = 0,
  selected_bloc: Size = 0,
}

pub fn App.open_review(edit self) {
  claim @page is :review(review) and identical(review.changes.value, @desk.changes.value)
  claim identical(@desk, old @desk)

  @page = :review(Review { changes: @desk.changes })
}

// Acknowledges some of the review's changes, and closes it if no others are left. Nothing changes
// unless `save` succeeds.
pub fn App.acknowledge<E>(edit self, first: Size, end: Size, save: fn(Desk) fails E) {
  claim if fails { identical(self, old self) }
  claim identical(@desk.board.value, old @desk.board.value)
  claim @desk.feed_bytes.value == old @desk.feed_bytes.value

  // It covers those changes as the review listed them, and no others.
  claim if succeeds {
    old @page is :review(review)
      and adds_only(
        old @desk.acknowledged.value,
        review.changes.value[first..end],
        @desk.acknowledged.value,
      )
      and records(review.changes.value[first..end], @desk.acknowledged.value)
  }

  // The others stay in the review, and no newer one joins them.
  claim if succeeds and old @page is :review(was) {
    others = was.changes.value[..first] + was.changes.value[end..]
    if @page is :review(now) { identical(now.changes.value, others) } else { others.is_empty() }
  }

  :review(review) = @page else panic("only a review acknowledges changes")
  var after = copy @desk
  after.acknowledge(review.changes.value[first..end])
  save(after)

  @desk = after
  left = review.changes.value[..first] + review.changes.value[end..]
  @notice = :done("Acknowledged {(end - first).with_noun("change", "changes")}.")
  @page = if left.is_empty() {
    :overview
  } else {
    :review(Review { selected: min(first, left.size - 1), changes: Frozen.of(left) })
  }
}

pub table NoSnapshot | reason: Str {
  needs_restart      | "this screen is out of date."
  feed_unreadable    | "the feed can't be read."
  changes_waiting    | "changes are waiting. Press c to review them."
}

// Returns the snapshot to save, or fails with the first reason that there is to refuse one.
pub fn App.snapshot(self, now: Moment) -> Snapshot {
  claim succeeds
    == (@restart_reason is none
      and @feed_trouble is none
      and is_all_acknowledged(@desk.board.value, @desk.acknowledged.value))
  claim if succeeds { is_snapshot_of(@desk.board.value, result) }

  if @restart_reason is not none { fail NoSnapshot.needs_restart }
  if @feed_trouble is not none { fail NoSnapshot.feed_unreadable }
  Snapshot.of(@desk, now) else fail NoSnapshot.changes_waiting
}
