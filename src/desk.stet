// A board, together with what editors have acknowledged of it.
import ./board { Board }
import ./changes {
  Acknowledged, Change, adds_only, are_changes_of, is_acknowledged, is_all_acknowledged, pending,
  records,
}
import ./feed { is_feed_of }

// The screen copies its state for each key, so the parts are shared and not copied.
pub type Desk {
  pub readonly board: Frozen<Board>,
  pub readonly acknowledged: Frozen<Acknowledged>,
  pub readonly changes: Frozen<List<Change>>,
}
  claim @changes.value.is_empty() == is_all_acknowledged(@board.value, @acknowledged.value)
  claim are_changes_of(@board.value, @acknowledged.value, @changes.value)

  // Nothing that the feed does acknowledges anything.
  claim every method except [acknowledge] {
    identical(@acknowledged.value, old @acknowledged.value)
  }

pub fn Desk.new(take board: Board, take acknowledged: Acknowledged) -> Desk {
  claim identical(result.board.value, board) and identical(result.acknowledged.value, acknowledged)

  Desk.of(Frozen.of(board), Frozen.of(acknowledged))
}

fn Desk.of(take board: Frozen<Board>, take acknowledged: Frozen<Acknowledged>) -> Desk {
  Desk { changes: Frozen.of(pending(board.value, acknowledged.value)), board, acknowledged }
}

// A district is given by its position in the election's list.
pub fn Desk.has_changed(self, at: Size) -> Bool {
  require at < @board.districts.size
  claim result == not is_acknowledged(@board.districts[at], @acknowledged.value)

  @acknowledged.change_in(@board.districts[at]) is not none
}

pub fn Desk.read_feed(edit self, source: [u8]) {
  claim @board.election == old @board.election
  claim is_feed_of(@board.election, source.parts('\n'), @board.feed)

  self = Desk.of(Frozen.of(@board.with_feed(source)), @acknowledged)
}

// Records the changes as they were shown. If a district has moved on since, it stays pending.
pub fn Desk.acknowledge(edit self, shown: [Change]) {
  claim identical(@board.value, old @board.value)
  claim adds_only(old @acknowledged.value, shown, @acknowledged.value)
  claim records(shown, @acknowledged.value)

  var acknowledged = copy @acknowledged.value
  for at, change in shown {
    invariant adds_only(@acknowledged.value, shown[..at], acknowledged)
    invariant records(shown[..at], acknowledged)

    acknowledged.add(change)
  }

  self = Desk.of(@board, Frozen.of(acknowledged))
}
