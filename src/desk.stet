// A board, together with what editors have acknowledged of it.
import ./board { Board }
import ./changes {
  Acknowledged, Change, adds_only, are_changes_of, is_acknowledged, is_all_acknowledged, pending,
  records,
}
import ./election { Election }
import ./feed { is_feed_of }

// The screen copies its state for each key, so the parts are shared and not copied.
pub type Desk {
  pub readonly feed_bytes: Frozen<List<u8>>,
  pub readonly board: Frozen<Board>,
  pub readonly acknowledged: Frozen<Acknowledged>,
  pub readonly changes: Frozen<List<Change>>,
}
  // The board is for the bytes that were last read from the feed.
  claim is_feed_of(@board.election, @feed_bytes.value.parts('\n'), @board.feed)
  claim @changes.value.is_empty() == is_all_acknowledged(@board.value, @acknowledged.value)
  claim are_changes_of(@board.value, @acknowledged.value, @changes.value)

  // Nothing that the feed does acknowledges anything.
  claim every method except [acknowledge] {
    identical(@acknowledged.value, old @acknowledged.value)
  }

// Whether a desk has the election that it had `before`, and the last feed that this call gave to
// any desk. If there was none, it has the feed that it had.
pub spec fn keeps_last_read(before: Desk, now: Desk) -> Bool {
  now.board.election == before.board.election
    and if Desk.read_feed called {
      last Desk.read_feed(_, source) returned _ and now.feed_bytes.value == source
    } else {
      now.feed_bytes.value == before.feed_bytes.value
    }
}

// Returns the desk as it is before any of the feed has been read.
pub fn Desk.new(take election: Election, take acknowledged: Acknowledged) -> Desk {
  claim result.board.election == election and result.feed_bytes.value.is_empty()
  claim identical(result.acknowledged.value, acknowledged)

  Desk.of(Frozen.of(List<u8>()), Frozen.of(Board.new(election)), Frozen.of(acknowledged))
}

fn Desk.of(
  take feed_bytes: Frozen<List<u8>>,
  take board: Frozen<Board>,
  take acknowledged: Frozen<Acknowledged>,
) -> Desk {
  proved require is_feed_of(board.election, feed_bytes.value.parts('\n'), board.feed)

  Desk {
    changes: Frozen.of(pending(board.value, acknowledged.value)),
    feed_bytes,
    board,
    acknowledged,
  }
}

// A district is given by its position in the election's list.
pub fn Desk.has_changed(self, at: Size) -> Bool {
  require at < @board.districts.size
  claim result == not is_acknowledged(@board.districts[at], @acknowledged.value)

  @acknowledged.change_in(@board.districts[at]) is not none
}

// `source` is all that the feed now holds.
pub fn Desk.read_feed(edit self, take source: List<u8>) {
  claim @board.election == old @board.election
  claim @feed_bytes.value == source

  if source == @feed_bytes.value { return }
  newer = @board.with_feed(source)
  self = Desk.of(Frozen.of(source), Frozen.of(newer), @acknowledged)
}

// Records the changes as they were shown. If a district has moved on since, it stays pending.
pub fn Desk.acknowledge(edit self, shown: [Change]) {
  claim identical(@board.value, old @board.value) and @feed_bytes.value == old @feed_bytes.value
  claim adds_only(old @acknowledged.value, shown, @acknowledged.value)
  claim records(shown, @acknowledged.value)

  var acknowledged = copy @acknowledged.value
  for at, change in shown {
    invariant adds_only(@acknowledged.value, shown[..at], acknowledged)
    invariant records(shown[..at], acknowledged)

    acknowledged.add(change)
  }

  self = Desk.of(@feed_bytes, @board, Frozen.of(acknowledged))
}
