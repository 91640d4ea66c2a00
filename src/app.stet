// The state of the screen. There are no ports here.
import ./board { Board }
import ./election { Election }

pub type Page = overview | district(selected_party: Size)

// The state is copied for each key, so the board is shared and not copied.
pub data App {
  board: Frozen<Board>,
  // Why the feed can't be read, in which case the board may be out of date.
  feed_trouble: Text? = none,
  page: Page = :overview,
  selected_district: Size = 0,
}

pub fn App.new(take election: Election) -> App { App { board: Frozen.of(Board.new(election)) } }
