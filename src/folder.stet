// The election's folder. All of the program's reading and writing is here.
import io
import system
import ./app { App }
import ./election { Election }

pub data Failure { message: LogLine }

// `feed_bytes` is what the app's board was made from.
pub type Folder { path: Path, feed_bytes: Frozen<List<u8>> }

pub fn Folder.new(take path: Path) -> Folder { Folder { path, feed_bytes: Frozen.of(List<u8>()) } }

pub fn Folder.load(edit self) -> App {
  source = io.read("{@path}/election.json") catch e { fail Failure { message: "{e}" } }
  parsed = Election.parse(source) catch e {
    fail Failure { message: "election.json: {system.unquoted_line(e.reason)}" }
  }

  var loaded = App.new(parsed)
  @read_feed(edit loaded)
  loaded
}

// Reads the whole feed each time, so that a line that's mended in place is noticed too. If it can't
// be read, the last figures stay up.
pub fn Folder.read_feed(edit self, edit state: App) {
  source = io.read("{@path}/reports.jsonl") catch e {
    is_yet_to_come = e.reason is :missing and @feed_bytes.value.is_empty()
    state.feed_trouble = if is_yet_to_come { none } else { "{e.unquoted()}" }
    return
  }

  state.feed_trouble = none
  if source == @feed_bytes.value { return }
  state.board = Frozen.of(state.board.with_feed(source))
  @feed_bytes = Frozen.of(source)
}
