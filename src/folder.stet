// The election's folder. All of the program's reading and writing is here.
import io
import json
import system
import ./app { App, Command, Notice }
import ./board { Board }
import ./changes { Acknowledged }
import ./desk { Desk }
import ./election { Election }
import ./snapshot { Snapshot }

pub data Failure { message: LogLine }

// `feed_bytes` is what the app's board was made from.
pub type Folder { path: Path, feed_bytes: Frozen<List<u8>> }

pub fn Folder.new(take path: Path) -> Folder { Folder { path, feed_bytes: Frozen.of(List<u8>()) } }

// Two screens on one folder would overwrite each other's acknowledgements.
pub fn Folder.lock(self) -> io.Lock {
  io.lock("{@path}/", wait: 0s) catch e {
    if e.reason is :busy {
      fail Failure { message: "another seatwatch is using that folder" }
    }

    fail Failure { message: "{e}" }
  }
}

pub fn Folder.load(edit self) -> App {
  source = io.read("{@path}/election.json") catch e { fail Failure { message: "{e}" } }
  parsed = Election.parse(source) catch e {
    fail Failure { message: "election.json: {system.unquoted_line(e.reason)}" }
  }

  var loaded = App { desk: Desk.new(Board.new(parsed), @read_acknowledged()) }
  @read_feed(edit loaded)
  loaded
}

fn Folder.read_acknowledged(self) -> Acknowledged {
  source = io.read("{@path}/acknowledged.json") catch e {
    if e.reason is :missing { return Acknowledged {} }
    fail Failure { message: "{e}" }
  }

  json.decode_saved<Acknowledged>(source) catch e {
    fail Failure { message: "acknowledged.json: {e}" }
  }
}

// Reads the whole feed each time, so that a line that's mended in place is noticed too. If it can't
// be read, the last figures stay up.
pub fn Folder.read_feed(edit self, edit state: App) {
  source = io.read("{@path}/reports.jsonl") catch e {
    is_yet_to_come = e.reason is :missing and @feed_bytes.value.is_empty()
    state.feed_trouble = if is_yet_to_come { none } else { "{e.unquoted()}" }
    return
  }

  state.feed_trouble = none
  if source == @feed_bytes.value { return }
  state.desk.read_feed(source)
  @feed_bytes = Frozen.of(source)
}

pub fn Folder.carry_out(edit self, command: Command, edit state: App) {
  match command {
    :acknowledge(first, end) => {
      state.acknowledge(first, end, after => @save_acknowledged(after)) catch e {
        state.notice = :failed("Not acknowledged: {e.unquoted()}")
      }
    }
    :save_snapshot => {
      // A correction may have come since the last read.
      @read_feed(edit state)
      state.notice = @try_snapshot(state)
    }
  }
}

fn Folder.save_acknowledged(self, desk: Desk) {
  io.save("{@path}/acknowledged.json", json.encode(desk.acknowledged.value))
}

fn Folder.try_snapshot(self, state: App) -> Notice {
  if state.feed_trouble is not none { return :failed("Not saved: the feed can't be read.") }
  taken = Snapshot.of(state.desk, Clock.now())
    else return :failed("Not saved: changes are waiting. Press c to review them.")
  @save_snapshot(taken) catch e { return :failed("Not saved: {e.unquoted()}") }
  :done("Saved snapshots/{taken.file_name()}")
}

fn Folder.save_snapshot(self, taken: Snapshot) {
  // `save_new` writes a whole file or nothing, and never replaces one.
  claim never uses files except [io.make_folders, io.save_new]

  io.make_folders("{@path}/snapshots")
  io.save_new("{@path}/snapshots/{taken.file_name()}", taken.file_text())
}
