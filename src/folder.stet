// The election's folder. All of the program's reading and writing is here.
import io
import json
import system
import ./app { App, Command, Notice }
import ./board { Board }
import ./changes { Acknowledged, is_all_acknowledged }
import ./desk { Desk }
import ./election { Election }
import ./feed { is_feed_of }
import ./snapshot { Snapshot, is_file_of, is_snapshot_of }

pub data Failure { message: LogLine }

// The bytes are what the app's board was made from.
pub type Folder { path: Path, election_bytes: Frozen<List<u8>>, feed_bytes: Frozen<List<u8>> }
  claim every method except [load] { @election_bytes.value == old @election_bytes.value }

// Whether the app's board is for the bytes that were last read from the feed.
pub spec fn is_in_step(files: Folder, state: App) -> Bool {
  board = state.desk.board.value
  is_feed_of(board.election, files.feed_bytes.value.parts('\n'), board.feed)
}

pub fn Folder.new(take path: Path) -> Folder {
  Folder { path, election_bytes: Frozen.of(List<u8>()), feed_bytes: Frozen.of(List<u8>()) }
}

fn Folder.election_path(self) -> Path { "{@path}/election.json" }

// Two screens on one folder would overwrite each other's acknowledgements. Another folder can take
// this one's name, with another screen on it, so they're only read and saved through `folder`.
pub type Lock { folder: io.Folder, held: io.Lock }

pub fn Folder.lock(self) -> Lock {
  claim never uses files except [io.Folder.open_to_edit, io.Folder.lock]

  {
    folder = io.Folder.open_to_edit("{@path}/")
    Lock { held: folder.lock(wait: 0s), folder }
  } catch e {
    if e.reason is :busy {
      fail Failure { message: "another seatwatch is using that folder" }
    }

    fail Failure { message: "{e}" }
  }
}

// Whether the folder that has this name now isn't the one that was locked.
fn Folder.is_replaced(self, lock: Lock) -> Bool {
  (some(named), some(locked)) = (io.stat(@path), lock.folder.stat()) else return true
  not named.is_same_file(locked)
}

pub fn Folder.load(edit self, lock: Lock) -> App {
  proved require @feed_bytes.value.is_empty()
  claim if succeeds { is_in_step(self, result) }
  claim if succeeds {
    any Election.parse(source) returned parsed {
      source == @election_bytes.value and parsed == result.desk.board.election
    }
  }

  source = io.read(@election_path()) catch e { fail Failure { message: "{e}" } }
  parsed = Election.parse(source) catch e {
    fail Failure { message: "election.json: {system.unquoted_line(e.reason)}" }
  }

  @election_bytes = Frozen.of(source)
  var loaded = App { desk: Desk.new(Board.new(parsed), lock.read_acknowledged()) }
  @read_feed(edit loaded)
  loaded
}

fn Lock.read_acknowledged(self) -> Acknowledged {
  source = @folder.read("acknowledged.json") catch e {
    if e.reason is :missing { return Acknowledged {} }
    fail Failure { message: "{e}" }
  }

  json.decode_saved<Acknowledged>(source) catch e {
    fail Failure { message: "acknowledged.json: {e}" }
  }
}

// Brings the screen up to date with the folder.
pub fn Folder.refresh(edit self, lock: Lock, edit state: App) {
  proved require is_in_step(self, state)
  claim is_in_step(self, state)

  @read_feed(edit state)
  state.restart_reason = @restart_reason(lock)
}

fn Folder.restart_reason(self, lock: Lock) -> Text? {
  {
    if @is_replaced(lock) { return "its folder has been removed or replaced." }
    if io.read(@election_path()) != @election_bytes.value { return "election.json has changed." }
  } catch e {
    return "can't read {e.unquoted()}"
  }

  none
}

// Reads the whole feed each time, so that a line that's mended in place is noticed too. If it can't
// be read, the last figures stay up.
fn Folder.read_feed(edit self, edit state: App) {
  proved require is_in_step(self, state)
  claim is_in_step(self, state)
  claim identical(state.desk.acknowledged.value, old state.desk.acknowledged.value)
  claim identical(state.page, old state.page)

  // Without a warning, the figures are for what was just read, or for a feed that's yet to come.
  claim if state.feed_trouble is none {
    any io.read(_, _) returned source { source == @feed_bytes.value }
      or (io.read failed io.Error { reason: :missing, .. } and @feed_bytes.value.is_empty())
  }

  // Once anything has been acknowledged, in this run or an earlier one, only a feed that was read
  // can clear the warning.
  claim if state.feed_trouble is none and state.desk.acknowledged.value != Acknowledged {} {
    io.read returned _
  }

  source = io.read("{@path}/reports.jsonl") catch e {
    // An acknowledgement shows that there was a feed, even if this run never saw it.
    is_yet_to_come = e.reason is :missing
      and @feed_bytes.value.is_empty()
      and state.desk.acknowledged.value == Acknowledged {}
    state.feed_trouble = if is_yet_to_come { none } else { "{e.unquoted()}" }
    return
  }

  state.feed_trouble = none
  if source == @feed_bytes.value { return }
  state.desk.read_feed(source)
  @feed_bytes = Frozen.of(source)
}

pub fn Folder.carry_out(edit self, lock: Lock, command: Command, edit state: App) {
  proved require is_in_step(self, state)
  claim is_in_step(self, state)
  claim before Folder.try_snapshot(_, _) { Folder.read_feed called }

  // The last thing that's read before a snapshot is election.json, and it's as it was at the start.
  claim before Folder.save_snapshot(_, _) {
    last io.read(from, _) returned source
      and from == (old self).election_path()
      and source == old @election_bytes.value
  }

  claim before Folder.save_snapshot(_, _) { last Folder.is_replaced returned false }
  claim if command is :save_snapshot {
    Folder.try_snapshot called
  } else {
    Folder.save_acknowledged called
  }

  // An acknowledgement only counts once it's saved.
  claim identical(state.desk.acknowledged.value, old state.desk.acknowledged.value)
    or any Folder.save_acknowledged(_, _, saved) returned _ { identical(saved, state.desk) }

  match command {
    :acknowledge(first, end) => {
      state.acknowledge(first, end, after => @save_acknowledged(lock, after)) catch e {
        state.notice = :failed(match e {
          Replaced(_) => "Not acknowledged: this screen needs restarting."
          io.Error(failure) => "Not acknowledged: {failure.unquoted()}"
        })
      }
    }
    :save_snapshot => {
      // A correction may have come, or the election been mended, since the last read.
      @refresh(lock, edit state)
      state.notice = @try_snapshot(state)
    }
  }
}

data Replaced {}

fn Folder.save_acknowledged(self, lock: Lock, desk: Desk) {
  claim never uses files except [files.read, io.Folder.save]
  claim before io.Folder.save(_, _, text, _, is_durable) {
    json.spells(text, desk.acknowledged.value) and is_durable
  }

  claim if succeeds { io.Folder.save returned _ }

  // A folder that has been moved away could still be saved in, but a restart wouldn't look there.
  if @is_replaced(lock) { fail Replaced {} }
  lock.folder.save("acknowledged.json", json.encode(desk.acknowledged.value))
}

fn Folder.try_snapshot(self, state: App) -> Notice {
  proved require is_in_step(self, state)
  claim before Folder.save_snapshot(_, taken) {
    state.feed_trouble is none
      and is_snapshot_of(state.desk.board.value, taken)
      and is_all_acknowledged(state.desk.board.value, state.desk.acknowledged.value)
  }

  claim (result is :done(_)) == (Folder.save_snapshot returned _)

  if state.restart_reason is not none { return :failed("Not saved: this screen is out of date.") }
  if state.feed_trouble is not none { return :failed("Not saved: the feed can't be read.") }
  taken = Snapshot.of(state.desk, Clock.now())
    else return :failed("Not saved: changes are waiting. Press c to review them.")
  @save_snapshot(taken) catch e { return :failed("Not saved: {e.unquoted()}") }
  :done("Saved snapshots/{taken.file_name()}")
}

fn Folder.save_snapshot(self, taken: Snapshot) {
  // `save_new` writes a whole file or nothing, and never replaces one.
  claim never uses files except [io.make_folders, io.save_new]
  claim before io.save_new(_, text, _) { is_file_of(taken, text) }
  claim if succeeds { io.save_new returned _ }

  io.make_folders("{@path}/snapshots")
  io.save_new("{@path}/snapshots/{taken.file_name()}", taken.file_text())
}
