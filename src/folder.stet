// The election's folder. All of the program's reading and writing is here.
import io
import json
import system
import ./app { App, Command, NoSnapshot, RestartReason }
import ./changes { Acknowledged, is_all_acknowledged }
import ./desk { Desk, keeps_last_read }
import ./election { Election }
import ./snapshot { Snapshot, is_file_of, is_snapshot_of }

pub data Failure { message: LogLine }

// A folder that this screen has to itself. Nothing in it changes once it's open.
pub type Folder {
  path: Path,
  // Another folder can take this one's name, with another screen on it. So acknowledgements are
  // only read and saved through this, and one screen never overwrites another's.
  locked: io.Folder,
  lock: io.Lock,  // Holding it keeps other screens out.
  // election.json as it was at the start.
  election_bytes: List<u8>,
}

fn election_path(folder: Path) -> Path { "{folder}/election.json" }

fn feed_path(folder: Path) -> Path { "{folder}/reports.jsonl" }

// Whether a desk's figures are for what this call has read from the feed, or for a feed that it
// found was yet to come. That can't be once anything has been acknowledged, in any run.
spec fn is_freshly_read(folder: Path, desk: Desk) -> Bool {
  any io.read(from, _) returned source {
    from == feed_path(folder) and source == desk.feed_bytes.value
  }
    or (io.read(feed_path(folder)) failed io.Error { reason: :missing, .. }
      and desk.feed_bytes.value.is_empty()
      and desk.acknowledged.value == Acknowledged {})
}

pub fn Folder.open(take path: Path) -> Folder {
  claim never uses files except [files.read, io.Folder.open_to_edit, io.Folder.lock]

  (lock, locked) = {
    opened = io.Folder.open_to_edit("{path}/")
    (opened.lock(wait: 0s), opened)
  } catch e {
    if e.reason is :busy {
      fail Failure { message: "another seatwatch is using that folder" }
    }

    fail Failure { message: "{e}" }
  }

  election_bytes = io.read(election_path(path)) catch e { fail Failure { message: "{e}" } }
  Folder { path, locked, lock, election_bytes }
}

// Whether the folder that has this name now isn't the one that was locked.
fn Folder.is_replaced(self) -> Bool {
  (some(named), some(own)) = (io.stat(@path), @locked.stat()) else return true
  not named.is_same_file(own)
}

// Whether a desk's election is the one that election.json had at the start.
pub spec fn has_election_of(files: Folder, desk: Desk) -> Bool {
  Election.parse(files.election_bytes) returns parsed and parsed == desk.board.election
}

// Returns the screen's first state.
pub fn Folder.load(self) -> App {
  claim if succeeds { has_election_of(self, result.desk) }
  claim if succeeds and result.feed_trouble is none { is_freshly_read(@path, result.desk) }

  parsed = Election.parse(@election_bytes) catch e {
    fail Failure { message: "election.json: {system.unquoted_line(e.reason)}" }
  }

  var loaded = App { desk: Desk.new(parsed, @read_acknowledged()) }
  @read_feed(edit loaded)
  loaded
}

fn Folder.read_acknowledged(self) -> Acknowledged {
  source = @locked.read("acknowledged.json") catch e {
    if e.reason is :missing { return Acknowledged {} }
    fail Failure { message: "{e}" }
  }

  json.decode_saved<Acknowledged>(source) catch e {
    fail Failure { message: "acknowledged.json: {e}" }
  }
}

// Brings the screen up to date with the folder.
pub fn Folder.refresh(self, edit state: App) {
  claim keeps_last_read(old state.desk, state.desk)

  @read_feed(edit state)
  state.restart_reason = @restart_reason()
}

fn Folder.restart_reason(self) -> RestartReason? {
  {
    if @is_replaced() { return :folder_replaced }
    if io.read(election_path(@path)) != @election_bytes { return :election_changed }
  } catch e {
    return :unreadable("{e.unquoted()}")
  }

  none
}

// Reads the whole feed each time, so that a line that's mended in place is noticed too. If it can't
// be read, the last figures stay up.
fn Folder.read_feed(self, edit state: App) {
  claim identical(state.desk.acknowledged.value, old state.desk.acknowledged.value)
  claim identical(state.page, old state.page)
  claim keeps_last_read(old state.desk, state.desk)
  claim if state.feed_trouble is none { is_freshly_read(@path, state.desk) }

  // Whatever it reads is shown, and the figures change in no other way.
  claim every io.read(_, _) returned source { source == state.desk.feed_bytes.value }
  claim io.read returned _ or identical(state.desk, old state.desk)

  source = io.read(feed_path(@path)) catch e {
    // An acknowledgement shows that there was a feed, even if this run never saw it.
    is_yet_to_come = e.reason is :missing
      and state.desk.feed_bytes.value.is_empty()
      and state.desk.acknowledged.value == Acknowledged {}
    state.feed_trouble = if is_yet_to_come { none } else { "{e.unquoted()}" }
    return
  }

  state.feed_trouble = none
  state.desk.read_feed(source)
}

// A command's claims are here, and not on its own function, so that they cover all of it.
pub fn Folder.carry_out(self, command: Command, edit state: App) {
  claim if command is :save_snapshot { Folder.publish called } else { Folder.acknowledge called }
  claim keeps_last_read(old state.desk, state.desk)

  // An acknowledgement only counts once it's saved.
  claim identical(state.desk.acknowledged.value, old state.desk.acknowledged.value)
    or any Folder.save_acknowledged(_, saved) returned _ { identical(saved, state.desk) }

  // A snapshot has the figures of the feed as this command read it, and editors had acknowledged
  // all of those before it began.
  claim before Folder.save_snapshot(_, taken) {
    last App.snapshot(used, _) returned _
      and is_freshly_read(@path, used.desk)
      and used.desk.board.election == old state.desk.board.election
      and identical(used.desk.acknowledged.value, old state.desk.acknowledged.value)
      and is_all_acknowledged(used.desk.board.value, used.desk.acknowledged.value)
      and is_snapshot_of(used.desk.board.value, taken)
  }

  // There's only one read of the feed that it could be of. The other is of election.json, which
  // comes last, and is as it was at the start.
  claim before Folder.save_snapshot(_, _) {
    io.read.calls.size == 2
      and last io.read(from, _) returned source
      and from == election_path(@path)
      and source == @election_bytes
  }

  claim before Folder.save_snapshot(_, _) { last Folder.is_replaced returned false }
  claim if command is :save_snapshot {
    (state.notice is some(:done(_))) == (Folder.save_snapshot returned _)
  }

  match command {
    :acknowledge(first, end) => @acknowledge(first, end, edit state)
    :save_snapshot => @publish(edit state)
  }
}

// Acknowledges some of the review's changes, or says why it can't.
fn Folder.acknowledge(self, first: Size, end: Size, edit state: App) {
  claim Folder.save_acknowledged called

  state.acknowledge(first, end, after => @save_acknowledged(after)) catch e {
    state.notice = :failed(match e {
      RestartReason(_) => "Not acknowledged: this screen needs restarting."
      io.Error(failure) => "Not acknowledged: {failure.unquoted()}"
    })
  }
}

fn Folder.save_acknowledged(self, desk: Desk) {
  claim never uses files except [files.read, io.Folder.save]
  claim before io.Folder.save(_, _, text, _, is_durable) {
    json.spells(text, desk.acknowledged.value) and is_durable
  }

  claim if succeeds { io.Folder.save returned _ }

  // A folder that has been moved away could still be saved in, but a restart wouldn't look there.
  if @is_replaced() { fail RestartReason.folder_replaced }
  @locked.save("acknowledged.json", json.encode(desk.acknowledged.value))
}

// Saves a snapshot, or says why it can't. `App.snapshot` has the reasons for refusing one.
fn Folder.publish(self, edit state: App) {
  claim identical(state.desk.acknowledged.value, old state.desk.acknowledged.value)

  // It saves only what `App.snapshot` allows.
  claim App.snapshot called
  claim before Folder.save_snapshot(_, taken) {
    last App.snapshot returned allowed and identical(allowed, taken)
  }

  // A correction may have come, or the election been mended, since the last read.
  @refresh(edit state)
  state.notice = {
    taken = state.snapshot(Clock.now())
    @save_snapshot(taken)
    :done("Saved snapshots/{taken.file_name()}")
  } catch e {
    :failed(match e {
      NoSnapshot(refusal) => "Not saved: {refusal.reason}"
      io.Error(failure) => "Not saved: {failure.unquoted()}"
    })
  }
}

fn Folder.save_snapshot(self, taken: Snapshot) {
  // `save_new` writes a whole file or nothing, and never replaces one.
  claim never uses files except [io.make_folders, io.save_new]
  claim before io.save_new(_, text, _) { is_file_of(taken, text) }
  claim if succeeds { io.save_new returned _ }

  io.make_folders("{@path}/snapshots")
  io.save_new("{@path}/snapshots/{taken.file_name()}", taken.file_text())
}
