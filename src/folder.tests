import file_details
import system { FakeDisk }
import ./samples { harbour_report, threshold_town }

fn disk_with_feed() -> FakeDisk {
  var disk = FakeDisk.new()
  disk.files["night/election.json"] = copy threshold_town.json().bytes
  disk.files["night/reports.jsonl"] = harbour_report(1, [700, 300, 0], uncounted: 100).into_bytes()
  disk
}

with Fs, Disk, FileInfo, FileControl = disk_with_feed()

type Running { files: Folder, state: App }

fn start() -> Running {
  files = Folder.open("night")
  Running { state: files.load(), files }
}

fn Running.carry_out(edit self, command: Command) { @files.carry_out(command, edit @state) }

fn Running.acknowledge_all(edit self) {
  @state.open_review()
  @carry_out(:acknowledge(0, @state.desk.changes.value.size))
}

test "a line that's mended in place is noticed, even if the feed's size is the same" {
  var screen = start()
  io.save("night/reports.jsonl", harbour_report(1, [300, 700, 0], uncounted: 100))
  screen.files.read_feed(edit screen.state)
  expect screen.state.desk.board.districts[0].parties.map(own => own.seats) == [1, 4, 0]
}

test "a feed that can't be read at the start isn't taken for one that's yet to come" {
  Fs.denied = ["night/reports.jsonl"]
  var screen = start()
  screen.carry_out(:save_snapshot)
  expect screen.state.notice == :failed("Not saved: the feed can't be read.")
}

test "a feed that has vanished isn't taken for one that's yet to come, even after a restart" {
  var screen = start()
  screen.acknowledge_all()
  io.remove("night/reports.jsonl")

  _ = take screen
  screen = start()
  expect screen.state.feed_trouble is not none
  screen.acknowledge_all()
  screen.carry_out(:save_snapshot)
  expect screen.state.notice == :failed("Not saved: the feed can't be read.")
}

test "acknowledgements that can't be read aren't taken for none" {
  Fs.files["night/acknowledged.json"] = copy "\{}".bytes
  Fs.denied = ["night/acknowledged.json"]
  expect start() fails Failure { .. }
}

test "a folder that can't be written in can still be watched" {
  file_details.chmod("night", 0x16d)  // r-xr-xr-x
  var screen = start()
  screen.acknowledge_all()
  expect screen.state.notice is some(:failed(_)) and screen.state.restart_reason is none
}

test "a second snapshot with the same name leaves the first as it was" {
  var screen = start()
  screen.acknowledge_all()
  first = Snapshot.of(screen.state.desk, Moment.epoch()) else panic("everything was acknowledged")
  screen.files.save_snapshot(first)

  screen.state.desk.read_feed(harbour_report(1, [701, 300, 0], uncounted: 99).into_bytes())
  second = Snapshot.of(screen.state.desk, Moment.epoch()) else panic("no seat has moved")
  expect screen.files.save_snapshot(second) fails io.Error { reason: :exists, .. }
  expect io.read_text("night/snapshots/{first.file_name()}") == first.file_text()
}

test "whenever the power fails, what the screen said was saved is there, and whole" {
  var screen = start()
  Disk.power_loss_after = each(0..20)
  screen.acknowledge_all()
  was_acknowledged = screen.state.notice is some(:done(_))
  screen.carry_out(:save_snapshot)
  was_saved = screen.state.notice is some(:done(_))

  Disk.restart(each(0..10))
  restarted = start()
  if was_acknowledged { expect restarted.state.desk.changes.value.is_empty() }

  names = io.list_names("night/snapshots") catch io.Error { reason: :missing, .. } { List<Text>() }
  saved = names.filter(name => not name.starts_with("."))
  if was_saved { expect saved.size == 1 }
  for name in saved {
    expect json.parse(io.read("night/snapshots/{name}")).at("totals").at("seats").int() == 8
  }
}
