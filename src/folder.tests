import system { FakeDisk }
import ./samples { election_json, north }

fn disk_with_feed() -> FakeDisk {
  var disk = FakeDisk.new()
  disk.files["night/election.json"] = copy election_json.bytes
  disk.files["night/reports.jsonl"] = north(1, 700, 300, 0, uncounted: 100).into_bytes()
  disk
}

with Fs, Disk, FileInfo, FileControl = disk_with_feed()

fn opened() -> (Folder, App) {
  var files = Folder.new("night")
  state = files.load()
  (files, state)
}

fn acknowledge_all(edit files: Folder, edit state: App) {
  state.open_review()
  files.carry_out(:acknowledge(0, state.desk.changes.value.size), edit state)
}

test "a line that's mended in place is noticed, even if the feed's size is the same" {
  var (files, state) = opened()
  io.save("night/reports.jsonl", north(1, 300, 700, 0, uncounted: 100))
  files.read_feed(edit state)
  expect state.desk.board.districts[0].parties.map(own => own.seats) == [1, 4, 0]
}

test "a feed that can't be read at the start isn't taken for one that's yet to come" {
  Fs.denied = ["night/reports.jsonl"]
  var (files, state) = opened()
  files.carry_out(:save_snapshot, edit state)
  expect state.notice == :failed("Not saved: the feed can't be read.")
}

test "a feed that has vanished isn't taken for one that's yet to come, even after a restart" {
  var (files, state) = opened()
  acknowledge_all(edit files, edit state)
  io.remove("night/reports.jsonl")

  (files, state) = opened()
  expect state.feed_trouble is not none
  acknowledge_all(edit files, edit state)
  files.carry_out(:save_snapshot, edit state)
  expect state.notice == :failed("Not saved: the feed can't be read.")
}

test "acknowledgements that can't be read aren't taken for none" {
  Fs.files["night/acknowledged.json"] = copy "\{}".bytes
  Fs.denied = ["night/acknowledged.json"]
  expect opened() fails Failure { .. }
}

test "a second snapshot with the same name leaves the first as it was" {
  var (files, state) = opened()
  acknowledge_all(edit files, edit state)
  first = Snapshot.of(state.desk, Moment.epoch()) else panic("everything was acknowledged")
  files.save_snapshot(first)

  state.desk.read_feed(north(1, 701, 300, 0, uncounted: 99))
  second = Snapshot.of(state.desk, Moment.epoch()) else panic("no seat has moved")
  expect files.save_snapshot(second) fails io.Error { reason: :exists, .. }
  expect io.read_text("night/snapshots/{first.file_name()}") == first.file_text()
}

test "whenever the power fails, what the screen said was saved is there, and whole" {
  var (files, state) = opened()
  Disk.power_loss_after = each(0..20)
  acknowledge_all(edit files, edit state)
  was_acknowledged = state.notice is some(:done(_))
  files.carry_out(:save_snapshot, edit state)
  was_saved = state.notice is some(:done(_))

  Disk.restart(each(0..10))
  (_, restarted) = opened()
  if was_acknowledged { expect restarted.desk.changes.value.is_empty() }

  names = io.list_names("night/snapshots") catch io.Error { reason: :missing, .. } { List<Text>() }
  saved = names.filter(name => not name.starts_with("."))
  if was_saved { expect saved.size == 1 }
  for name in saved {
    expect json.parse(io.read("night/snapshots/{name}")).at("totals").at("seats").int() == 8
  }
}
