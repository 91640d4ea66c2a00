// Helpers that run the real main on a simulated machine, where waiting takes no time. The tests
// that use them are in end_to_end/, with a file for each subject.
import json
import tasks
import extra/tui
import server/scenarios { HostProcess, becomes_true, start_command, write_file }
import ./blocs { BlocResult }
import ./board { Board, Totals }
import ./samples { Town, harbour_report }
import ./snapshot { PublishedDistrict }

pub const election_path = "night/election.json"
pub const feed_path = "night/reports.jsonl"
pub const acknowledged_path = "night/acknowledged.json"

pub const restart_warning = "needs restarting"

// Plays a scene on a machine whose folder, night, has just the town's election.json.
pub fn with_folder(town: Town, scene: fn()) {
  scenarios.run(main, autostart: false, files: [(election_path, town.json())], scene)
}

pub fn screen(program: HostProcess) -> Text {
  var pane = tui.Pane.new(80, 24, 0)
  _ = pane.push(program.terminal_output().bytes)
  pane.frame(0).text()
}

pub fn wait_for(program: HostProcess, text: Str) {
  _ = becomes_true(3s, () => screen(program).contains(text))
  expect screen(program).contains(text)
}

pub fn press(program: HostProcess, keys: Str, expected: Str) {
  program.type_text(keys)
  wait_for(program, expected)
}

// The next two are for when the screen may have nothing new to show, so there's no text to wait
// for.
const time_to_answer = 100ms

// Waits until the screen has answered the keys that were typed.
pub fn wait_for_answer() { _ = tasks.sleep(time_to_answer) }

// Waits until the screen has read the folder again, and has drawn what it found.
pub fn wait_for_next_read() { _ = tasks.sleep(time_between_reads + time_to_answer) }

pub fn start() -> HostProcess {
  program = start_command("night", has_terminal: true)
  wait_for(program, "Town Council")
  program
}

// Starts with Harbour's first report acknowledged. It has 110 votes and 20 uncounted.
pub fn start_harbour() -> HostProcess {
  write_file(feed_path, harbour_report(1, uncounted: 20))
  program = start()
  press(program, "cA", "No changes waiting")
  program
}

// Kills the program, as a crash would, and starts it again.
pub fn restart(program: HostProcess) -> HostProcess {
  program.signal(:kill)
  _ = program.wait_for_exit(1s)
  start()
}

pub data SavedRefusal { line: Int }

// The parts of a snapshot's file that the tests look at.
pub data SavedSnapshot is json.Json {
  totals: Totals,
  districts: List<PublishedDistrict>,
  blocs: List<BlocResult>,
  refused_lines: List<SavedRefusal>,
}

pub fn SavedSnapshot.refused_numbers(self) -> List<Int> {
  @refused_lines.map(refused => refused.line)
}

// Returns the snapshots, the oldest first. Only a save that's cut short may leave a hidden file.
pub fn saved_snapshots(skips_hidden: Bool = false) -> List<SavedSnapshot> {
  names = io.list_names("night/snapshots") catch io.Error { reason: :missing, .. } { List<Text>() }
  names
    .filter(name => not (skips_hidden and name.starts_with(".")))
    .map(name => json.decode<SavedSnapshot>(io.read("night/snapshots/{name}")))
}

// Returns the districts that a snapshot of this board has to have.
pub fn published_districts(shown: Board) -> List<PublishedDistrict> {
  shown.districts.map(district => PublishedDistrict.of(district))
}

// Acknowledges everything in the feed, and returns the snapshot that's then saved.
pub fn publish(program: HostProcess) -> SavedSnapshot {
  wait_for_next_read()
  earlier = saved_snapshots().size
  press(program, "cAs", "Saved snapshots/")

  // That notice may be an earlier snapshot's.
  expect becomes_true(1s, () => saved_snapshots().size == earlier + 1)
  saved_snapshots().last() else panic("it was saved")
}
