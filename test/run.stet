// Types into the built program, PROGRAM, on a terminal of its own: once for the demo's night, and
// once for an election that's larger than any real one.
import exec
import io
import json
import settings
import tasks
import extra/tui

const demo_election: [u8] = embed "../demo/election.json"
const demo_night: [u8] = embed "../demo/night.jsonl"

type Running { child: exec.Child, screen: tui.Pane }

fn start() -> Running {
  program = settings.program("PROGRAM") else panic("PROGRAM isn't set")
  options = exec.Start {
    input: :terminal,
    output: :terminal,
    rows: 24,
    columns: 80,
    input_permit: exec.any_input(),
  }

  :started(child) = exec.start("{program} night", options) else panic("it didn't start")
  Running { child, screen: tui.Pane.new(80, 24, 0) }
}

// Types the keys, and plays the program's output on a terminal emulator until that shows `text`.
fn Running.press(edit self, keys: Str, text: Str) {
  terminal = Exec.stream(@child, :input) else panic("it has no terminal")
  terminal.add(keys.bytes)
  while not @screen.frame(0).text().contains(text) {
    output = tasks.limit_waits(60s, () => terminal.next()) catch _ { none }
    _ = @screen.push(output else panic("it didn't show {text}, but {@screen.frame(0).text()}"))
  }
}

// Acknowledges everything, saves a snapshot and quits. Returns the snapshot's number of seats.
fn Running.publish(edit self) -> Int {
  @press("cA", "No changes waiting")
  @press("s", "Saved snapshots/")
  terminal = Exec.stream(@child, :input) else panic("it has no terminal")
  terminal.add("q".bytes)

  // Read to the end, since it can't end while the terminal's buffer is full.
  while tasks.limit_waits(10s, () => terminal.next()) is not none {}
  if not exec.wait_for_end(@child) is :exited(0) { panic("it didn't end cleanly") }

  [name] = io.list_names("night/snapshots") else panic("there should be one snapshot")
  json.parse(io.read("night/snapshots/{name}")).at("totals").at("seats").int()
}

fn play_demo() {
  io.save("night/election.json", demo_election)
  var running = start()
  running.press("", "0 of 12 districts")
  io.append_lines("night/reports.jsonl", demo_night)
  running.press("", "● 100 safe  ○ 0 could move  ? 1 tied")
  if running.publish() != 101 { panic("the demo's snapshot is wrong") }
}

// 500 districts report 20 times each for 50 parties. The first has the most seats that a district
// may, and nearly the most ballots.
fn play_large_election() {
  parties = List.filled_by(50, party => "\{\"code\":\"P{party}\",\"name\":\"P\",\"color\":\"red\"}")
  districts =
    List.filled_by(500, at => "\{\"name\":\"D{at}\",\"seats\":{if at == 0 { 1000 } else { 20 }}}")
  lists = "\"parties\":[{parties.join(",")}],\"districts\":[{districts.join(",")}]"
  io.save(
    "night/election.json",
    "\{\"name\":\"Large\",\"method\":\"modified_sainte_lague\",{lists}}",
  )

  var feed = ""
  for number in 1..=20 {
    votes =
      List.filled_by(50, party => "\"P{party}\":{number * (party + 1) * 29_000_003}").join(",")
    rest = "\"number\":{number},\"votes\":\{{votes}},\"uncounted\":250000000000"
    for at in 0..500 { feed.add("\{\"district\":\"D{at}\",{rest}}\n") }
  }

  io.save("night/reports.jsonl", feed)
  var running = start()
  running.press("", "500 of 500 districts")
  if running.publish() != 1000 + 499 * 20 { panic("the large snapshot is wrong") }
}

fn main() {
  io.make_folders("night")
  play_demo()
  io.remove_tree("night")
  io.make_folders("night")
  play_large_election()
}
