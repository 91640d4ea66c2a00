// Types into the built program, PROGRAM, on a terminal of its own: for the demo's night, for a
// folder that's replaced, for a busy night that it has to keep up with, and for an election that's
// larger than any real one.
import exec
import io
import json
import settings
import tasks
import extra/tui

const demo_election: [u8] = embed "../demo/election.json"
const demo_night: [u8] = embed "../demo/night.jsonl"

type Running { child: exec.Child, screen: tui.Pane }

fn start() -> Running {
  program = settings.program("PROGRAM") else panic("PROGRAM isn't set")
  options = exec.Start {
    input: :terminal,
    output: :terminal,
    rows: 24,
    columns: 80,
    input_permit: exec.any_input(),
  }

  :started(child) = exec.start("{program} night", options) else panic("it didn't start")
  Running { child, screen: tui.Pane.new(80, 24, 0) }
}

// Types the keys, and plays the program's output on a terminal emulator until that shows `text`.
fn Running.press(edit self, keys: Str, text: Str) {
  terminal = Exec.stream(@child, :input) else panic("it has no terminal")
  terminal.add(keys.bytes)
  while not @screen.frame(0).text().contains(text) {
    output = tasks.limit_waits(60s, () => terminal.next()) catch _ { none }
    _ = @screen.push(output else panic("it didn't show {text}, but {@screen.frame(0).text()}"))
  }
}

// Acknowledges everything, saves a snapshot and quits. Returns the snapshot's number of seats.
fn Running.publish(edit self) -> Int {
  @press("cA", "No changes waiting")
  @press("s", "Saved snapshots/")
  terminal = Exec.stream(@child, :input) else panic("it has no terminal")
  terminal.add("q".bytes)

  // Read to the end, since it can't end while the terminal's buffer is full.
  while tasks.limit_waits(10s, () => terminal.next()) is not none {}
  if not exec.wait_for_end(@child) is :exited(0) { panic("it didn't end cleanly") }

  [name] = io.list_names("night/snapshots") else panic("there should be one snapshot")
  json.parse(io.read("night/snapshots/{name}")).at("totals").at("seats").int()
}

fn play_demo() {
  io.save("night/election.json", demo_election)
  var running = start()
  running.press("", "0 of 12 districts")
  io.append_lines("night/reports.jsonl", demo_night)
  running.press("", "● 100 safe  ○ 0 could move  ? 1 tied")
  running.press("", "Safe majority: Left")
  running.press("\x1b[F", "TIE for 1")
  running.press("b", "seats  53  safe  53  at most  54  safe majority")
  running.press("", "seats  44  safe  44  at most  44  out of reach")
  running.press("\r", "1 district still open")
  running.press("", "Outer Skerries")
  if running.publish() != 101 { panic("the demo's snapshot is wrong") }
}

// A real disk can give a new folder the number of one that was removed, unless that's still open.
fn play_replaced_folder() {
  io.save("night/election.json", demo_election)
  var first = start()
  first.press("", "0 of 12 districts")

  io.remove_tree("night")
  io.make_folders("night")
  io.save("night/election.json", demo_election)
  io.save("night/reports.jsonl", demo_night)
  first.press("", "12 of 12 districts")
  first.press("cA", "Not acknowledged: this screen needs restarting")
  first.press("s", "Not saved: this screen is out of date")

  var second = start()
  second.press("", "12 of 12 districts")
  if second.publish() != 101 { panic("the second screen's snapshot is wrong") }
}

// It has a district for each item of `seats`, and ten blocs that overlap.
fn save_election(party_count: Size, seats: [Int]) {
  parties =
    List.filled_by(party_count, at => "\{\"code\":\"P{at}\",\"name\":\"P\",\"color\":\"red\"}")
  districts = List.filled_by(seats.size, at => "\{\"name\":\"D{at}\",\"seats\":{seats[at]}}")
  blocs = List.filled_by(10, at => {
    members = List.filled_by(party_count / 2, member => "\"P{at + member}\"")
    "\{\"name\":\"B{at}\",\"parties\":[{members.join(",")}]}"
  })

  lists = "\"parties\":[{parties.join(",")}],\"districts\":[{districts.join(",")}]"
  io.save(
    "night/election.json",
    "\{\"name\":\"Large\",\"method\":\"modified_sainte_lague\",{lists},\"blocs\":[{blocs.join(",")}]}",
  )
}

// Returns 20 reports for each district. With an `only_figure`, just the first gives `uncounted`.
fn twenty_rounds(party_count: Size, district_count: Size, only_figure: Int? = none) -> Text {
  var feed = ""
  for number in 1..=20 {
    votes = List
      .filled_by(party_count, party => "\"P{party}\":{number * (party + 1) * 29_000_003}")
      .join(",")
    var rest = "\"number\":{number},\"votes\":\{{votes}}"
    if number == 1 or only_figure is none {
      rest.add(",\"uncounted\":{only_figure else 250_000_000_000}")
    }

    for at in 0..district_count { feed.add("\{\"district\":\"D{at}\",{rest}}\n") }
  }

  feed
}

// All of the night's reports come at once, just after the feed was read.
fn play_busy_night() {
  save_election(20, List.filled(52, 7))
  var running = start()
  running.press("", "0 of 52 districts")
  io.save("night/reports.jsonl", twenty_rounds(20, 52))
  sent = Clock.monotonic()
  running.press("", "52 of 52 districts")
  delay = Clock.monotonic() - sent
  if delay > 1s { panic("the reports took {delay} to show") }
  if running.publish() != 52 * 7 { panic("the busy night's snapshot is wrong") }
}

// 500 districts report 20 times each for 50 parties. The first has the most seats that a district
// may, and nearly the most ballots.
fn play_large_election() {
  save_election(50, List.filled_by(500, at => if at == 0 { 1000 } else { 20 }))
  io.save("night/reports.jsonl", twenty_rounds(50, 500))
  var running = start()
  running.press("", "500 of 500 districts")
  running.press("b\r", "500 districts still open")
  if running.publish() != 1000 + 499 * 20 { panic("the large snapshot is wrong") }
}

// The same election, with each figure after a district's first worked out from the one before.
fn play_large_election_with_one_figure() {
  save_election(50, List.filled_by(500, at => if at == 0 { 1000 } else { 20 }))
  io.save("night/reports.jsonl", twenty_rounds(50, 500, only_figure: 950_000_000_000))
  var running = start()
  running.press("", "500 of 500 districts")
  running.press("\r", "Report 20: 739,500,076,500 counted, at most 247,474,927,325 uncounted.")
  if running.publish() != 1000 + 499 * 20 { panic("the snapshot with one figure is wrong") }
}

fn main() {
  io.make_folders("night")
  play_demo()
  io.remove_tree("night")
  io.make_folders("night")
  play_replaced_folder()
  io.remove_tree("night")
  io.make_folders("night")
  play_busy_night()
  io.remove_tree("night")
  io.make_folders("night")
  play_large_election()
  io.remove_tree("night")
  io.make_folders("night")
  play_large_election_with_one_figure()
}
