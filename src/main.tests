// These tests run the real main on a simulated machine, where waiting takes no time.
import json
import extra/tui
import server/scenarios {
  CommandResult, HostProcess, becomes_true, main_host, read_file, run_command, start_command,
  write_file,
}
import sim
import tasks
import ./blocs { BlocResult }
import ./board { Board, Totals }
import ./changes { Acknowledged }
import ./results { DistrictResult, Progress }
import ./samples {
  AnyReport, Town, bloc_town, centre, full_report, harbour_report, left, numbered, outlooks,
  plain_town, threshold_town, with_field,
}

const election_path = "night/election.json"
const feed_path = "night/reports.jsonl"
const acknowledged_path = "night/acknowledged.json"

const restart_warning = "needs restarting"

// Plays a scene on a machine whose folder, night, has just the town's election.json.
fn with_folder(town: Town, scene: fn()) {
  scenarios.run(main, autostart: false, files: [(election_path, town.json())], scene)
}

fn screen(program: HostProcess) -> Text {
  var pane = tui.Pane.new(80, 24, 0)
  _ = pane.push(program.terminal_output().bytes)
  pane.frame(0).text()
}

fn wait_for(program: HostProcess, text: Str) {
  _ = becomes_true(3s, () => screen(program).contains(text))
  expect screen(program).contains(text)
}

fn press(program: HostProcess, keys: Str, expected: Str) {
  program.type_text(keys)
  wait_for(program, expected)
}

// The next two are for when the screen may have nothing new to show, so there's no text to wait
// for.
const time_to_answer = 100ms

// Waits until the screen has answered the keys that were typed.
fn wait_for_answer() { _ = tasks.sleep(time_to_answer) }

// Waits until the screen has read the folder again, and has drawn what it found.
fn wait_for_next_read() { _ = tasks.sleep(time_between_reads + time_to_answer) }

fn start() -> HostProcess {
  program = start_command("night", has_terminal: true)
  wait_for(program, "Town Council")
  program
}

// Starts with Harbour's first report acknowledged. It has 110 votes and 20 uncounted.
fn start_harbour() -> HostProcess {
  write_file(feed_path, harbour_report(1, uncounted: 20))
  program = start()
  press(program, "cA", "No changes waiting")
  program
}

// Kills the program, as a crash would, and starts it again.
fn restart(program: HostProcess) -> HostProcess {
  program.signal(:kill)
  _ = program.wait_for_exit(1s)
  start()
}

data SavedRefusal { line: Int }

// The parts of a snapshot's file that the tests look at.
data SavedSnapshot is json.Json {
  totals: Totals,
  districts: List<DistrictResult>,
  blocs: List<BlocResult>,
  refused_lines: List<SavedRefusal>,
}

fn SavedSnapshot.refused_numbers(self) -> List<Int> { @refused_lines.map(refused => refused.line) }

// Returns the snapshots, the oldest first. Only a save that's cut short may leave a hidden file.
fn saved_snapshots(skips_hidden: Bool = false) -> List<SavedSnapshot> {
  names = io.list_names("night/snapshots") catch io.Error { reason: :missing, .. } { List<Text>() }
  names
    .filter(name => not (skips_hidden and name.starts_with(".")))
    .map(name => json.decode<SavedSnapshot>(io.read("night/snapshots/{name}")))
}

// Acknowledges everything in the feed, and returns the snapshot that's then saved.
fn publish(program: HostProcess) -> SavedSnapshot {
  wait_for_next_read()
  earlier = saved_snapshots().size
  press(program, "cAs", "Saved snapshots/")

  // That notice may be an earlier snapshot's.
  expect becomes_true(1s, () => saved_snapshots().size == earlier + 1)
  saved_snapshots().last() else panic("it was saved")
}

test "q quits, and Ctrl-C isn't a success" with scenarios {
  (key, exit_code) = each(("q", 0), ("\x03", 130))
  with_folder(threshold_town, () => {
    program = start()
    program.type_text(key)
    expect program.wait_for_exit(1s) == exit_code
  })
}

test "it says why it can't start" with scenarios {
  with_folder(threshold_town, () => {
    expect run_command("night").stderr.contains("can't use the terminal")
    expect run_command("day").stderr.contains("no such file or folder")

    write_file(election_path, threshold_town.json().replace("ELM", "ASH"))
    expect run_command("night") == CommandResult {
      exit_code: 1,
      stderr: "seatwatch: election.json: parties: ASH is there twice\n",
    }
  })
}

test "the screen follows the feed, through a correction" with scenarios {
  with_folder(threshold_town, () => {
    program = start()
    wait_for(program, "0 of 2 districts")

    first = harbour_report(1, [900, 0, 0], uncounted: 100)
    write_file(feed_path, first)
    wait_for(program, "90%")
    write_file(feed_path, first + harbour_report(2, [300, 0, 0], uncounted: 100))
    wait_for(program, "75%")
  })
}

test "if the feed goes missing, the figures stay up with a warning" with scenarios {
  with_folder(threshold_town, () => {
    write_file(feed_path, harbour_report(1, [900, 0, 0], uncounted: 100))
    program = start()
    main_host().edit_disk(disk => _ = disk.files.swap_remove(feed_path))
    wait_for(program, "Can't read the feed")
    expect screen(program).contains("90%")

    write_file(feed_path, harbour_report(1, [900, 0, 0], uncounted: 100))
    expect becomes_true(1s, () => not screen(program).contains("Can't read the feed"))
  })
}

test "acknowledgements outlast a crash" with scenarios {
  with_folder(threshold_town, () => {
    write_file(feed_path, harbour_report(1, [700, 300, 0], uncounted: 100) + "hello\n")
    first = start()
    press(first, "cA", "Acknowledged 2 changes.")
    wait_for(restart(first), "No changes waiting")
  })
}

test "an acknowledgement that can't be saved doesn't count" with scenarios {
  with_folder(threshold_town, () => {
    write_file(feed_path, harbour_report(1, [700, 300, 0], uncounted: 100))
    program = start()
    main_host().edit_disk(disk => disk.free_bytes = 0)
    press(program, "cA", "Not acknowledged")
    wait_for(program, "1 change waiting")
  })
}

test "damaged acknowledgements aren't taken for none" with scenarios {
  with_folder(threshold_town, () => {
    write_file(acknowledged_path, "\{")
    result = run_command("night")
    expect result.exit_code == 1 and result.stderr.contains("acknowledged.json")
  })
}

test "a second screen on the same folder is refused" with scenarios {
  with_folder(threshold_town, () => {
    _ = start()
    expect run_command("night") == CommandResult {
      exit_code: 1,
      stderr: "seatwatch: another seatwatch is using that folder\n",
    }
  })
}

test "a snapshot waits for acknowledgement, and a later one leaves it alone" with scenarios {
  with_folder(threshold_town, () => {
    first = harbour_report(1, [700, 300, 0], uncounted: 100)
    write_file(feed_path, first)
    program = start()
    press(program, "s", "Not saved: changes are waiting")
    expect saved_snapshots().is_empty()
    press(program, "cAs", "Saved snapshots/")

    // The screen hasn't read this correction yet when s is pressed.
    write_file(feed_path, first + harbour_report(2, [300, 700, 0], uncounted: 100))
    press(program, "s", "Not saved: changes are waiting")
    press(program, "cAs", "Saved snapshots/")
    expect saved_snapshots().map(saved => saved.totals.parties[0].seats) == [4, 1]
  })
}

test "a snapshot that's refused again is said to be, even as the first notice runs out"
    with scenarios {
  with_folder(threshold_town, () => {
    write_file(feed_path, harbour_report(1, [700, 300, 0], uncounted: 100))
    program = start()
    press(program, "s", "Not saved")
    _ = tasks.sleep(9500ms)
    program.type_text("s")
    _ = tasks.sleep(1s)
    expect screen(program).contains("Not saved")
  })
}

test "the answer to a key is up for ten seconds, whatever came before it" with scenarios {
  pause = each(0s, 2s, 9s, 11s)
  (first_acknowledges, second_acknowledges) = (each(false, true), each(false, true))
  with_folder(threshold_town, () => {
    write_file(feed_path, "hello\n".repeat(3))
    program = start()
    program.type_text(if first_acknowledges { "ca" } else { "s" })
    _ = tasks.sleep(pause)

    program.type_text(if second_acknowledges { "ca" } else { "s" })
    answer = if second_acknowledges { "Acknowledged 1 change." } else { "Not saved" }
    _ = tasks.sleep(9500ms)
    expect screen(program).contains(answer)
    _ = tasks.sleep(1s)
    expect not screen(program).contains(answer)
  })
}

test "there's no snapshot without the feed, or room on the disk" with scenarios {
  with_folder(threshold_town, () => {
    write_file(feed_path, harbour_report(1, [700, 300, 0], uncounted: 100))
    program = start()
    press(program, "cA", "Acknowledged")
    main_host().edit_disk(disk => disk.free_bytes = 0)
    press(program, "s", "Not saved")
    main_host().edit_disk(disk => _ = disk.files.swap_remove(feed_path))
    press(program, "s", "Not saved: the feed can't be read.")
    expect saved_snapshots().is_empty()
  })
}

test "whatever fails, a snapshot is whole, and is there if the screen said so" with scenarios {
  with_folder(threshold_town, () => {
    write_file(feed_path, harbour_report(1, [700, 300, 0], uncounted: 100))
    program = start()
    simulate(() => {
      program.type_text("cAs")
      _ = becomes_true(3s, () => screen(program).contains("Saved"))
    })

    seats = saved_snapshots(skips_hidden: true).map(saved => saved.totals.parties[0].seats)
    expect seats == [4] or (seats.is_empty() and not screen(program).contains("Saved"))
  })
}

// All that an editor answers for, in each district and each bloc.
fn calls_on(shown: Board) -> List<Text> {
  districts = shown.districts.map(district => {
    parties = district.parties.map(own => "{own.party} {own.seats} {own.safe}").join(", ")
    tie = district.tie.map(tie => "{tie.parties} {tie.seats}") else "no tie"
    "{parties}; {tie}; {district.report?.last_correction else 0}"
  })

  districts + outlooks(shown.blocs)
}

// Counting on keeps the last report's votes, and only lowers its limit. That can move a bloc alone.
type Step = report(AnyReport) | count_on | review | acknowledge | save | crash
type Steps = List<Step> where it.size <= 12

// Adds a report to those in the feed, and waits until the screen has read it.
fn send(edit reports: List<AnyReport>, report: AnyReport) {
  reports.push(report)
  write_file(feed_path, numbered(reports).join(""))
  wait_for_next_read()
}

// Takes the steps, and after each compares the snapshots with those that a simple model would save.
fn play_night(town: Town, steps: [Step]) {
  with_folder(town, () => {
    var program = start(), reports = List<AnyReport>(), published = List<Board>()
    var acknowledged = calls_on(town.board([])), in_review: List<Text>? = none
    for step in steps + [:acknowledge, :save, :review, :acknowledge, :save] {
      now = town.board(numbered(reports))
      match step {
        :report(report) => send(edit reports, report)
        :count_on => if reports.last() is some(last) {
          send(edit reports, AnyReport { ..last, uncounted: last.uncounted / 2 })
        }
        :review => {
          program.type_text("c")
          in_review = calls_on(now)
        }
        :acknowledge => {
          program.type_text("A")
          acknowledged = in_review.take() else acknowledged
        }
        :save => {
          program.type_text("s")
          if calls_on(now) == acknowledged { published.push(now) }
        }
        :crash => (program, in_review) = (restart(program), none)
      }

      wait_for_answer()
      expect saved_snapshots().map(saved => (saved.districts, saved.blocs))
        == published.map(shown => (shown.districts, shown.blocs))
    }

    expect not published.is_empty()
  })
}

test "over a whole night, a snapshot is saved just when an editor has seen what's in it" (
  steps: Steps,
) with scenarios {
  play_night(threshold_town, steps)
}

test "over a whole night, a snapshot is saved just when an editor has seen its blocs too" (
  steps: Steps,
) with scenarios {
  close = AnyReport { is_harbour: true, votes: [4, 3, 4], uncounted: 2 }
  play_night(bloc_town, [Step.report(close)] + steps)
}

test "while reports pour in, each snapshot shows one moment of the feed" with scenarios {
  with_folder(threshold_town, () => {
    lines = numbered(List.filled_by(4, at => AnyReport {
      is_harbour: at % 2 == 0,
      votes: [6 - at, 2, at],
      uncounted: 1,
    }))

    program = start()
    simulate(
      only: [],
      () => tasks.all(
        () => for line in lines {
          io.append_lines(feed_path, line)
          _ = tasks.sleep(100ms)
        },
        () => for _ in 0..4 {
          program.type_text("cAs")
          _ = tasks.sleep(100ms)
        },
      ),
    )

    // The simulator may have held up the writer or the screen, so the last word comes after both.
    _ = tasks.sleep(5s)
    program.type_text("cAs")
    _ = tasks.sleep(1s)

    moments = List.filled_by(lines.size + 1, size => threshold_town.board(lines[..size]).districts)
    saved = saved_snapshots().map(taken => taken.districts)
    expect saved.all(districts => moments.has(districts)) and saved.last() == moments.last()
  })
}

test "a bloc that's wrong stops the program from starting" with scenarios {
  with_folder(Town { blocs: [left.replace("ELM", "FIR")] }, () => {
    expect run_command("night") == CommandResult {
      exit_code: 1,
      stderr: "seatwatch: election.json: the parties of bloc Left: there's no party FIR\n",
    }
  })
}

test "acknowledgements from before there were blocs load, and just the blocs wait" with scenarios {
  with_folder(Town {}, () => {
    write_file(feed_path, harbour_report(1, uncounted: 20))
    write_file(
      acknowledged_path,
      `{"calls":{"Harbour":{"parties":{"ASH":{"seats":2,"safe":2},"ELM":{"seats":1,"safe":1},`
        + `"OAK":{"seats":2,"safe":1}}}},"refusals":[]}`,
    )

    program = start()
    press(program, "c", "3 changes to review")
    expect ["Left", "Centre", "Oak"].all(name => screen(program).contains("Bloc {name}"))
  })
}

test "a bloc that moves during a review isn't acknowledged by it" with scenarios {
  with_folder(Town {}, () => {
    write_file(feed_path, harbour_report(1, uncounted: 20) + harbour_report(2, uncounted: 10))
    program = start()
    press(program, "cA", "No changes waiting")

    io.append_lines(feed_path, harbour_report(3, uncounted: 20))
    wait_for(program, "SAFE SEAT WITHDRAWN  2 changes waiting")
    press(program, "c", "Bloc Centre  SAFE SEAT WITHDRAWN")
    expect screen(program).contains("safe 3→2")

    io.append_lines(feed_path, harbour_report(4, uncounted: 0))
    wait_for(program, "Newer changes have come in")
    press(program, "A", "4 changes waiting")
    press(program, "c", "4 changes to review")
    expect screen(program).lines().map(line => Text(line.trim()))[4..12] == [
      "Harbour",
      "OAK safe 1→2",
      "Bloc Left",
      "seats 3, safe 3, at most 4→3; safe majority",
      "Bloc Centre",
      "seats 3, safe 2→3, at most 3; majority for now→safe majority",
      "Bloc Oak",
      "seats 2, safe 1→2, at most 2; out of reach",
    ]
  })
}

test "a bloc alone holds up a snapshot, and its acknowledgement outlasts a restart" with scenarios {
  with_folder(Town {}, () => {
    write_file(feed_path, harbour_report(1, uncounted: 20))
    program = start()
    press(program, "cA", "Acknowledged 4 changes.")

    // The screen hasn't read this report yet when s is pressed.
    io.append_lines(feed_path, harbour_report(2, uncounted: 10))
    press(program, "s", "Not saved: changes are waiting")
    press(program, "c", "1 change to review")
    expect screen(program).contains("Bloc Centre") and saved_snapshots().is_empty()

    press(program, "as", "Saved snapshots/")
    expect saved_snapshots().map(saved => outlooks(saved.blocs))
      == [["Left 3/3/4 safe majority", "Centre 3/3/3 safe majority", "Oak 2/1/2 out of reach"]]

    wait_for(restart(program), "No changes waiting")
  })
}

const centre_town = Town { blocs: [centre] }

fn seats_and_safe(district: DistrictResult) -> List<(Int, Int)> {
  district.parties.map(own => (Int(own.seats), Int(own.safe)))
}

test "a report with no figure can move a bloc alone, and is saved with its figure" with scenarios {
  with_folder(centre_town, () => {
    program = start_harbour()
    io.append_lines(feed_path, harbour_report(2, [48, 32, 40], uncounted: none))
    wait_for(program, "1 change waiting")
    press(program, "\r", "Report 2: 120 counted, at most 10 uncounted.")
    press(program, "c", "1 change to review")
    expect screen(program).contains("Bloc Centre")

    saved = publish(program)
    expect saved.districts[0].report
      == Progress { number: 2, last_correction: none, counted: 120, uncounted: 10 }
    expect seats_and_safe(saved.districts[0]) == [(2, 2), (1, 1), (2, 1)]
    expect outlooks(saved.blocs) == ["Centre 3/3/3 safe majority"]
  })
}

test "reports with no figure finish a count, and a late copy of one is ignored" with scenarios {
  with_folder(centre_town, () => {
    var program = start_harbour()
    second = harbour_report(2, [48, 32, 40], uncounted: none)
    io.append_lines(feed_path, second)
    wait_for(program, "1 change waiting")
    press(program, "cA", "No changes waiting")

    io.append_lines(feed_path, harbour_report(3, [52, 35, 43], uncounted: none))
    wait_for(program, "100%")
    wait_for(program, "● 5 safe")
    press(program, "cA", "No changes waiting")

    io.append_lines(feed_path, second)
    if each(false, true) { program = restart(program) }

    wait_for_next_read()
    expect screen(program).contains("No changes waiting")
    expect publish(program).districts[0].report
      == Progress { number: 3, last_correction: none, counted: 130, uncounted: 0 }
  })
}

test "a figure that's given sets the ballots for the reports after it" with scenarios {
  with_folder(centre_town, () => {
    program = start_harbour()
    io.append_lines(feed_path, harbour_report(2, [48, 30, 42], uncounted: 4))
    io.append_lines(feed_path, harbour_report(3, [49, 31, 43], uncounted: none))
    expect publish(program).districts[0].report
      == Progress { number: 3, last_correction: none, counted: 123, uncounted: 1 }
  })
}

test "a correction with no figure can withdraw a safe seat" with scenarios {
  with_folder(centre_town, () => {
    program = start_harbour()
    io.append_lines(feed_path, harbour_report(2, [40, 29, 37], uncounted: none))
    wait_for(program, "SAFE SEAT WITHDRAWN")
    press(program, "c", "Harbour  SAFE SEAT WITHDRAWN")
    expect screen(program).contains("corrected by report 2; ASH safe 2→1")

    saved = publish(program)
    expect saved.districts[0].report
      == Progress { number: 2, last_correction: 2, counted: 106, uncounted: 24 }
    expect outlooks(saved.blocs) == ["Centre 3/2/4 majority for now"]
  })
}

test "other districts and refused lines play no part in a figure" with scenarios {
  with_folder(Town { ..plain_town, blocs: [centre] }, () => {
    program = start_harbour()
    hill_report = full_report("Hill", 1, [10, 10, 5], uncounted: 500)
    refused = harbour_report(2, uncounted: 0).replace("OAK", "FIR")
    io.append_lines(
      feed_path,
      hill_report + refused + harbour_report(2, [48, 32, 40], uncounted: none),
    )
    wait_for(program, "2 of 2 districts")
    press(program, "c", "Harbour, report 2: FIR isn't on the ballot")
    expect publish(program).districts[0].report
      == Progress { number: 2, last_correction: none, counted: 120, uncounted: 10 }
  })
}

test "a bad figure, or too many votes with none, is refused and calls no seat" with scenarios {
  with_folder(centre_town, () => {
    program = start_harbour()
    for figure in ["null", "-1", `"10"`] {
      line = harbour_report(2, [48, 32, 40], uncounted: 10)
      io.append_lines(feed_path, line.replace("10", figure))
    }

    io.append_lines(feed_path, harbour_report(2, [52, 35, 44], uncounted: none))
    wait_for(program, "4 changes waiting")
    press(program, "c", "4 changes to review")
    expect screen(program).count("refused: ") == 4

    saved = publish(program)
    expect_first_report(saved)
    expect outlooks(saved.blocs) == ["Centre 3/2/3 majority for now"]
  })
}

fn expect_first_report(saved: SavedSnapshot) {
  expect saved.districts[0].report
    == Progress { number: 1, last_correction: none, counted: 110, uncounted: 20 }
  expect seats_and_safe(saved.districts[0]) == [(2, 2), (1, 1), (2, 1)]
}

test "a line with no figure and an unknown field is refused, and calls no seat" with scenarios {
  (name, value) = each(("uncouted", "500"), ("Uncounted", "500"), ("time", `"21:04"`))
  with_folder(plain_town, () => {
    program = start_harbour()
    io.append_lines(
      feed_path,
      with_field(harbour_report(2, [52, 35, 43], uncounted: none), "\"{name}\": {value}"),
    )
    wait_for(program, "1 change waiting")
    press(program, "c", "refused: Harbour, report 2")
    expect screen(program).contains(name)
    expect_first_report(publish(program))

    full = harbour_report(2, [52, 35, 43], uncounted: 500)
    io.append_lines(feed_path, with_field(full, `"time": "21:04"`))
    saved = publish(program)
    expect saved.districts[0].report
      == Progress { number: 2, last_correction: 2, counted: 130, uncounted: 500 }
    expect saved.districts[0].safe() == 0
  })
}

test "no figure is worked out across a missing report, until that has come" with scenarios {
  with_folder(plain_town, () => {
    program = start_harbour()
    third = harbour_report(3, [52, 35, 43], uncounted: none)
    io.append_lines(feed_path, third)
    wait_for(program, "1 change waiting")
    press(program, "c", "refused: Harbour, report 3: it needs uncounted")
    expect_first_report(publish(program))

    io.append_lines(feed_path, harbour_report(2, [48, 32, 40], uncounted: 500))
    expect publish(program).districts[0].report
      == Progress { number: 2, last_correction: 2, counted: 120, uncounted: 500 }

    io.append_lines(feed_path, third)
    saved = publish(program)
    expect saved.districts[0].report
      == Progress { number: 3, last_correction: 2, counted: 130, uncounted: 490 }
    expect saved.districts[0].safe() == 0 and saved.refused_numbers() == [2]
  })
}

test "after a refused report the next needs a figure, though a repeat never does" with scenarios {
  with_folder(plain_town, () => {
    program = start_harbour()
    refused = harbour_report(2, uncounted: 0).replace("OAK", "FIR")
    io.append_lines(feed_path, refused + harbour_report(3, [48, 32, 40], uncounted: none))
    expect_first_report(publish(program))

    io.append_lines(feed_path, harbour_report(7, [48, 32, 40], uncounted: 10))
    expect publish(program).districts[0].report?.number == 7

    eighth = harbour_report(8, [52, 35, 43], uncounted: none)
    io.append_lines(feed_path, eighth)
    saved = publish(program)
    expect saved.districts[0].report
      == Progress { number: 8, last_correction: none, counted: 130, uncounted: 0 }
    expect saved.districts[0].safe() == 5 and saved.refused_numbers() == [2, 3]

    io.append_lines(feed_path, harbour_report(1, [44, 29, 37], uncounted: none) + eighth)
    wait_for_next_read()
    expect screen(program).contains("No changes waiting") and publish(program) == saved
  })
}

test "while election.json is changed, the screen warns and saves no snapshot" with scenarios {
  with_folder(plain_town, () => {
    program = start_harbour()
    mended = plain_town.json().replace(`"seats": 5`, `"seats": 9`)
    write_file(election_path, mended)
    press(program, "s", "Not saved")
    expect screen(program).contains(restart_warning) and saved_snapshots().is_empty()

    write_file(election_path, plain_town.json())
    expect becomes_true(1s, () => not screen(program).contains(restart_warning))
    press(program, "s", "Saved snapshots/")

    write_file(election_path, mended)
    restarted = restart(program)
    press(restarted, "c", "1 change to review")
    expect screen(restarted).contains("Harbour")
    expect publish(restarted).districts[0].parties.map(own => own.seats) == [4, 2, 3]
  })
}

// Some of these mean the same election, or are as long as its text, but each has other text.
type ElectionFile = original | other_seats | extra_newline | half_written | missing | denied

fn ElectionFile.put_in_place(self) {
  main_host().edit_disk(disk => disk.denied = [])
  text = plain_town.json()
  match self {
    :original => write_file(election_path, text)
    :other_seats => write_file(election_path, text.replace(`"seats": 5`, `"seats": 9`))
    :extra_newline => write_file(election_path, "{text}\n")
    :half_written => write_file(election_path, text.first_bytes(text.size / 2))
    :missing => io.remove(election_path)
    :denied => main_host().edit_disk(disk => disk.denied = [election_path])
  }
}

type ElectionStep = put(ElectionFile) | report | wait | save | restart
type ElectionSteps = List<ElectionStep> where it.size <= 10

test "a snapshot is saved just when election.json is as it was at the start" (steps: ElectionSteps)
    with scenarios {
  with_folder(plain_town, () => {
    var program = start_harbour(), reports = 1, published = List<Int>()
    var on_disk: ElectionFile = :original, at_start: ElectionFile = :original
    for step in steps + [:save, :wait] {
      match step {
        :put(file) => {
          file.put_in_place()
          on_disk = file
        }
        :report => {
          reports += 1
          io.append_lines(feed_path, harbour_report(reports, uncounted: 20))
        }
        :wait => {
          wait_for_next_read()
          expect screen(program).contains(restart_warning) == (on_disk != at_start)
          press(program, "\r", "Report {reports}:")
        }
        :save => {
          program.type_text("s")
          if on_disk == at_start { published.push(reports) }
        }
        :restart => if on_disk is :original | :other_seats | :extra_newline {
          (program, at_start) = (restart(program), on_disk)
          if screen(program).contains("1 change waiting") { press(program, "cA", "No changes") }
        }
      }

      wait_for_answer()
      expect saved_snapshots().map(saved => saved.districts[0].report?.number else 0) == published
    }
  })
}

// Makes the folder afresh, with a change waiting in Harbour and another in Hill.
fn make_town_folder() {
  hill_report = full_report("Hill", 1, [10, 10, 5], uncounted: 500)
  io.make_folders("night")
  write_file(election_path, plain_town.json())
  write_file(feed_path, harbour_report(1, uncounted: 20) + hill_report)
}

test "a screen whose folder has been replaced says so, and saves nothing there" with scenarios {
  with_folder(plain_town, () => {
    write_file(feed_path, harbour_report(1, uncounted: 20))
    first = start()
    io.remove_tree("night")
    make_town_folder()
    second = start()
    press(second, "ca", "Acknowledged 1 change.")

    wait_for(first, "2 changes waiting")
    press(first, "c\x1b[Ba", "Not acknowledged")
    expect screen(first).contains(restart_warning)
    press(first, "s", "Not saved")

    first.signal(:kill)
    restarted = restart(second)
    press(restarted, "c", "1 change to review")
    expect screen(restarted).contains("Hill") and saved_snapshots().is_empty()
  })
}

fn acknowledged_districts() -> List<Text> {
  saved = read_file(acknowledged_path) else return []
  json.decode_saved<Acknowledged>(saved).calls.keys()
}

test "whenever and however its folder is replaced, a screen erases no other's acknowledgement"
    with scenarios {
  (is_moved, operation) = (each(false, true), each(1..=40))
  with_folder(plain_town, () => {
    make_town_folder()
    first = start()
    press(first, "c\x1b[B", "2 changes to review")
    (_, second) = sim.pause_at_file_operation(
      operation,
      1m,
      () => {
        first.type_text("a")
        _ = becomes_true(10s, () => screen(first).lower_ascii().contains("acknowledged"))
      },
      _ => {
        if is_moved { io.rename("night", "rehearsal") } else { io.remove_tree("night") }
        make_town_folder()
        press(start(), "ca", "Acknowledged 1 change.")
      },
    )

    if operation == 40 { expect second is none }  // So no operation was left out.
    _ = tasks.sleep(1s)
    expect acknowledged_districts() == [if second is none { "Hill" } else { "Harbour" }]
  })
}

test "a screen whose folder has been replaced saves no snapshot, though nothing is waiting"
    with scenarios {
  with_folder(plain_town, () => {
    make_town_folder()
    program = start()
    press(program, "cA", "No changes waiting")
    if each(false, true) { io.rename("night", "rehearsal") } else { io.remove_tree("night") }
    make_town_folder()
    press(program, "s", "Not saved")
    expect screen(program).contains(restart_warning) and saved_snapshots().is_empty()
  })
}

test "a correction isn't covered by the acknowledgement of another with its number" with scenarios {
  with_folder(plain_town, () => {
    var program = start_harbour()
    first = harbour_report(1, uncounted: 20)
    io.append_lines(feed_path, harbour_report(2, [44, 28, 37], uncounted: 20))
    wait_for(program, "1 change waiting")
    press(program, "cA", "No changes waiting")

    write_file(feed_path, first)
    wait_for(program, "1 change waiting")
    io.append_lines(feed_path, harbour_report(2, [44, 29, 35], uncounted: 20))
    for _ in 0..2 {
      press(program, "s", "Not saved: changes are waiting")
      press(program, "c", "corrected by report 2")
      expect saved_snapshots().is_empty()
      program = restart(program)
    }

    expect publish(program).districts[0].report?.counted == 108
    wait_for(restart(program), "No changes waiting")
  })
}
