// What an acknowledgement covers, and that it lasts.
import io
import server/scenarios { main_host, read_file, write_file }
import ../main {
  acknowledged_path, feed_path, press, publish, restart, saved_snapshots, screen, start,
  start_harbour, wait_for, wait_for_next_read, with_folder,
}
import ../samples { Town, harbour_report, outlooks, plain_town, threshold_town }

with scenarios

test "acknowledgements outlast a crash" {
  with_folder(threshold_town, () => {
    write_file(feed_path, harbour_report(1, [700, 300, 0], uncounted: 100) + "hello\n")
    first = start()
    press(first, "cA", "Acknowledged 2 changes.")
    wait_for(restart(first), "No changes waiting")
  })
}

test "an acknowledgement that can't be saved doesn't count" {
  with_folder(threshold_town, () => {
    write_file(feed_path, harbour_report(1, [700, 300, 0], uncounted: 100))
    program = start()
    main_host().edit_disk(disk => disk.free_bytes = 0)
    press(program, "cA", "Not acknowledged")
    wait_for(program, "1 change waiting")
  })
}

const corrected_feed =
  harbour_report(1, uncounted: 20) + harbour_report(2, [44, 28, 37], uncounted: 20)

const correction_as_saved = `{"calls":{"Harbour":{"parties":{"ASH":{"seats":2,"safe":2},`
  + `"ELM":{"seats":1,"safe":1},"OAK":{"seats":2,"safe":1}},"last_correction":2,`
  + `"corrected_count":{"votes":{"ASH":44,"ELM":28,"OAK":37},"uncounted":20}}}}`

test "an acknowledged correction is saved with its number and figures" {
  with_folder(plain_town, () => {
    write_file(feed_path, corrected_feed)
    press(start(), "cA", "No changes waiting")
    expect read_file(acknowledged_path) == correction_as_saved
  })
}

test "a correction that an earlier run acknowledged isn't waiting" {
  with_folder(plain_town, () => {
    write_file(feed_path, corrected_feed)
    write_file(acknowledged_path, correction_as_saved)
    expect screen(start()).contains(each("1 of 2 districts", "No changes waiting"))
  })
}

test "a correction is the same whether its figure was worked out or given" {
  with_folder(plain_town, () => {
    first = harbour_report(1, uncounted: 20)
    write_file(feed_path, first + harbour_report(2, [44, 28, 37], uncounted: none))
    program = start()
    press(program, "\r", "109 counted, at most 21 uncounted")
    press(program, "cA", "No changes waiting")

    write_file(feed_path, first + harbour_report(2, [44, 28, 37], uncounted: 21))
    wait_for_next_read()
    expect screen(program).contains("No changes waiting")

    write_file(feed_path, first + harbour_report(2, [44, 28, 37], uncounted: 20))
    wait_for(program, "1 change waiting")
    press(program, "c", "1 change to review")
    expect screen(program).lines().map(line => Text(line.trim()))[4..7]
      == ["Harbour", "corrected by report 2", ""]
  })
}

test "a correction isn't covered by the acknowledgement of another with its number" {
  with_folder(plain_town, () => {
    var program = start_harbour()
    first = harbour_report(1, uncounted: 20)
    io.append_lines(feed_path, harbour_report(2, [44, 28, 37], uncounted: 20))
    wait_for(program, "1 change waiting")
    press(program, "cA", "No changes waiting")

    write_file(feed_path, first)
    wait_for(program, "1 change waiting")
    io.append_lines(feed_path, harbour_report(2, [44, 29, 35], uncounted: 20))
    for _ in 0..2 {
      press(program, "s", "Not saved: changes are waiting")
      press(program, "c", "corrected by report 2")
      expect saved_snapshots().is_empty()
      program = restart(program)
    }

    expect publish(program).districts[0].report?.counted == 108
    wait_for(restart(program), "No changes waiting")
  })
}

test "acknowledgements from before there were blocs load, and just the blocs wait" {
  with_folder(Town {}, () => {
    write_file(feed_path, harbour_report(1, uncounted: 20))
    write_file(
      acknowledged_path,
      `{"calls":{"Harbour":{"parties":{"ASH":{"seats":2,"safe":2},"ELM":{"seats":1,"safe":1},`
        + `"OAK":{"seats":2,"safe":1}}}},"refusals":[]}`,
    )

    program = start()
    press(program, "c", "3 changes to review")
    expect ["Left", "Centre", "Oak"].all(name => screen(program).contains("Bloc {name}"))
  })
}

test "a bloc that moves during a review isn't acknowledged by it" {
  with_folder(Town {}, () => {
    write_file(feed_path, harbour_report(1, uncounted: 20) + harbour_report(2, uncounted: 10))
    program = start()
    press(program, "cA", "No changes waiting")

    io.append_lines(feed_path, harbour_report(3, uncounted: 20))
    wait_for(program, "SAFE SEAT WITHDRAWN  2 changes waiting")
    press(program, "c", "Bloc Centre  SAFE SEAT WITHDRAWN")
    expect screen(program).contains("safe 3→2")

    io.append_lines(feed_path, harbour_report(4, uncounted: 0))
    wait_for(program, "Newer changes have come in")
    press(program, "A", "4 changes waiting")
    press(program, "c", "4 changes to review")
    expect screen(program).lines().map(line => Text(line.trim()))[4..12] == [
      "Harbour",
      "OAK safe 1→2",
      "Bloc Left",
      "seats 3, safe 3, at most 4→3; safe majority",
      "Bloc Centre",
      "seats 3, safe 2→3, at most 3; majority for now→safe majority",
      "Bloc Oak",
      "seats 2, safe 1→2, at most 2; out of reach",
    ]
  })
}

test "a bloc alone holds up a snapshot, and its acknowledgement outlasts a restart" {
  with_folder(Town {}, () => {
    write_file(feed_path, harbour_report(1, uncounted: 20))
    program = start()
    press(program, "cA", "Acknowledged 4 changes.")

    // The screen hasn't read this report yet when s is pressed.
    io.append_lines(feed_path, harbour_report(2, uncounted: 10))
    press(program, "s", "Not saved: changes are waiting")
    press(program, "c", "1 change to review")
    expect screen(program).contains("Bloc Centre") and saved_snapshots().is_empty()

    press(program, "as", "Saved snapshots/")
    expect saved_snapshots().map(saved => outlooks(saved.blocs))
      == [["Left 3/3/4 safe majority", "Centre 3/3/3 safe majority", "Oak 2/1/2 out of reach"]]

    wait_for(restart(program), "No changes waiting")
  })
}
