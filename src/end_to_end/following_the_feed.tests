// What the screen shows as the feed changes.
import server/scenarios { becomes_true, main_host, write_file }
import ../main { feed_path, press, saved_snapshots, screen, start, wait_for, with_folder }
import ../samples { harbour_report, plain_town, threshold_town }

with scenarios

test "the screen follows the feed, through a correction" {
  with_folder(threshold_town, () => {
    program = start()
    wait_for(program, "0 of 2 districts")

    first = harbour_report(1, [900, 0, 0], uncounted: 100)
    write_file(feed_path, first)
    wait_for(program, "90%")
    write_file(feed_path, first + harbour_report(2, [300, 0, 0], uncounted: 100))
    wait_for(program, "75%")
  })
}

test "if the feed goes missing, the figures stay up with a warning" {
  with_folder(threshold_town, () => {
    write_file(feed_path, harbour_report(1, [900, 0, 0], uncounted: 100))
    program = start()
    main_host().edit_disk(disk => _ = disk.files.swap_remove(feed_path))
    wait_for(program, "Can't read the feed")
    expect screen(program).contains("90%")

    write_file(feed_path, harbour_report(1, [900, 0, 0], uncounted: 100))
    expect becomes_true(1s, () => not screen(program).contains("Can't read the feed"))
  })
}

test "a feed that goes back, and ends in half a line, needn't hold up a snapshot" {
  with_folder(plain_town, () => {
    first = harbour_report(1, uncounted: 20)
    write_file(feed_path, first + harbour_report(2, [46, 31, 38], uncounted: 15))
    program = start()
    press(program, "cA", "No changes waiting")

    write_file(feed_path, first + `{"district": "Hi`)
    wait_for(program, "Waiting for the rest of line 2 of the feed.")
    expect screen(program).contains("No changes waiting")
    press(program, "s", "Saved snapshots/")
    expect saved_snapshots().map(saved => (saved.districts[0].report?.counted, saved.refused_lines))
      == [(110, [])]
  })
}
