// What the screen shows as the feed changes.
import server/scenarios { becomes_true, main_host, write_file }
import ../main { feed_path, screen, start, wait_for, with_folder }
import ../samples { harbour_report, threshold_town }

with scenarios

test "the screen follows the feed, through a correction" {
  with_folder(threshold_town, () => {
    program = start()
    wait_for(program, "0 of 2 districts")

    first = harbour_report(1, [900, 0, 0], uncounted: 100)
    write_file(feed_path, first)
    wait_for(program, "90%")
    write_file(feed_path, first + harbour_report(2, [300, 0, 0], uncounted: 100))
    wait_for(program, "75%")
  })
}

test "if the feed goes missing, the figures stay up with a warning" {
  with_folder(threshold_town, () => {
    write_file(feed_path, harbour_report(1, [900, 0, 0], uncounted: 100))
    program = start()
    main_host().edit_disk(disk => _ = disk.files.swap_remove(feed_path))
    wait_for(program, "Can't read the feed")
    expect screen(program).contains("90%")

    write_file(feed_path, harbour_report(1, [900, 0, 0], uncounted: 100))
    expect becomes_true(1s, () => not screen(program).contains("Can't read the feed"))
  })
}
