// How long the answer to a key stays up.
import tasks
import server/scenarios { write_file }
import ../main { feed_path, press, screen, start, with_folder }
import ../samples { harbour_report, threshold_town }

with scenarios

test "a snapshot that's refused again is said to be, even as the first notice runs out" {
  with_folder(threshold_town, () => {
    write_file(feed_path, harbour_report(1, [700, 300, 0], uncounted: 100))
    program = start()
    press(program, "s", "Not saved")
    _ = tasks.sleep(9500ms)
    program.type_text("s")
    _ = tasks.sleep(1s)
    expect screen(program).contains("Not saved")
  })
}

test "the answer to a key is up for ten seconds, whatever came before it" {
  pause = each(0s, 2s, 9s, 11s)
  (first_acknowledges, second_acknowledges) = (each(false, true), each(false, true))
  with_folder(threshold_town, () => {
    write_file(feed_path, "hello\n".repeat(3))
    program = start()
    program.type_text(if first_acknowledges { "ca" } else { "s" })
    _ = tasks.sleep(pause)

    program.type_text(if second_acknowledges { "ca" } else { "s" })
    answer = if second_acknowledges { "Acknowledged 1 change." } else { "Not saved" }
    _ = tasks.sleep(9500ms)
    expect screen(program).contains(answer)
    _ = tasks.sleep(1s)
    expect not screen(program).contains(answer)
  })
}
