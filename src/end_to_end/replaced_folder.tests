// What happens when the folder is removed or replaced under a running screen.
import io
import json
import sim
import tasks
import server/scenarios { becomes_true, read_file, write_file }
import ../changes { Acknowledged }
import ../main {
  acknowledged_path, election_path, feed_path, press, restart, restart_warning, saved_snapshots,
  screen, start, start_harbour, wait_for, with_folder,
}
import ../samples { full_report, harbour_report, plain_town }

with scenarios

// Makes the folder afresh, with a change waiting in Harbour and another in Hill.
fn make_town_folder() {
  hill_report = full_report("Hill", 1, [10, 10, 5], uncounted: 500)
  io.make_folders("night")
  write_file(election_path, plain_town.json())
  write_file(feed_path, harbour_report(1, uncounted: 20) + hill_report)
}

fn acknowledged_districts() -> List<Text> {
  saved = read_file(acknowledged_path) else return []
  json.decode_saved<Acknowledged>(saved).calls.keys()
}

test "a screen whose folder has been replaced says so, and saves nothing there" {
  with_folder(plain_town, () => {
    write_file(feed_path, harbour_report(1, uncounted: 20))
    first = start()
    io.remove_tree("night")
    make_town_folder()
    second = start()
    press(second, "ca", "Acknowledged 1 change.")

    wait_for(first, "2 changes waiting")
    press(first, "c\x1b[Ba", "Not acknowledged")
    expect screen(first).contains(restart_warning)
    press(first, "s", "Not saved")

    first.signal(:kill)
    restarted = restart(second)
    press(restarted, "c", "1 change to review")
    expect screen(restarted).contains("Hill") and saved_snapshots().is_empty()
  })
}

test "a screen whose folder has been replaced saves no snapshot, though nothing is waiting" {
  with_folder(plain_town, () => {
    make_town_folder()
    program = start()
    press(program, "cA", "No changes waiting")
    if each(false, true) { io.rename("night", "rehearsal") } else { io.remove_tree("night") }
    make_town_folder()
    press(program, "s", "Not saved")
    expect screen(program).contains(restart_warning) and saved_snapshots().is_empty()
  })
}

test "a screen whose own folder is moved back can save again" {
  with_folder(plain_town, () => {
    program = start_harbour()
    io.rename("night", "rehearsal")
    wait_for(program, "This screen needs restarting: its folder has been removed or replaced.")
    press(program, "s", "Not saved: this screen is out of date.")

    io.rename("rehearsal", "night")
    expect saved_snapshots().is_empty()
    expect becomes_true(1s, () => not screen(program).contains(restart_warning))
    press(program, "s", "Saved snapshots/")
    expect saved_snapshots().size == 1
  })
}

test "whenever and however its folder is replaced, a screen erases no other's acknowledgement" {
  (is_moved, operation) = (each(false, true), each(1..=40))
  with_folder(plain_town, () => {
    make_town_folder()
    first = start()
    press(first, "c\x1b[B", "2 changes to review")
    (_, second) = sim.pause_at_file_operation(
      operation,
      1m,
      () => {
        first.type_text("a")
        _ = becomes_true(10s, () => screen(first).lower_ascii().contains("acknowledged"))
      },
      _ => {
        if is_moved { io.rename("night", "rehearsal") } else { io.remove_tree("night") }
        make_town_folder()
        press(start(), "ca", "Acknowledged 1 change.")
      },
    )

    if operation == 40 { expect second is none }  // So no operation was left out.
    _ = tasks.sleep(1s)
    expect acknowledged_districts() == [if second is none { "Hill" } else { "Harbour" }]
  })
}
