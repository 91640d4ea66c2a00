// What happens when election.json changes under a running screen.
import io
import server/scenarios { becomes_true, main_host, write_file }
import ../main {
  election_path, feed_path, press, publish, restart, restart_warning, saved_snapshots, screen,
  start, start_harbour, wait_for, wait_for_answer, wait_for_next_read, with_folder,
}
import ../samples { harbour_report, plain_town }

with scenarios

// Some of these mean the same election, or are as long as its text, but each has other text.
type ElectionFile = original | other_seats | extra_newline | half_written | missing | denied

fn ElectionFile.put_in_place(self) {
  main_host().edit_disk(disk => disk.denied = [])
  text = plain_town.json()
  match self {
    :original => write_file(election_path, text)
    :other_seats => write_file(election_path, text.replace(`"seats": 5`, `"seats": 9`))
    :extra_newline => write_file(election_path, "{text}\n")
    :half_written => write_file(election_path, text.first_bytes(text.size / 2))
    :missing => io.remove(election_path)
    :denied => main_host().edit_disk(disk => disk.denied = [election_path])
  }
}

test "while election.json is changed, the screen warns and saves no snapshot" {
  with_folder(plain_town, () => {
    program = start_harbour()
    mended = plain_town.json().replace(`"seats": 5`, `"seats": 9`)
    write_file(election_path, mended)
    press(program, "s", "Not saved")
    expect screen(program).contains(restart_warning) and saved_snapshots().is_empty()

    write_file(election_path, plain_town.json())
    expect becomes_true(1s, () => not screen(program).contains(restart_warning))
    press(program, "s", "Saved snapshots/")

    write_file(election_path, mended)
    restarted = restart(program)
    press(restarted, "c", "1 change to review")
    expect screen(restarted).contains("Harbour")
    expect publish(restarted).districts[0].parties.map(own => own.seats) == [4, 2, 3]
  })
}

test "while election.json is changed, a change can still be acknowledged" {
  with_folder(plain_town, () => {
    write_file(feed_path, harbour_report(1, uncounted: 20))
    program = start()
    ElectionFile.extra_newline.put_in_place()
    wait_for(program, "This screen needs restarting: election.json has changed.")
    press(program, "cA", "Acknowledged 1 change.")
    press(program, "s", "Not saved: this screen is out of date.")
    expect saved_snapshots().is_empty()

    restarted = restart(program)
    expect screen(restarted).contains("No changes waiting")
    press(restarted, "s", "Saved snapshots/")
    expect saved_snapshots().size == 1
  })
}

test "if election.json can't be read, the warning says why" {
  with_folder(plain_town, () => {
    program = start()
    ElectionFile.missing.put_in_place()
    wait_for(program, "This screen needs restarting: can't read night/election.json: no such file")
  })
}

type ElectionStep = put(ElectionFile) | report | wait | save | restart
type ElectionSteps = List<ElectionStep> where it.size <= 10

test "a snapshot is saved just when election.json is as it was at the start" (
  steps: ElectionSteps,
) {
  with_folder(plain_town, () => {
    var program = start_harbour(), reports = 1, published = List<Int>()
    var on_disk: ElectionFile = :original, at_start: ElectionFile = :original
    for step in steps + [:save, :wait] {
      match step {
        :put(file) => {
          file.put_in_place()
          on_disk = file
        }
        :report => {
          reports += 1
          io.append_lines(feed_path, harbour_report(reports, uncounted: 20))
        }
        :wait => {
          wait_for_next_read()
          expect screen(program).contains(restart_warning) == (on_disk != at_start)
          press(program, "\r", "Report {reports}:")
        }
        :save => {
          program.type_text("s")
          if on_disk == at_start { published.push(reports) }
        }
        :restart => if on_disk is :original | :other_seats | :extra_newline {
          (program, at_start) = (restart(program), on_disk)
          if screen(program).contains("1 change waiting") { press(program, "cA", "No changes") }
        }
      }

      wait_for_answer()
      expect saved_snapshots().map(saved => saved.districts[0].report?.number else 0) == published
    }
  })
}
