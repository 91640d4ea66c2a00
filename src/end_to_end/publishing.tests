// When a snapshot is saved, and that it's whole and shows one moment.
import io
import tasks
import server/scenarios { becomes_true, main_host, write_file }
import ../main {
  feed_path, press, published_districts, saved_snapshots, screen, start, start_harbour, wait_for,
  with_folder,
}
import ../samples { AnyReport, Town, harbour_report, numbered, threshold_town }

with scenarios

const harbour_town = Town { blocs: [] }
const changes_waiting = "Not saved: changes are waiting. Press c to review them."

// Returns the number of Harbour's report in each snapshot, and its counted and uncounted ballots.
fn published_reports() -> List<(Int, Int, Int)> {
  saved_snapshots().map(saved => {
    report = saved.districts[0].report else panic("Harbour has reported")
    (report.number, report.counted, report.uncounted)
  })
}

test "a snapshot waits for acknowledgement, and a later one leaves it alone" {
  with_folder(threshold_town, () => {
    first = harbour_report(1, [700, 300, 0], uncounted: 100)
    write_file(feed_path, first)
    program = start()
    press(program, "s", "Not saved: changes are waiting")
    expect saved_snapshots().is_empty()
    press(program, "cAs", "Saved snapshots/")

    // The screen hasn't read this correction yet when s is pressed.
    write_file(feed_path, first + harbour_report(2, [300, 700, 0], uncounted: 100))
    press(program, "s", "Not saved: changes are waiting")
    press(program, "cAs", "Saved snapshots/")
    expect saved_snapshots().map(saved => saved.totals.parties[0].seats) == [4, 1]
  })
}

test "a correction that comes just before s waits, and is published once it's acknowledged" {
  with_folder(harbour_town, () => {
    program = start_harbour()
    io.append_lines(feed_path, harbour_report(2, [44, 28, 37], uncounted: 20))
    press(program, "s", changes_waiting)
    press(program, "cAs", "Saved snapshots/")
    expect published_reports() == [(2, 109, 20)]
  })
}

test "a report that comes just before s, and makes no change, is published" {
  with_folder(harbour_town, () => {
    program = start_harbour()
    io.append_lines(feed_path, harbour_report(2, [45, 30, 37], uncounted: 18))
    press(program, "s", "Saved snapshots/")
    expect published_reports() == [(2, 112, 18)]
  })
}

test "a correction that comes just before s waits, even among hundreds of other changes" {
  with_folder(harbour_town, () => {
    program = start_harbour()
    correction = harbour_report(2, [44, 28, 37], uncounted: 20)
    io.append_lines(feed_path, correction + "oops\n".repeat(600))
    press(program, "s", changes_waiting)
    wait_for(program, "601 changes waiting")
    expect saved_snapshots().is_empty()
  })
}

test "a feed that's removed just before s isn't published" {
  with_folder(harbour_town, () => {
    program = start_harbour()
    io.remove(feed_path)
    press(program, "s", "Not saved: the feed can't be read.")
    expect saved_snapshots().is_empty()
  })
}

test "there's no snapshot without the feed, or room on the disk" {
  with_folder(threshold_town, () => {
    write_file(feed_path, harbour_report(1, [700, 300, 0], uncounted: 100))
    program = start()
    press(program, "cA", "Acknowledged")
    main_host().edit_disk(disk => disk.free_bytes = 0)
    press(program, "s", "Not saved")
    main_host().edit_disk(disk => _ = disk.files.swap_remove(feed_path))
    press(program, "s", "Not saved: the feed can't be read.")
    expect saved_snapshots().is_empty()
  })
}

test "whatever fails, a snapshot is whole, and is there if the screen said so" {
  with_folder(threshold_town, () => {
    write_file(feed_path, harbour_report(1, [700, 300, 0], uncounted: 100))
    program = start()
    simulate(() => {
      program.type_text("cAs")
      _ = becomes_true(3s, () => screen(program).contains("Saved"))
    })

    seats = saved_snapshots(skips_hidden: true).map(saved => saved.totals.parties[0].seats)
    expect seats == [4] or (seats.is_empty() and not screen(program).contains("Saved"))
  })
}

test "while reports pour in, each snapshot shows one moment of the feed" {
  with_folder(threshold_town, () => {
    lines = numbered(List.filled_by(4, at => AnyReport {
      is_harbour: at % 2 == 0,
      votes: [6 - at, 2, at],
      uncounted: 1,
    }))

    program = start()
    simulate(
      only: [],
      () => tasks.all(
        () => for line in lines {
          io.append_lines(feed_path, line)
          _ = tasks.sleep(100ms)
        },
        () => for _ in 0..4 {
          program.type_text("cAs")
          _ = tasks.sleep(100ms)
        },
      ),
    )

    // The simulator may have held up the writer or the screen, so the last word comes after both.
    _ = tasks.sleep(5s)
    program.type_text("cAs")
    _ = tasks.sleep(1s)

    moments = List.filled_by(
      lines.size + 1,
      size => published_districts(threshold_town.board(lines[..size])),
    )
    saved = saved_snapshots().map(taken => taken.districts)
    expect saved.all(districts => moments.has(districts)) and saved.last() == moments.last()
  })
}
