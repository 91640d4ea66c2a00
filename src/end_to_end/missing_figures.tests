// Reports that leave out `uncounted`, from the feed to a snapshot.
import io
import server/scenarios
import ../main {
  SavedSnapshot, feed_path, press, publish, restart, screen, start_harbour, wait_for,
  wait_for_next_read, with_folder,
}
import ../samples { Town, centre, full_report, harbour_report, outlooks, plain_town, with_field }
import ../snapshot { PublishedDistrict, PublishedReport }

with scenarios

const centre_town = Town { blocs: [centre] }

fn seats_and_safe(district: PublishedDistrict) -> List<(Int, Int)> {
  district.parties.map(own => (Int(own.seats), Int(own.safe)))
}

fn safe_seats(district: PublishedDistrict) -> Int { district.parties.sum(own => Int(own.safe)) }

fn expect_first_report(saved: SavedSnapshot) {
  expect saved.districts[0].report
    == PublishedReport { number: 1, last_correction: none, counted: 110, uncounted: 20 }
  expect seats_and_safe(saved.districts[0]) == [(2, 2), (1, 1), (2, 1)]
}

test "a report with no figure can move a bloc alone, and is saved with its figure" {
  with_folder(centre_town, () => {
    program = start_harbour()
    io.append_lines(feed_path, harbour_report(2, [48, 32, 40], uncounted: none))
    wait_for(program, "1 change waiting")
    press(program, "\r", "Report 2: 120 counted, at most 10 uncounted.")
    press(program, "c", "1 change to review")
    expect screen(program).contains("Bloc Centre")

    saved = publish(program)
    expect saved.districts[0].report
      == PublishedReport { number: 2, last_correction: none, counted: 120, uncounted: 10 }
    expect seats_and_safe(saved.districts[0]) == [(2, 2), (1, 1), (2, 1)]
    expect outlooks(saved.blocs) == ["Centre 3/3/3 safe majority"]
  })
}

test "reports with no figure finish a count, and a late copy of one is ignored" {
  with_folder(centre_town, () => {
    var program = start_harbour()
    second = harbour_report(2, [48, 32, 40], uncounted: none)
    io.append_lines(feed_path, second)
    wait_for(program, "1 change waiting")
    press(program, "cA", "No changes waiting")

    io.append_lines(feed_path, harbour_report(3, [52, 35, 43], uncounted: none))
    wait_for(program, "100%")
    wait_for(program, "● 5 safe")
    press(program, "cA", "No changes waiting")

    io.append_lines(feed_path, second)
    if each(false, true) { program = restart(program) }

    wait_for_next_read()
    expect screen(program).contains("No changes waiting")
    expect publish(program).districts[0].report
      == PublishedReport { number: 3, last_correction: none, counted: 130, uncounted: 0 }
  })
}

test "a figure that's given sets the ballots for the reports after it" {
  with_folder(centre_town, () => {
    program = start_harbour()
    io.append_lines(feed_path, harbour_report(2, [48, 30, 42], uncounted: 4))
    io.append_lines(feed_path, harbour_report(3, [49, 31, 43], uncounted: none))
    expect publish(program).districts[0].report
      == PublishedReport { number: 3, last_correction: none, counted: 123, uncounted: 1 }
  })
}

test "a correction with no figure can withdraw a safe seat" {
  with_folder(centre_town, () => {
    program = start_harbour()
    io.append_lines(feed_path, harbour_report(2, [40, 29, 37], uncounted: none))
    wait_for(program, "SAFE SEAT WITHDRAWN")
    press(program, "c", "Harbour  SAFE SEAT WITHDRAWN")
    expect screen(program).contains("corrected by report 2; ASH safe 2→1")

    saved = publish(program)
    expect saved.districts[0].report
      == PublishedReport { number: 2, last_correction: 2, counted: 106, uncounted: 24 }
    expect outlooks(saved.blocs) == ["Centre 3/2/4 majority for now"]
  })
}

test "other districts and refused lines play no part in a figure" {
  with_folder(Town { ..plain_town, blocs: [centre] }, () => {
    program = start_harbour()
    hill_report = full_report("Hill", 1, [10, 10, 5], uncounted: 500)
    refused = harbour_report(2, uncounted: 0).replace("OAK", "FIR")
    io.append_lines(
      feed_path,
      hill_report + refused + harbour_report(2, [48, 32, 40], uncounted: none),
    )
    wait_for(program, "2 of 2 districts")
    press(program, "c", "Harbour, report 2: FIR isn't on the ballot")
    expect publish(program).districts[0].report
      == PublishedReport { number: 2, last_correction: none, counted: 120, uncounted: 10 }
  })
}

test "a bad figure, or too many votes with none, is refused and calls no seat" {
  with_folder(centre_town, () => {
    program = start_harbour()
    for figure in ["null", "-1", `"10"`] {
      line = harbour_report(2, [48, 32, 40], uncounted: 10)
      io.append_lines(feed_path, line.replace("10", figure))
    }

    io.append_lines(feed_path, harbour_report(2, [52, 35, 44], uncounted: none))
    wait_for(program, "4 changes waiting")
    press(program, "c", "4 changes to review")
    expect screen(program).count("refused: ") == 4

    saved = publish(program)
    expect_first_report(saved)
    expect outlooks(saved.blocs) == ["Centre 3/2/3 majority for now"]
  })
}

test "a line with no figure and an unknown field is refused, and calls no seat" {
  (name, value) = each(("uncouted", "500"), ("Uncounted", "500"), ("time", `"21:04"`))
  with_folder(plain_town, () => {
    program = start_harbour()
    io.append_lines(
      feed_path,
      with_field(harbour_report(2, [52, 35, 43], uncounted: none), "\"{name}\": {value}"),
    )
    wait_for(program, "1 change waiting")
    press(program, "c", "refused: Harbour, report 2")
    expect screen(program).contains(name)
    expect_first_report(publish(program))

    full = harbour_report(2, [52, 35, 43], uncounted: 500)
    io.append_lines(feed_path, with_field(full, `"time": "21:04"`))
    saved = publish(program)
    expect saved.districts[0].report
      == PublishedReport { number: 2, last_correction: 2, counted: 130, uncounted: 500 }
    expect safe_seats(saved.districts[0]) == 0
  })
}

test "no figure is worked out across a missing report, until that has come" {
  with_folder(plain_town, () => {
    program = start_harbour()
    third = harbour_report(3, [52, 35, 43], uncounted: none)
    io.append_lines(feed_path, third)
    wait_for(program, "1 change waiting")
    press(program, "c", "refused: Harbour, report 3: it needs uncounted")
    expect_first_report(publish(program))

    io.append_lines(feed_path, harbour_report(2, [48, 32, 40], uncounted: 500))
    expect publish(program).districts[0].report
      == PublishedReport { number: 2, last_correction: 2, counted: 120, uncounted: 500 }

    io.append_lines(feed_path, third)
    saved = publish(program)
    expect saved.districts[0].report
      == PublishedReport { number: 3, last_correction: 2, counted: 130, uncounted: 490 }
    expect safe_seats(saved.districts[0]) == 0 and saved.refused_numbers() == [2]
  })
}

test "after a refused report the next needs a figure, though a repeat never does" {
  with_folder(plain_town, () => {
    program = start_harbour()
    refused = harbour_report(2, uncounted: 0).replace("OAK", "FIR")
    io.append_lines(feed_path, refused + harbour_report(3, [48, 32, 40], uncounted: none))
    expect_first_report(publish(program))

    io.append_lines(feed_path, harbour_report(7, [48, 32, 40], uncounted: 10))
    expect publish(program).districts[0].report?.number == 7

    eighth = harbour_report(8, [52, 35, 43], uncounted: none)
    io.append_lines(feed_path, eighth)
    saved = publish(program)
    expect saved.districts[0].report
      == PublishedReport { number: 8, last_correction: none, counted: 130, uncounted: 0 }
    expect safe_seats(saved.districts[0]) == 5 and saved.refused_numbers() == [2, 3]

    io.append_lines(feed_path, harbour_report(1, [44, 29, 37], uncounted: none) + eighth)
    wait_for_next_read()
    expect screen(program).contains("No changes waiting") and publish(program) == saved
  })
}
