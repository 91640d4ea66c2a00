// Starting and quitting, and what stops the program from starting.
import file_details
import io
import server/scenarios { CommandResult, run_command, write_file }
import ../main { acknowledged_path, election_path, start, with_folder }
import ../samples { Town, left, plain_town, threshold_town }

with scenarios

test "q quits, and Ctrl-C isn't a success" {
  (key, exit_code) = each(("q", 0), ("\x03", 130))
  with_folder(threshold_town, () => {
    program = start()
    program.type_text(key)
    expect program.wait_for_exit(1s) == exit_code
  })
}

test "it says why it can't start" {
  with_folder(threshold_town, () => {
    expect run_command("night").stderr.contains("can't use the terminal")
    expect run_command("day").stderr.contains("no such file or folder")

    write_file(election_path, threshold_town.json().replace("ELM", "ASH"))
    expect run_command("night") == CommandResult {
      exit_code: 1,
      stderr: "seatwatch: election.json: parties: ASH is there twice\n",
    }
  })
}

test "a bloc that's wrong stops the program from starting" {
  with_folder(Town { blocs: [left.replace("ELM", "FIR")] }, () => {
    expect run_command("night") == CommandResult {
      exit_code: 1,
      stderr: "seatwatch: election.json: the parties of bloc Left: there's no party FIR\n",
    }
  })
}

test "damaged acknowledgements aren't taken for none" {
  with_folder(threshold_town, () => {
    write_file(acknowledged_path, "\{")
    result = run_command("night")
    expect result.exit_code == 1 and result.stderr.contains("acknowledged.json")
  })
}

test "acknowledgements can't be a link, even to a file in the folder" {
  with_folder(plain_town, () => {
    write_file("night/other.json", "\{}")
    file_details.make_symlink("other.json", acknowledged_path)
    expect io.read_text(acknowledged_path) == "\{}"

    result = run_command("night")
    expect result.exit_code == 1 and result.stderr.contains("acknowledged.json")
  })
}

test "a second screen on the same folder is refused" {
  with_folder(threshold_town, () => {
    _ = start()
    expect run_command("night") == CommandResult {
      exit_code: 1,
      stderr: "seatwatch: another seatwatch is using that folder\n",
    }
  })
}
