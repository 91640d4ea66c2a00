// These tests run the real main on a simulated machine, where waiting takes no time.
import extra/tui
import server/scenarios {
  CommandResult, HostProcess, becomes_true, run_command, start_command, write_file,
}
import ./samples { election_json }

fn with_folder(scene: fn()) {
  scenarios.run(main, autostart: false, files: [("night/election.json", election_json)], scene)
}

fn screen(program: HostProcess) -> Text {
  var pane = tui.Pane.new(80, 24, 0)
  _ = pane.push(program.terminal_output().bytes)
  pane.frame(0).text()
}

fn wait_for(program: HostProcess, text: Str) {
  _ = becomes_true(3s, () => screen(program).contains(text))
  expect screen(program).contains(text)
}

fn start() -> HostProcess {
  program = start_command("night", has_terminal: true)
  wait_for(program, "Test Assembly")
  program
}

test "q quits, and Ctrl-C isn't a success" with scenarios {
  (key, exit_code) = each(("q", 0), ("\x03", 130))
  with_folder(() => {
    program = start()
    program.type_text(key)
    expect program.wait_for_exit(1s) == exit_code
  })
}

test "it says why it can't start" with scenarios {
  with_folder(() => {
    expect run_command("night").stderr.contains("can't use the terminal")
    expect run_command("day").stderr.contains("no such file or folder")

    write_file("night/election.json", election_json.replace("GRN", "RED"))
    expect run_command("night") == CommandResult {
      exit_code: 1,
      stderr: "seatwatch: election.json: parties: RED is there twice\n",
    }
  })
}
