// seatwatch FOLDER
//
// Shows the seats of the election in FOLDER until the user quits.
import cli
import io
import screen_io { ScreenIo }
import system
import terminal
import extra/term_ui as ui
import ./election { Election }
import ./view { App }

// Turns partial vote counts into seats. FOLDER holds election.json.
data Options { folder: cli.File }

Options is cli.Cli { folder as "FOLDER" }

// How long the program has to finish after a signal such as SIGTERM.
const time_to_stop = 5s

type Failure { message: LogLine }

fn load_election(folder: Path) -> Election {
  source = io.read("{folder}/election.json") catch e { fail Failure { message: "{e}" } }
  Election.parse(source) catch e {
    fail Failure { message: "election.json: {system.unquoted_line(e.reason)}" }
  }
}

fn run(folder: Path) -> ui.Ending {
  var app = App { election: load_election(folder) }
  (ending, received) = terminal.full_screen(time_to_stop, screen => with ScreenIo = screen.io() {
    ui.run(edit app, (edit draft, edit provider) => with ui.View = edit provider {
      view.show(edit draft)
    })
  }) catch e {
    fail Failure { message: "can't use the terminal: {e}" }
  }

  // If a signal stopped the program, it exits by that signal once main has returned.
  if received is some(signal) { Signals.exit_with_signal(signal) }
  ending
}

fn main() -> u8 {
  options = cli.read<Options>("seatwatch") catch e { return cli.report(e) }
  ending = run(options.folder.path()) catch e { return io.report(1, "seatwatch: {e.message}") }
  match ending {
    :quit => 0
    :interrupted => 130  // as a shell reports Ctrl-C
  }
}
