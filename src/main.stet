// seatwatch FOLDER
//
// Shows the seats of the election in FOLDER until the user quits.
import cli
import io
import screen_io { ScreenIo }
import terminal
import extra/term_ui as ui
import ./app { App }
import ./desk { Desk, keeps_last_read }
import ./folder { Failure, Folder, has_election_of }
import ./view

// Turns partial vote counts into seats. FOLDER holds election.json and reports.jsonl.
data Options { folder: cli.File }

Options is cli.Cli { folder as "FOLDER" }

// How long the program has to finish after a signal such as SIGTERM.
const time_to_stop = 5s

const time_between_reads = 500ms

// The claims on these functions would say little if there were a way around them.
claim never uses files except [
  files.read,
  Folder.open,
  Folder.save_acknowledged,
  Folder.save_snapshot,
]

claim never uses Folder.publish except [Folder.carry_out]
claim never uses Folder.save_snapshot except [Folder.publish]
claim never uses Folder.acknowledge except [Folder.carry_out]
claim never uses Folder.save_acknowledged except [Folder.acknowledge]
claim never uses App.acknowledge except [Folder.acknowledge]
claim never uses Desk.acknowledge except [App.acknowledge]
claim never uses Desk.read_feed except [Folder.read_feed]
claim never uses Desk.new except [Folder.load]

fn run_view(files: Folder, edit state: App) {
  if ui.every("feed", time_between_reads) { files.refresh(edit state) }
  if view.show(edit state) is some(command) { files.carry_out(command, edit state) }
}

fn run(path: Path) -> ui.Ending {
  files = Folder.open(path)
  watch(files, files.load())
}

// Runs the screen until it's told to stop.
fn watch(files: Folder, take first: App) -> ui.Ending {
  // Neither `files` nor the desk's election changes from here on.
  proved require has_election_of(files, first.desk)
  claim never uses Folder.open

  var state = first
  (ending, received) = terminal.full_screen(time_to_stop, screen => with ScreenIo = screen.io() {
    ui.run(edit state, (edit draft, edit provider) => {
      // No key or timer puts earlier figures back.
      claim keeps_last_read(old draft.desk, draft.desk)

      with ui.View = edit provider { run_view(files, edit draft) }
    })
  }) catch e {
    fail Failure { message: "can't use the terminal: {e}" }
  }

  // If a signal stopped the program, it exits by that signal once main has returned.
  if received is some(signal) { Signals.exit_with_signal(signal) }
  ending
}

fn main() -> u8 {
  options = cli.read<Options>("seatwatch") catch e { return cli.report(e) }
  ending = run(options.folder.path()) catch e { return io.report(1, "seatwatch: {e.message}") }
  match ending {
    :quit => 0
    :interrupted => 130  // as a shell reports Ctrl-C
  }
}
