// tunefree FOLDER
//
// Shows the queue of requests in FOLDER on the terminal until the manager quits.
import cli
import io
import screen_io { ScreenIo }
import system
import terminal
import zone { Zone }
import extra/term_ui as ui
import ./app { App }
import ./folder
import ./view

// Clears jingle requests against the promises already made. FOLDER has tunes.csv, regions.csv,
// industries.csv, contracts.csv and requests.csv. Decisions go in its register.csv, and summaries
// in its offers/.
data Options { folder: cli.File }

Options is cli.Cli { folder as "FOLDER" }

// How long the program has to finish after a signal such as SIGTERM.
const time_to_stop = 5s

// So the claims on these three functions cover every change to a file.
claim never uses files except [files.read, folder.load, folder.accept, folder.record]

// Takes over the terminal, runs the view until it ends, and then puts the terminal back.
fn run_on_screen(edit app: App, local: Zone) -> ui.Ending {
  (ending, received) = terminal.full_screen(time_to_stop, screen => with ScreenIo = screen.io() {
    ui.run(edit app, (edit draft, edit provider) => with ui.View = edit provider {
      view.show(edit draft, local.to_local(Clock.now()).date)
    })
  })

  // If a signal stopped the program, it exits by that signal once main has returned.
  if received is some(signal) { Signals.exit_with_signal(signal) }
  ending
}

fn main() -> u8 {
  options = cli.read<Options>("tunefree") catch e { return cli.report(e) }
  local = zone.local(system.time_zone()) catch e { return io.report(2, "tunefree: {e}") }
  var app = App.open(options.folder.path()) catch problems {
    for line in problems.lines { io.print_error("tunefree: {line}") }
    return 1
  }

  ending = run_on_screen(edit app, local) catch e {
    return io.report(1, "tunefree: can't use the terminal: {e}")
  }

  match ending {
    :quit => 0
    :interrupted => 130  // as a shell reports Ctrl-C
  }
}
