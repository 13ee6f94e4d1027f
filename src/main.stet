// hold-ladder FILE
//
// Shows the holds that FILE keeps, until the user quits.
import cli
import io
import screen_io { ScreenIo }
import system
import terminal
import zone { Zone }
import extra/term_ui as ui
import ./app { App }
import ./book_file { BookFile }
import ./floor { Day }
import ./keyboard { AltEscape }
import ./view

// Nothing is written but by the save that looks for a colleague's change first.
claim never uses files except [files.read, BookFile.save]

// Ranks the holds on a convention center's halls, and keeps them in FILE.
data Options { file: cli.File }

Options is cli.Cli { file as "FILE" }

// How long the program has to finish after a signal such as SIGTERM.
const time_to_stop = 5s

fn today(local: Zone) -> Day { local.to_local(Clock.now()).date.day_number() }

// Takes over the terminal, runs the view until it ends, and then puts the terminal back.
fn run_on_screen(edit state: App, local: Zone) -> ui.Ending {
  (ending, received) = terminal.full_screen(time_to_stop, screen => with ScreenIo = screen.io() {
    with ScreenIo = AltEscape {} {
      ui.run(edit state, view.options, (edit draft, edit provider) => with ui.View = edit provider {
        view.show(edit draft, today(local))
      })
    }
  })

  // If a signal stopped the program, it exits by that signal once main has returned.
  if received is some(signal) { Signals.exit_with_signal(signal) }
  ending
}

fn main() -> u8 {
  options = cli.read<Options>("hold-ladder") catch e { return cli.report(e) }
  local = zone.local(system.time_zone()) catch e { return io.report(2, "hold-ladder: {e}") }
  var state = App.open(options.file.path(), today(local)) catch e {
    return io.report(1, "hold-ladder: can't read the book: {e}")
  }

  ending = run_on_screen(edit state, local) catch e {
    return io.report(1, "hold-ladder: can't use the terminal: {e}")
  }

  match ending {
    :quit => 0
    :interrupted => 130  // as a shell reports Ctrl-C
  }
}
