// inkfinder FOLDER
//
// Loads a shop's spreadsheets, and shows its recipes on the terminal until the printer quits.
import cli
import io
import screen_io { ScreenIo }
import terminal
import extra/term_ui as ui
import ./app { App }
import ./books { Books }
import ./notices
import ./view

// Finds the closest past ink mixes for a color. FOLDER holds inks.csv, recipes.csv, swatches.csv
// and tubs.csv. Recording a mix or keeping a leftover changes inks.csv and tubs.csv.
data Options { folder: cli.File }

Options is cli.Cli { folder as "FOLDER" }

// How long the program has to finish after a signal such as SIGTERM.
const time_to_stop = 5s

// Takes over the terminal, runs the view until it ends, and then puts the terminal back.
fn run_on_screen(edit app: App) -> ui.Ending {
  (ending, received) = terminal.full_screen(time_to_stop, screen => with ScreenIo = screen.io() {
    ui.run(edit app, (edit draft, edit provider) => with ui.View = edit provider {
      view.show(edit draft)
    })
  })

  // If a signal stopped the program, it exits by that signal once main has returned.
  if received is some(signal) { Signals.exit_with_signal(signal) }
  ending
}

fn main() -> u8 {
  options = cli.read<Options>("inkfinder") catch e { return cli.report(e) }
  loaded = Books.load(options.folder.path()) catch why {
    return io.report(1, "inkfinder: {notices.why_unread(why)}")
  }

  var app = App.new(loaded)
  ending = run_on_screen(edit app) catch e {
    return io.report(1, "inkfinder: can't use the terminal: {e}")
  }

  match ending {
    :quit => 0
    :interrupted => 130  // as a shell reports Ctrl-C
  }
}
