// wave-them-on
//
// Runs the game on the terminal until the player quits.
import cli
import io
import screen_io { ScreenIo }
import terminal
import extra/term_ui as ui
import ./app { App }
import ./campaign { LevelNumber }
import ./view

// Wave Them onto the Bridge: a game of balancing heavy trucks on a continuous bridge.
data Options {
  level: LevelNumber = 1,  // start at this level
}

Options is cli.Cli { level as "-l --level N" }

// How long the program has to finish after a signal such as SIGTERM.
const time_to_stop = 5s

// Takes over the terminal, runs the view until it ends, and then puts the terminal back.
fn run_on_screen(edit app: App) -> ui.Ending {
  (ending, received) = terminal.full_screen(time_to_stop, screen => with ScreenIo = screen.io() {
    ui.run(edit app, (edit draft, edit provider) => with ui.View = edit provider {
      view.show(edit draft)
    })
  })

  // If a signal stopped the program, it exits by that signal once main has returned.
  if received is some(signal) { Signals.exit_with_signal(signal) }
  ending
}

fn main() -> u8 {
  options = cli.read<Options>("wave-them-on") catch e { return cli.report(e) }
  var app = App.new(options.level)
  if options.level == 1 { app.help = :playing }
  ending = run_on_screen(edit app) catch e {
    return io.report(1, "wave-them-on: can't use the terminal: {e}")
  }

  match ending {
    :quit => 0
    :interrupted => 130  // as a shell reports Ctrl-C
  }
}
