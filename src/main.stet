// slime
//
// Runs the game on the terminal until the player quits.
import cli
import io
import screen_io { ScreenIo }
import terminal
import extra/term_ui as ui
import ./app { App, CellarNumber }
import ./view

// The Slime Has the Key: herd a slime through grates with a lantern, until it drops the door key.
data Options {
  cellar: CellarNumber = 1,  // start in cellar N, from 1 to 8
}

Options is cli.Cli { cellar as "--cellar N" }

// How long the program has to finish after a signal such as SIGTERM.
const time_to_stop = 5s

// Takes over the terminal, runs the view until it ends, and then puts the terminal back.
fn run_on_screen(edit app: App) -> ui.Ending {
  (ending, received) = terminal.full_screen(time_to_stop, screen => with ScreenIo = screen.io() {
    palette = ScreenIo.palette()
    ui.run(edit app, (edit draft, edit provider) => with ui.View = edit provider {
      view.show(edit draft, palette)
    })
  })

  // If a signal stopped the program, it exits by that signal once main has returned.
  if received is some(signal) { Signals.exit_with_signal(signal) }
  ending
}

fn main() -> u8 {
  options = cli.read<Options>("slime") catch e { return cli.report(e) }
  var app = App.new(options.cellar, Random.below(Int.max_value()))
  ending = run_on_screen(edit app) catch e {
    return io.report(1, "slime: can't use the terminal: {e}")
  }

  match ending {
    :quit => 0
    :interrupted => 130  // as a shell reports Ctrl-C
  }
}
