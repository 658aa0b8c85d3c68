// let-the-cow-sleep [--seed N]
//
// Runs the game on the terminal until the player quits.
import cli
import io
import screen_io { ScreenIo }
import terminal
import extra/term_ui as ui
import ./app { App }
import ./view

// Wave traffic around a cow that's dozing in a junction.
data Options {
  seed: u32?,  // replay the rush hour with this number
}

Options is cli.Cli { seed as "--seed N" }

// A rush hour that's chosen at random has a number below this, which is easy to pass on.
const random_seeds = 100_000

// How long the program has to finish after a signal such as SIGTERM.
const time_to_stop = 5s

// Takes over the terminal, runs the view until it ends, and then puts the terminal back.
fn run_on_screen(edit app: App) -> ui.Ending {
  (ending, received) = terminal.full_screen(time_to_stop, screen => with ScreenIo = screen.io() {
    ui.run(
      edit app,
      // Otherwise Esc and a quick second key would be read as one key with Alt.
      ui.Options { uses_alt: false, uses_mouse: false },
      (edit draft, edit provider) => with ui.View = edit provider { view.show(edit draft) },
    )
  })

  // If a signal stopped the program, it exits by that signal once main has returned.
  if received is some(signal) { Signals.exit_with_signal(signal) }
  ending
}

fn main() -> u8 {
  options = cli.read<Options>("let-the-cow-sleep") catch e { return cli.report(e) }
  var app = App(if options.seed is some(seed) { Int(seed) } else { Random.below(random_seeds) })
  ending = run_on_screen(edit app) catch e {
    return io.report(1, "let-the-cow-sleep: can't use the terminal: {e}")
  }

  match ending {
    :quit => 0
    :interrupted => 130  // as a shell reports Ctrl-C
  }
}
