// other-line [--seed N]
//
// Runs the game on the terminal until the player quits.
import cli
import io
import screen_io { ScreenIo }
import terminal
import extra/term_ui as ui
import ./app { App }
import ./game { Game }
import ./view

// The Other Line Moves Faster: a game of checkout lines.
data Options {
  seed: u32?,  // play the evening that has this number
}

Options is cli.Cli { seed as "--seed N" }

// A seed that's chosen for the player is short enough to note down.
const fresh_seeds = 100_000

// How long the program has to finish after a signal such as SIGTERM.
const time_to_stop = 5s

// Takes over the terminal, runs the view until it ends, and then puts the terminal back.
fn run_on_screen(edit app: App) -> ui.Ending {
  (ending, received) = terminal.full_screen(time_to_stop, screen => with ScreenIo = screen.io() {
    ui.run(
      edit app,
      ui.Options { uses_mouse: false, uses_alt: false },
      (edit draft, edit provider) => with ui.View = edit provider { view.show(edit draft) },
    )
  })

  // If a signal stopped the program, it exits by that signal once main has returned.
  if received is some(signal) { Signals.exit_with_signal(signal) }
  ending
}

fn main() -> u8 {
  options = cli.read<Options>("other-line") catch e { return cli.report(e) }
  seed = options.seed else u32(Random.below(fresh_seeds))
  var app = App.new(Game.new(seed))
  app.show_rules()
  ending = run_on_screen(edit app) catch e {
    return io.report(1, "other-line: can't use the terminal: {e}")
  }

  match ending {
    :quit => 0
    :interrupted => 130  // as a shell reports Ctrl-C
  }
}
