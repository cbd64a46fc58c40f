// fossils [NUMBER]
//
// Plays Branches and Missing Fossils on the terminal until the player quits.
import cli
import io
import screen_io { ScreenIo }
import terminal
import extra/term_ui as ui
import ./app { App }
import ./view

// Rearrange a family tree of fossils until it scores as well as their hidden history.
data Options {
  puzzle: u64?,  // the puzzle to play, or else one is picked at random
}

Options is cli.Cli { puzzle as "NUMBER" }

// A puzzle that's picked at random has a number that's short enough to pass on.
const random_puzzles = 1_000_000

// How long the program has to finish after a signal such as SIGTERM.
const time_to_stop = 5s

// Esc and a quick second key are read as Alt with that key, which no shortcut answers.
const input_options = ui.Options { uses_mouse: false, uses_alt: true }

// Takes over the terminal, runs the view until it ends, and then puts the terminal back. If the
// player ended it, the puzzle's number is left there, so that they can play it again.
fn run_on_screen(edit app: App) -> ui.Ending {
  (ending, received) = terminal.full_screen(time_to_stop, screen => with ScreenIo = screen.io() {
    ui.run(edit app, input_options, (edit draft, edit provider) => with ui.View = edit provider {
      view.show(edit draft)
    })
  })

  match received {
    some(signal) => Signals.exit_with_signal(signal)  // This takes effect once main has returned.
    none => Console.print("That was puzzle {app.game.number}.")
  }

  ending
}

fn main() -> u8 {
  options = cli.read<Options>("fossils") catch e { return cli.report(e) }
  var app = App.new(options.puzzle else u64(Random.below(random_puzzles)))
  app.act(:open_help)
  ending = run_on_screen(edit app) catch e {
    return io.report(1, "fossils: can't use the terminal: {e}")
  }

  match ending {
    :quit => 0
    :interrupted => 130  // as a shell reports Ctrl-C
  }
}
