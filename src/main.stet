// Breakfast on the Cliff
//
// Runs the game on the terminal, and prints the score when the player quits.
import cli
import io
import screen_io { ScreenIo }
import terminal
import extra/term_ui as ui
import ./app { App }
import ./report
import ./view

// Make breakfast on a hanging cot, by tilting it with your own weight.
data Options {
  morning: u32?,  // a number that fixes the layout and what Sam does
  climb: Bool,    // play five breakfasts in a row, starting with that morning
}

Options is cli.Cli { morning as "MORNING" }

// A random morning's number is below this, so that it's short enough to pass on.
const random_mornings = 100_000

// How long the program has to finish after a signal such as SIGTERM.
const time_to_stop = 5s

// Takes over the terminal, runs the view until it ends, and then puts the terminal back.
fn run_on_screen(edit app: App) -> ui.Ending {
  (ending, received) = terminal.full_screen(time_to_stop, screen => with ScreenIo = screen.io() {
    has_colors = ScreenIo.palette() is :ansi256 | :true_color
    ui.run(edit app, (edit draft, edit provider) => with ui.View = edit provider {
      view.show(edit draft, has_colors)
    })
  })

  // If a signal stopped the program, it exits by that signal once main has returned.
  if received is some(signal) { Signals.exit_with_signal(signal) }
  ending
}

fn main() -> u8 {
  options = cli.read<Options>("breakfast") catch e { return cli.report(e) }
  morning = options.morning else u32(Random.below(random_mornings))
  var app = if options.climb { App.new_climb(morning) } else { App.new(morning) }
  ending = run_on_screen(edit app) catch e {
    return io.report(1, "breakfast: can't use the terminal: {e}")
  }

  Console.print(report.on_quitting(app))

  match ending {
    :quit => 0
    :interrupted => 130  // as a shell reports Ctrl-C
  }
}
