// godwit [--ocean N]
//
// Runs the drill on the terminal until the student quits.
import cli
import io
import screen_io { ScreenIo }
import terminal
import extra/term_ui as ui
import ./app { App }
import ./cockpit
import ./flight { Flight }
import ./form { Form }
import ./ocean
import ./view

// Every heading, estimate and restatement comes through the form, so no screen can fly or log a
// number of its own.
claim never uses Flight.steer except [App.enter]
claim never uses Flight.log_estimate except [App.enter]
claim never uses Flight.restate except [App.enter]

// These are reached only through the functions whose claims say which key does each.
claim never uses App.enter except [cockpit.form_keys]
claim never uses Form.type_char except [cockpit.type_into]
claim never uses App.open_restatement except [cockpit.restate_key]
claim never uses App.retype_estimate except [cockpit.steering]
claim never uses Flight.retract_estimate except [App.retype_estimate]
claim never uses Flight.stop except [App.stop_early]

// A dead reckoning drill. Guide a godwit across an ocean without seeing where it really is.
data Options {
  ocean: u32?,  // fly this ocean, and not a random one
}

Options is cli.Cli { ocean as "--ocean N" }

// A random ocean has a short number, to be easy to pass on.
const random_oceans = 100_000

// How long the program has to finish after a signal such as SIGTERM.
const time_to_stop = 5s

// Takes over the terminal, runs the view until it ends, and then puts the terminal back.
fn run_on_screen(edit app: App) -> ui.Ending {
  (ending, received) = terminal.full_screen(time_to_stop, screen => with ScreenIo = screen.io() {
    ui.run(
      edit app,
      ui.Options { uses_mouse: false },
      (edit draft, edit provider) => with ui.View = edit provider { view.show(edit draft) },
    )
  })

  // If a signal stopped the program, it exits by that signal once main has returned.
  if received is some(signal) { Signals.exit_with_signal(signal) }
  ending
}

fn main() -> u8 {
  options = cli.read<Options>("godwit") catch e { return cli.report(e) }
  var app = App.new(ocean.invent(options.ocean else u32(Random.below(random_oceans))))
  ending = run_on_screen(edit app) catch e {
    return io.report(1, "godwit: can't use the terminal: {e}")
  }

  match ending {
    :quit => 0
    :interrupted => 130  // as a shell reports Ctrl-C
  }
}
