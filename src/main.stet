// smear
//
// Shows why the stars smear on a ranch of remote telescopes.
import cli
import io
import screen_io { ScreenIo }
import terminal
import extra/term_ui as ui
import ./ranch { Ranch }
import ./view

// Shows whether gears, drift or wind are spoiling each telescope's exposures.
data Options { command: Command }

type Command =
  | watch(ranch: cli.File)  // show the mounts that RANCH lists

Options is cli.Cli { command as "COMMAND" }

type Failure { message: LogLine }

// How long the program has to finish after a signal such as SIGTERM.
const time_to_stop = 5s

fn load_ranch(path: Path) -> Ranch {
  bytes = io.read(path) catch e { fail Failure { message: "can't read the ranch file: {e}" } }
  Ranch.parse(bytes) catch e { fail Failure { message: "the ranch file isn't valid: {e}" } }
}

// Takes over the terminal, runs the view until it ends, and then puts the terminal back.
fn watch(ranch: Ranch) -> u8 {
  (ending, received) = terminal.full_screen(time_to_stop, screen => with ScreenIo = screen.io() {
    ui.run_without_undo((edit provider) => with ui.View = edit provider { view.show(ranch) })
  }) catch e {
    fail Failure { message: "can't use the terminal: {e}" }
  }

  // If a signal stopped the program, it exits by that signal once main has returned.
  if received is some(signal) { Signals.exit_with_signal(signal) }

  match ending {
    :quit => 0
    :interrupted => 130  // as a shell reports Ctrl-C
  }
}

fn run(command: Command) -> u8 {
  match command {
    :watch(ranch_file) => watch(load_ranch(ranch_file.path()))
  }
}

fn main() -> u8 {
  options = cli.read<Options>("smear") catch e { return cli.report(e) }
  run(options.command) catch failure { io.report(1, "smear: {failure.message}") }
}
