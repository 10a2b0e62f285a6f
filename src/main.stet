// smear
//
// Shows why the stars smear on a ranch of remote telescopes.
import cli
import io
import screen_io { ScreenIo }
import system
import terminal
import zone { Zone }
import extra/term_ui as ui
import ./demo
import ./feed { Feed }
import ./night { Night }
import ./ranch { Ranch }
import ./report
import ./screen/app { App, Scene }
import ./screen/source { Playback, Source }
import ./screen/view
import ./words

// Shows whether gears, drift or weather are spoiling each telescope's exposures.
data Options { command: Command }

type Command =
  | watch(ranch: cli.File, night: cli.File)   // follow the logs in the folder NIGHT
  | report(ranch: cli.File, night: cli.File)  // write each owner's breakdown in NIGHT/reports
  | demo(Demo)                                // watch a made-up night, sped up

data Demo {
  save: cli.File?,  // write its ranch file and logs in this folder instead
}

Demo is cli.Cli { save as "--save FOLDER" }

Options is cli.Cli { command as "COMMAND" }

type Failure { message: LogLine }

// How long the program has to finish after a signal such as SIGTERM.
const time_to_stop = 5s

// The demo opens partway into its night, so that there's something to see.
const demo_head_start = 70m

fn load_ranch(path: Path) -> Ranch {
  bytes = io.read(path) catch e { fail Failure { message: "can't read the ranch file: {e}" } }
  Ranch.parse(bytes) catch e { fail Failure { message: "the ranch file isn't valid: {e}" } }
}

fn local_zone() -> Zone {
  zone.local(system.time_zone()) catch e { fail Failure { message: "{e}" } }
}

// Reads all that the logs hold so far.
fn load_night(ranch: Ranch, folder: Path) -> (Night, Feed) {
  _ = io.list_names(folder) catch e {
    fail Failure { message: "can't read the night's folder: {e}" }
  }

  var night = Night.new(ranch)
  var feed = Feed.new(folder, night)
  feed.poll(edit night)
  (night, feed)
}

// The other owners still get their reports if a log can't be read.
fn write_reports(ranch: Ranch, folder: Path) -> u8 {
  var (night, feed) = load_night(ranch, folder)
  feed.finish(edit night)
  local = local_zone()
  report.save_all(folder, night, feed.errors, local) catch e {
    fail Failure { message: "can't save the reports: {e}" }
  }

  for mount, telescope in night.telescopes {
    if feed.errors[mount] is some(error) { io.print_error("smear: can't read a log: {error}") }
    for warning in words.warnings(telescope, local) {
      io.print_error("smear: {telescope.mount.name}.log: {warning}")
    }
  }

  Console.print("Wrote {report.owners(night).size.with_noun("report", "reports")}.")
  if feed.errors.all(error => error is none) { 0 } else { 1 }
}

fn save_demo(folder: Path) -> u8 {
  demo.save(folder, demo.ranch()) catch e { fail Failure { message: "can't save the demo: {e}" } }
  0
}

// Takes over the terminal, runs the view until it ends, and then puts the terminal back.
fn watch(take night: Night, take source: Source) -> u8 {
  var app = App.new()
  local = local_zone()
  (ending, received) = terminal.full_screen(time_to_stop, screen => with ScreenIo = screen.io() {
    // `ui.run` would copy the whole night for each event, and there's no unsaved work to protect.
    ui.run_without_undo((edit provider) => with ui.View = edit provider {
      source.drive(edit night)
      if ui.is_pressed(:char('w')) { app.notice = source.write_reports(night, local) }
      errors = source.errors(night)
      view.show(edit app, Scene { night, errors, local }, source.status(night))
    })
  }) catch e {
    fail Failure { message: "can't use the terminal: {e}" }
  }

  // If a signal stopped the program, it exits by that signal once main has returned.
  if received is some(signal) { Signals.exit_with_signal(signal) }

  match ending {
    :quit => 0
    :interrupted => 130  // as a shell reports Ctrl-C
  }
}

fn watch_demo() -> u8 {
  made_up = demo.ranch()
  var night = Night.new(made_up), player = demo.Player.new(made_up)
  player.advance(demo_head_start, edit night)
  watch(night, :demo(Playback { player }))
}

fn run(command: Command) -> u8 {
  match command {
    :watch(ranch_file, folder) => {
      (night, feed) = load_night(load_ranch(ranch_file.path()), folder.path())
      watch(night, :logs(feed))
    }
    :report(ranch_file, folder) => write_reports(load_ranch(ranch_file.path()), folder.path())
    :demo(Demo { save: some(folder) }) => save_demo(folder.path())
    :demo(Demo { save: none }) => watch_demo()
  }
}

fn main() -> u8 {
  options = cli.read<Options>("smear") catch e { return cli.report(e) }
  run(options.command) catch failure { io.report(1, "smear: {failure.message}") }
}
