// These tests run the real main on a fake terminal. Time is simulated, so waiting takes no time.
import sockets { FakeSignals }
import system { FakeDisk, FakeEnv, FakeLog, FakeStdin, FakeStdout }
import tasks
import unix { FakeStderr, FakeTerminal }
import extra/tui
import ./helpers { at, exposures, readings, start }

const ranch_file = `
  {"name": "Mesa", "mounts": [
    {"name": "A1", "owner": "Ann", "east": 0, "north": 0},
    {"name": "B1", "owner": "Bo", "east": 5, "north": 0}
  ]}
  `

fn disk_with_ranch() -> FakeDisk {
  var disk = FakeDisk.new()
  disk.write_file("ranch.json", ranch_file)
  events = exposures(1) + readings(0, 200, _ => 0.0)
  disk.write_file("night/A1.log", events.map(event => event.line()).join("\n"))
  disk
}

with Env = FakeEnv { vars: Map(), arguments: ["watch", "ranch.json", "night"] },
  Fs, Disk, FileInfo, FileControl = disk_with_ranch(),
  Log = FakeLog.new(),
  Signals = FakeSignals.new(),
  Stderr = FakeStderr {},
  Stdin = FakeStdin { input: [], stays_open: true },
  Stdout, Console = FakeStdout.new(),
  Terminal = FakeTerminal.new()

test "q quits, and the terminal is put back" {
  // If the q were lost, the program would rightly keep running.
  run_as_written()
  Stdin.after(2s, "q")
  expect main() == 0 and Terminal.mode is :normal
  expect Stdout.out.contains("Mesa")
}

test "Ctrl-C isn't a success" {
  run_as_written()
  Stdin.after(1s, "\x03")
  expect main() == 130
}

test "the terminal is put back after SIGTERM" {
  run_as_written()  // If the signal were lost, the program would rightly keep running.
  Signals.after(1s, :term)
  _ = main()
  expect Terminal.mode is :normal and Signals.exit_signal == :term
}

test "watch says so if there's no terminal" {
  Terminal.attached = false
  expect main() == 1 and Log.lines.any(line => line.contains("can't use the terminal"))
}

test "watch says what's wrong with the ranch file" {
  Fs.write_file("ranch.json", `{"name": "Mesa", "mounts": []}`)
  Stdin.after(1s, "q")
  expect main() == 1 and Log.lines.any(line => line.contains("has no mounts"))
}

fn saved_report(owner: Str) -> Text { io.read_text("night/reports/{owner}.txt") }

test "each owner gets a report on their own mounts" {
  Env.arguments = ["report", "ranch.json", "night"]
  expect main() == 0 and Stdout.out == "Wrote 2 reports.\n"
  expect saved_report("Ann").contains("A1: 3.3 usable minutes of 3.3")
  expect saved_report("Bo").contains("B1: no exposures")
  expect not saved_report("Ann").contains("B1") and not saved_report("Bo").contains("A1")
}

test "what's wrong in a log is printed, and isn't a failure" {
  Env.arguments = ["report", "ranch.json", "night"]
  Fs.write_file("night/B1.log", "oops\n{at(0)} dither 10s\n{at(5)} end\n{at(9)} end\n")
  expect main() == 0
  expect Stderr.bytes.utf8_lossy() == `
    smear: B1.log: 1 line skipped, starting at line 1: it doesn't begin with a time such as 2027-01-09T03:00:00Z
    smear: B1.log: 1 damaged shift took the usual settling time, at line 2
    smear: B1.log: 2 ends with no start, the first at 02:00:05

    `
}

test "a log that can't be read is a failure, but the reports are written" {
  Env.arguments = ["report", "ranch.json", "night"]
  io.make_folders("night/B1.log")
  expect main() == 1 and saved_report("Ann").contains("3.3 usable")
  expect saved_report("Bo").contains("can't read the log")
}

test "a full disk and a missing night are failures" {
  Env.arguments = ["report", "ranch.json", each("night", "nigth")]
  Fs.free_bytes = 0
  expect main() == 1 and Stdout.out.is_empty() and not Fs.is_folder("nigth")
}

// Returns what's on the terminal now.
fn screen() -> Text {
  var pane = tui.Pane.new(80, 24, 0)
  _ = pane.push(Stdout.out)
  pane.frame(0).text()
}

// Runs main for a minute, while `attend` does what it likes.
fn while_watching(attend: concurrent fn()) {
  run_as_written()
  Stdin.after(1m, "q")
  _ = tasks.all(() => { expect main() == 0 }, attend)
}

test "a log that appears while the screen is open is shown" {
  while_watching(() => {
    _ = tasks.sleep(5s)
    expect screen().contains("no log yet")

    events = [start(100)] + readings(100, 200, _ => 0.0)
    io.append_lines("night/B1.log", events.map(event => "{event.line()}\n").join(""))
    _ = tasks.sleep(2s)
    expect not screen().contains("no log yet") and screen().contains("0.00\" usable")
  })
}

test "the demo plays, and can be paused" {
  Env.arguments = ["demo"]
  Stdin.after(3050ms, " ")
  while_watching(() => {
    _ = tasks.sleep(30s)
    expect screen().contains("demo paused  03:11:00 UTC")
  })
}

test "w writes the reports, and says if it can't" {
  Fs.free_bytes = 0
  Stdin.after(1s, "w")
  Stdin.after(10s, "w")
  while_watching(() => {
    _ = tasks.sleep(2s)
    expect screen().contains("Can't save the reports")

    Fs.free_bytes = 1_000_000
    _ = tasks.sleep(10s)
    expect screen().contains("Wrote 2 reports") and saved_report("Bo").contains("B1: no exposures")
  })
}

fn header() -> Text { screen().cut('\n').0 }

test "the header says whether there are logs, and whether they're still being written" {
  io.remove("night/A1.log")
  (age, status) = each((5s, "live"), (3m, "logs ended"))
  while_watching(() => {
    _ = tasks.sleep(2s)
    expect header().contains("waiting for logs")

    io.append_lines("night/A1.log", "{Clock.now() - age} guide 0 0\n")
    _ = tasks.sleep(2s)
    expect header().contains("  {status}  ")
  })
}

test "f goes round the demo's speeds, and w has nowhere to write its reports" {
  Env.arguments = ["demo"]
  for index, key in ["f", "f", "f", "f", "w"] { Stdin.after(200ms * (index + 1), key) }
  Stdin.after(2s, "q")
  while_watching(() => {
    _ = tasks.sleep(100ms)
    for speed in [20, 120, 600, 1, 20] {
      expect header().contains("demo ×{speed}  ")
      _ = tasks.sleep(200ms)
    }

    expect screen().contains("The demo has no folder to write reports in.")
  })
}
