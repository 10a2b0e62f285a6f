// These tests run the real main on a fake terminal. Time is simulated, so waiting takes no time.
import sockets { FakeSignals }
import system { FakeDisk, FakeEnv, FakeLog, FakeStdin, FakeStdout }
import unix { FakeTerminal }

const ranch_file = `
  {"name": "Mesa", "mounts": [
    {"name": "A1", "owner": "Ann", "east": 0, "north": 0},
    {"name": "B1", "owner": "Bo", "east": 5, "north": 0}
  ]}
  `

fn disk_with_ranch() -> FakeDisk {
  var disk = FakeDisk.new()
  disk.write_file("ranch.json", ranch_file)
  disk
}

with Env = FakeEnv { vars: Map(), arguments: ["watch", "ranch.json"] },
  Fs, Disk, FileInfo, FileControl = disk_with_ranch(),
  Log = FakeLog.new(),
  Signals = FakeSignals.new(),
  Stdin = FakeStdin { input: [], stays_open: true },
  Stdout, Console = FakeStdout.new(),
  Terminal = FakeTerminal.new()

test "q quits, and the terminal is put back" {
  // If the q were lost, the program would rightly keep running.
  run_as_written()
  Stdin.after(2s, "q")
  expect main() == 0 and Terminal.mode is :normal
  expect Stdout.out.contains("Mesa")
}

test "Ctrl-C isn't a success" {
  run_as_written()
  Stdin.after(1s, "\x03")
  expect main() == 130
}

test "the terminal is put back after SIGTERM" {
  run_as_written()  // If the signal were lost, the program would rightly keep running.
  Signals.after(1s, :term)
  _ = main()
  expect Terminal.mode is :normal and Signals.exit_signal == :term
}

test "it says so if there's no terminal" {
  Terminal.attached = false
  expect main() == 1 and Log.lines.any(line => line.contains("can't use the terminal"))
}

test "it says what's wrong with the ranch file" {
  Fs.write_file("ranch.json", `{"name": "Mesa", "mounts": []}`)
  Stdin.after(1s, "q")
  expect main() == 1 and Log.lines.any(line => line.contains("has no mounts"))
}
