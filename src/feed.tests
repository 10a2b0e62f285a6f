import system { FakeDisk }
import ./helpers { guide, night_of }

with Fs, Disk, FileInfo, FileControl = FakeDisk.new()

type Watch { night: Night, feed: Feed }

fn Watch.new() -> Watch {
  night = night_of([[], []])
  Watch { feed: Feed.new("logs", night), night }
}

// Returns the RA of each of the first mount's readings.
fn Watch.poll(edit self) -> List<F64> {
  @feed.poll(edit @night)
  @night.telescopes[0].log.readings.map(reading => F64(reading.ra))
}

fn lines(values: [F64]) -> Text {
  var text = ""
  for second, value in values { text.add("{guide(second, value).line()}\n") }
  text
}

test "a log is read once, wherever its writer pauses" {
  text = lines([1.25, 2.25, 3.25])
  pause = each(0..text.size)
  var watch = Watch.new()
  expect watch.poll().is_empty() and watch.feed.errors == [none, none]

  Fs.write_file("logs/M0.log", text[..pause])
  expect watch.poll().size == text[..pause].count("\n")

  io.open_to_write("logs/M0.log").add(text[pause..])
  expect watch.poll() == [1.25, 2.25, 3.25] and watch.poll().size == 3
  expect watch.night.telescopes[0].skipped() is none
}

test "a log that's rewritten or replaced is read again from its start" {
  var watch = Watch.new()
  Fs.write_file("logs/M0.log", lines([1.0, 2.0]))
  expect watch.poll() == [1.0, 2.0]

  io.open_to_write("logs/M0.log").write_at(0, lines([4.0, 5.0, 6.0]))
  expect watch.poll() == [4.0, 5.0, 6.0]

  io.save("logs/M0.log", lines([7.0]))
  expect watch.poll() == [7.0]
}

test "a replaced log is read again even if it ends as the old one did" {
  var watch = Watch.new()
  Fs.write_file("logs/M0.log", lines([1.0] + List.filled(9, 0.0)))
  expect watch.poll()[0] == 1.0

  io.save("logs/M0.log", lines([2.0] + List.filled(10, 0.0)))
  expect watch.poll()[0] == 2.0
}

test "half a line of the old log isn't joined to the new one" {
  var watch = Watch.new()
  Fs.write_file("logs/M0.log", lines([1.0]) + "2027-01-09T")
  expect watch.poll() == [1.0]

  io.save("logs/M0.log", lines([2.0]))
  expect watch.poll() == [2.0] and watch.night.telescopes[0].skipped() is none
}

test "a log that can't be read is reported, and the others go on" {
  var watch = Watch.new()
  Fs.write_file("logs/M0.log", lines([1.0]))
  io.make_folders("logs/M1.log")
  expect watch.poll() == [1.0] and watch.feed.errors[0] is none and watch.feed.errors[1] is not none

  io.remove("logs/M0.log")
  io.remove("logs/M1.log")
  expect watch.poll() == [1.0] and watch.feed.errors[0] is not none and watch.feed.errors[1] is none
}

test "a last line with no line break waits until the log is finished" {
  var watch = Watch.new()
  Fs.write_file("logs/M0.log", lines([1.0, 2.0]).trim())
  expect watch.poll() == [1.0]

  watch.feed.finish(edit watch.night)
  expect watch.poll() == [1.0, 2.0]
}
