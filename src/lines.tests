import ./helpers { at, guide }

fn lines_of(texts: [Text]) -> Lines {
  var lines = Lines.new()
  for text in texts { lines.add(text, 30s) }
  lines
}

test "of two middle times, the earlier has the night" {
  seconds = each([0, 1, 200_000, 200_001], [200_001, 0, 200_000, 1])
  dates = lines_of(seconds.map(second => guide(second).line())).dates()
  expect dates.has(at(0)) and not dates.has(at(200_000))
}

test "comments and unreadable lines have a number, and no say in the night" {
  unreadable: Text = "{at(-200_000)} park"
  lines = lines_of([
    "# Ann's",
    guide(0).line(),
    "",
    unreadable,
    unreadable,
    guide(-200_000).line(),
    "",
    guide(1).line(),
  ])
  expect lines.outside(lines.dates()) == Skipped { count: 1, line_number: 6, mistake: :other_night }
  expect lines.unreadable == Skipped { count: 2, line_number: 4, mistake: :bad_action }
}

test "a damaged shift of another night is only skipped" {
  lines = lines_of(["{at(-200_000)} slew 5s", "# M42", "{at(0)} slew 5s", guide(1).line()])
  expect lines.damaged_shifts(lines.dates()) == [3] and lines.outside(lines.dates())?.count == 1
}
