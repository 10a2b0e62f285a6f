fn action_of(words: Str) -> Action? { parse("2027-01-09T03:00:00Z {words}", 30s)?.event.action }

expect action_of("guide 0.5 -1.25") == Action.guide(0.5, -1.25)
expect action_of("guide\t+1  2\r") == Action.guide(1.0, 2.0)

test action_of {
  "start  # M42, red" => some(Action.start)
  "end"               => some(Action.end)
  "dither"            => some(Action.shift(:dither, 30s))
  "dither 7.5"        => some(Action.shift(:dither, 7500ms))
  "slew"              => some(Action.shift(:slew, 30s))
  "slew 0"            => some(Action.shift(:slew, 0s))
}

test "blank lines and comments hold no event" {
  expect parse(each("", "  \r", "# clear skies"), 30s) is none
}

test "a time may have an offset" {
  expect parse("2027-01-08T20:00:00-07:00 end", 30s) == parse("2027-01-09T03:00:00Z end", 30s)
}

test "a damaged line is refused, with the reason" {
  expect parse("03:00 start", 30s) fails :bad_time
  expect action_of(each("", "guide 1", "guide 1 2 3", "park", "end now")) fails :bad_action
  expect action_of(each("guide x 0", "guide 0 NaN", "guide 1e9 0")) fails :bad_offset
}

test "a shift is damaged if the rest of its line can't be read, and takes the usual time" {
  (kind, rest) = (each(ShiftKind.all), each("-1", "soon", "1e300", "10 s"))
  parsed = parse("2027-01-09T03:00:00Z {kind.name} {rest}", 7s)
  expect parsed?.event.action == :shift(kind, 7s) and parsed?.is_damaged == true
}

test "a shift with no time, or with a comment, isn't damaged" {
  words = each("dither", "slew # M42", "dither 10 # by hand")
  expect parse("2027-01-09T03:00:00Z {words}", 7s)?.is_damaged == false
}

test "an event reads back from its line" (ms: u32, ra: Arcseconds, dec: Arcseconds, settle: u16) {
  actions: List<Action> = [:guide(ra, dec), :start, :end, :shift(:slew, Duration.from_ms(settle))]
  for action in actions {
    event = Event { at: Moment.from_ms(ms), action }
    expect parse(event.line(), 30s) == Parsed { event }
  }
}

test "a line from Windows is read like any other" {
  expect parse("\u{feff}2027-01-09T03:00:00Z end\r", 30s)?.event.action == :end
}
