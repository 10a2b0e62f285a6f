import ./helpers { dither, exposures, night_of, readings, worm }

test "a report gives the minutes, the likely cause and each loss" {
  // The worm goes bad as its third turn begins.
  motion = readings(0, 1800, second => if second < 800 { 0.0 } else { 5.0 * worm(second) })
  var night = night_of([exposures(9) + motion + [dither(10, 30s)], []])
  night.add_line(0, "oops")
  report = for_owner("Ann", night, [none, "M1.log: denied"], Zone.new_utc())
  expect report == `
    Mesa: the night's breakdown for Ann
    Sat 9 Jan 2027 02:00 to Sat 02:30 UTC

    M0: 12.8 usable minutes of 30.0 exposed
      Usable                12.8 min  ███████████
      Gears                 10.0 min  █████████
      Alignment (drift)      0.0 min
      Weather (wind)         0.0 min
      Unexplained            6.7 min  ██████
      Shifts and settling    0.5 min  █
      Not judged             0.0 min
      Gears seem to have cost the most.
      Warning: 1 line skipped, starting at line 1820: it doesn't begin with a time such as 2027-01-09T03:00:00Z

      At the last reading:
        worm (400 s): ±3.13" after 4 turns
        drift: RA -0.01" Dec +0.00" a minute

      Exposures that aren't counted as usable, with their length and smear:
        #5    02:13:20   3:20   1.54"  spoiled, cause unknown
        #6    02:16:40   3:20   1.54"  spoiled, cause unknown
        #7    02:20:00   3:20   1.54"  spoiled by a gear (worm)
        #8    02:23:20   3:20   1.54"  spoiled by a gear (worm)
        #9    02:26:40   3:20   1.54"  spoiled by a gear (worm)

    M1: no exposures
      Warning: can't read the log: M1.log: denied

    `
}

test "a gear isn't named as a fault, or given a size, before its third turn" {
  night = night_of([exposures(5) + readings(0, 1000, second => 5.0 * worm(second))])
  report = for_owner("Ann", night, [none], Zone.new_utc())
  expect report.contains("worm (400 s): 2 of 3 turns watched") and report.contains("too early")
  expect report.contains("Gears                  0.0 min") and not report.contains("by a gear")
}
