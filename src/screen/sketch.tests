import ../helpers { at, padded }

fn star(seconds: Size, motion: fn(F64) -> (F64, F64)) -> List<Reading> {
  List.filled_by(seconds, second => {
    (ra, dec) = motion(F64(second))
    Reading { at: at(second), ra, dec }
  })
}

// Returns the columns and rows that a sketch reaches across, and how many dots it has.
fn measure(readings: [Reading]) -> (Int, Int, Int) {
  var frame = Frame.new((24, 12)), columns = Set<Int>(), rows = Set<Int>(), count = 0
  draw(edit frame, readings, 1.0, Style {})
  for row, line in frame.text().lines() {
    for column, char in line.char_list() {
      if char is not '⠁'..='⣿' { continue }
      columns.add(column)
      rows.add(row)
      count += u8.wrap(Int(char)).count_ones()
    }
  }

  (columns.size, rows.size, count)
}

test "a still star is round, and a drifting one is a streak along its drift" {
  (columns, rows, _) = measure(star(300, _ => (0.0, 0.0)))
  expect (columns - 2 * rows).abs() <= 1

  (ra_columns, ra_rows, _) = measure(star(300, second => (second / 70.0, 0.0)))
  expect ra_columns > 2 * columns and ra_rows <= rows

  (dec_columns, dec_rows, _) = measure(star(300, second => (0.0, second / 70.0)))
  expect dec_columns <= columns and dec_rows > 2 * rows
}

test "the sketch grows as the exposure goes on" {
  counts = [0, 4, 30, 300].map(seconds => measure(star(seconds, _ => (0.0, 0.0))).2)
  expect 0 == counts[0] and counts[0] < counts[1] < counts[2] < counts[3]
}

test "the radius widens to hold a long streak" {
  expect radius_to_fit(star(300, _ => (9.0, 0.0)), 1.0) == 3.0
  expect radius_to_fit(star(301, second => (second / 15.0, 0.0)), 1.0) == 11.0
}

test "readings that add no time don't change the sketch" (seed: u32) {
  streak = star(300, second => (second / 71.0, (second / 50.0).sin()))
  var plain = Frame.new((24, 12)), more = Frame.new((24, 12))
  draw(edit plain, streak, 1.0, Style {})
  draw(edit more, padded(streak, seed), 1.0, Style {})
  expect more.text() == plain.text()
}
