// Sudden moves that a neighbor shares.
import ./setup { back_to_back, exposure_of, reports, shaking, unknown }

// A is knocked from side to side for 90 seconds, and B is bumped once.
fn knocked_and_bumped_at(bump: Int) -> Text {
  knocked = shaking(0, 300, 0.1, second => {
    (if not 100 <= second < 190 { 0.0 } else if second / 10 % 2 == 0 { 6.0 } else { -6.0 }, 0.0)
  })

  bumped = shaking(0, 300, 0.1, second => (if bump <= second <= bump + 2 { 3.0 } else { 0.0 }, 0.0))
  reports(exposure_of(knocked), exposure_of(bumped)).0
}

test "a snag isn't the wind because a neighbor shared a late kick" {
  expect knocked_and_bumped_at(180).contains("spoiled, cause unknown")
  expect knocked_and_bumped_at(100).contains("spoiled by wind")
}

test "a shared push just after missed readings is still a gust" {
  // The reading before the push is this many seconds before it. Past 30, nobody watched the move.
  for gap in 2..=30 by 2 {
    lines = exposure_of(
      shaking(0, 222 - gap, 0.1)
        + shaking(220, 300, 0.1, second => (if second < 250 { 5.0 } else { 0.0 }, 0.0))
    )

    (ann, bo) = reports(lines, lines)
    expect ann.contains("spoiled by wind") and bo.contains("spoiled by wind")
  }
}

test "a shared gust is the wind for as long as it holds" {
  (length, from, until, smear) = each((300, 60, 180, "1.96"), (600, 200, 500, "2.00"))
  lines = back_to_back(1, length, second => (if from <= second < until { 4.0 } else { 0.0 }, 0.0))
  (ann, bo) = reports(lines, lines)
  for text in [ann, bo] { expect text.contains("{smear}\"  spoiled by wind") }
  expect reports(lines).0.contains("{smear}\"  {unknown}")
}

test "a held gust is the wind in the next exposure only for the rest of its jolt" {
  (until, verdict) = each((340, "1.35\"  spoiled by wind"), (500, "1.88\"  {unknown}"))
  mine = back_to_back(2, 300, second => (if 290 <= second < until { 4.0 } else { 0.0 }, 0.0))
  theirs = back_to_back(2, 300, second => (if second >= 290 { 4.0 } else { 0.0 }, 0.0))
  (ann, _) = reports(mine, theirs)
  expect ann.contains("A: 5.0 usable minutes of 10.0")
  expect ann.contains("#2    03:05:00   5:00   {verdict}")
}

fn push_at(from: Int, second: Int) -> F64 {
  if from <= second < from + 50 { 4.0 } else { 0.0 }
}

test "a tie for the most costly fault goes to alignment before weather, and then to weather" {
  theirs = back_to_back(2, 300, second => (push_at(400, second), 0.0))
  drifting = back_to_back(2, 300, second => (push_at(400, second), 0.02 * F64(min(second, 300))))
  snagged = back_to_back(2, 300, second => (push_at(400, second) + push_at(100, second), 0.0))
  (mine, row, fault) = each(
    (drifting, "Alignment (drift)      5.0 min", "Alignment"),
    (snagged, "Unexplained            5.0 min", "Weather"),
  )

  (ann, _) = reports(mine, theirs)
  expect ann.contains(row) and ann.contains("Weather (wind)         5.0 min")
  expect ann.contains("{fault} seems to have cost the most.")
}
