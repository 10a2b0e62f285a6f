// Drift that stray readings or a cloud break up.
import ./setup { back_to_back, by_drift, exposure_of, line, report_of_a, reports, unknown }

fn stray_a_minute(second: Int) -> F64 {
  if second % 60 == 30 { 3.0 } else { 0.0 }
}

test "a stray reading a minute doesn't hide drift" {
  mine = back_to_back(36, 600, second => (stray_a_minute(second), 0.02 * F64(second)))
  (ann, _) = reports(mine, back_to_back(each(36, 0), 600, second => (stray_a_minute(second), 0.0)))
  expect ann.count("3.45\"  spoiled by drift") == 36
  expect ann.contains("Alignment (drift)    360.0 min")
}

// Returns the report on one exposure, with no readings between 130 and 170.
fn clouded(ra: fn(Int) -> F64) -> Text {
  seconds = List.filled_by(150, i => 2 * i).filter(second => not 130 < second < 170)
  report_of_a([exposure_of(seconds.map(second => line(second, "guide {ra(second)} 0")))])
}

test "a star that moves once behind a cloud isn't drifting" {
  expect clouded(second => if second <= 130 { 0.0 } else { 4.0 }).contains("2.00\"  {unknown}")
}

test "a star that drifts on each side of a cloud is drifting" {
  expect clouded(second => 0.02 * F64(second)).contains("1.85\"  {by_drift}")
}
