// Works out how much of an exposure's motion was the wind's. Each list of values has one for each
// of the exposure's readings.
import ./calm { Calm }
import ./jolts { Jolt }

// A star stays where it was put while it's within this share of the move.
const staying_share = 0.3

// `span` is the part of a jolt from its first shared kick on. There's no push if the only shared
// kick came before the exposure.
pub data Gust { span: Jolt, push: Push? }

// The part of a gust in which the exposure's own shared kicks put the star somewhere. They hadn't
// moved it at `start`, and it was where the last of them left it at `end`.
pub data Push { start: Moment, end: Moment }

// A push moved the star from where one reading found it to where another did. These are their
// positions among the readings.
data Move { origin: Size, landing: Size }

fn last_reading_by(time: Moment, calm: Calm) -> Size {
  calm.readings.partition_point(reading => reading.at <= time) - 1
}

// A push may come during a jolt of the mount's own, whose move isn't the wind's, and nor is the way
// back from it. So the move is measured from just before the push or from just before the jolt,
// whichever makes it smaller.
fn Push.move(self, calm: Calm, values: [F64]) -> Move {
  landing = last_reading_by(@end, calm)
  before_push = last_reading_by(@start, calm)
  before_jolt = calm.is_calm[..=before_push].find_last_where(is_calm => is_calm) else before_push
  from_push = (values[landing] - values[before_push]).abs()
  from_jolt = (values[landing] - values[before_jolt]).abs()
  Move { origin: if from_jolt < from_push { before_jolt } else { before_push }, landing }
}

// Returns how far the pushes had moved the star, at each reading while it stayed where it was put.
fn held_motion(pushes: [Push], calm: Calm, values: [F64], drift: [F64]) -> List<F64> {
  var held = List.filled(values.size, 0.0)
  if pushes.is_empty() { return held }
  averaged = calm.averaged(values)
  for push in pushes {
    Move { origin, landing } = push.move(calm, values)
    moved = values[landing] - values[origin]
    for i in landing..values.size {
      if calm.readings[i].stretch != calm.readings[landing].stretch { break }

      // A gust that lets go gently looks like drift, so the star may stay with or without that.
      away = averaged[i] - values[landing]
      away_with_drift = away + drift[i] - drift[landing]
      if min(away.abs(), away_with_drift.abs()) < staying_share * moved.abs() {
        held[i] = held[origin] + moved  // An earlier push may have been holding it already.
      } else if calm.is_calm[i] {
        break
      }
    }
  }

  held
}

// Returns the wind's part of the motion that gears and drift leave unexplained. In a gust, that's
// how far the star was from its calm readings, and afterward it's how far the star was held.
pub fn of(gusts: [Gust], calm: Calm, unexplained: [F64], drift: [F64]) -> List<F64> {
  var wind = held_motion(gusts.filter_map(gust => gust.push), calm, unexplained, drift)
  if gusts.is_empty() { return wind }
  levels = calm.levels(List.filled_by(wind.size, i => unexplained[i] - wind[i]))
  for gust in gusts {
    (from, to) = gust.span.positions_in(calm.readings)
    for i in from..to { wind[i] = unexplained[i] - levels[i] }
  }

  wind
}
