// Works out how an exposure's star moved apart from its jolts. Each list of values has the star's
// position along one axis at each reading.
import ./log { Reading }
import ./regression { Regression }
import ./shape { mean }

// If most of the time went on jolts, a slope needs this much of it in one piece.
const share_for_slope = 0.125

// The star's speed during a jolt is taken from this long on each side.
const speed_reach = 30s

// A jolt's first and last moves may be too small to count as part of it, so the star's position at
// this many times on each side can show that it came back.
const edge_times = 3

// A calm value is averaged with those up to this long before and after it.
const averaging_reach = 15s

// A jolt that moves the star by no more than `tolerance` in the end leaves no step.
pub data Calm { readings: [Reading], weights: [F64], is_calm: [Bool], tolerance: F64 }

pub fn Calm.is_at_least_half(self) -> Bool {
  var lead = 0.0
  for i, weight in @weights {
    lead += if @is_calm[i] { weight } else { -weight }
  }

  lead >= 0.0
}

// Returns the star's positions at the first few times that it was calm, going one way from a jolt.
fn Calm.edge(self, values: [F64], from: Size, way: Int) -> List<F64> {
  var found: List<F64> = [values[from]], i = from + way
  while found.size < edge_times and @readings.get(i) is some(reading) {
    if not @is_calm[i] or reading.stretch != @readings[from].stretch { break }
    if reading.at != @readings[i - way].at { found.push(values[i]) }
    i += way
  }

  found
}

// Returns whether the star was seen to go on from one calm reading to the next, with no step.
fn Calm.goes_on(self, values: [F64], before: Size, after: Size) -> Bool {
  if not @readings[after].follows(@readings[before]) { return false }
  if after == before + 1 { return true }
  (earlier, later) = (@edge(values, before, -1), @edge(values, after, 1))
  earlier.any(was => later.any(now => (now - was).abs() <= @tolerance))
}

// Returns how far the calm star moved in a second, leaving out what nobody watched, and any step
// that a jolt left behind. It's 0 if too little was calm to tell.
pub fn Calm.slope(self, values: [F64]) -> F64 {
  var regression = Regression.new(2), previous: Size? = none, piece = 0.0, longest_piece = 0.0
  for i, reading in @readings {
    if not @is_calm[i] or @weights[i] == 0.0 { continue }
    if previous is some(before) and not @goes_on(values, before, i) {
      regression.start_run()
      piece = 0.0
    }

    (previous, piece) = (i, piece + @weights[i])
    longest_piece = max(longest_piece, piece)
    regression.add([(reading.at - @readings[0].at).float_seconds(), values[i]], 1.0, @weights[i])
  }

  is_known = longest_piece >= share_for_slope * @weights.sum() or @is_at_least_half()
  if is_known { regression.solve([0], 1)[0] } else { 0.0 }
}

// Returns how far the star would have moved between these calm readings, but for the jolt between.
fn Calm.bridge(self, values: [F64], before: Size, after: Size) -> F64 {
  if after == before + 1 or @goes_on(values, before, after) {
    return values[after] - values[before]
  }

  (start, end) = (@readings[before].at, @readings[after].at)
  from = @readings.partition_point(reading => reading.at < start - speed_reach)
  to = @readings.partition_point(reading => reading.at <= end + speed_reach)
  nearby = Calm {
    readings: @readings[from..to],
    weights: @weights[from..to],
    is_calm: @is_calm[from..to],
    tolerance: @tolerance,
  }

  nearby.slope(values[from..to]) * (end - start).float_seconds()
}

// Returns where the star would have been without its jolts and the steps that they left.
pub fn Calm.course(self, values: [F64]) -> List<F64> {
  var course = List<F64>(), previous: Size? = none
  for i, reading in @readings {
    if not @is_calm[i] { continue }
    if previous is some(before) {
      (start, level) = (@readings[before].at, course[before])
      moved = @bridge(values, before, i)
      for jolted in @readings[before + 1..i] {
        share = (jolted.at - start).float_seconds() / (reading.at - start).float_seconds()
        course.push(level + share * moved)
      }

      course.push(level + moved)
    } else {
      course.grow_to(i + 1, values[i])
    }

    previous = i
  }

  course.grow_to(values.size, course.last() else 0.0)
  course
}

// Splits the readings wherever the key changes, and returns the positions of each run's first
// reading and of the one after its last.
fn Calm.runs_by<K: Equal>(self, key: fn(Size) -> K) -> List<(Size, Size)> {
  var runs = List<(Size, Size)>(), from: Size = 0
  for to in 1..=@readings.size {
    if to < @readings.size and key(to) == key(from) { continue }
    runs.push((from, to))
    from = to
  }

  runs
}

// Returns, for each reading, the mean of the calm values between the shifts on each side of it.
// It's 0 if there are none.
pub fn Calm.levels(self, values: [F64]) -> List<F64> {
  weights = List.filled_by(@weights.size, i => if @is_calm[i] { @weights[i] } else { 0.0 })
  var levels = List<F64>()
  for (from, to) in @runs_by(i => @readings[i].stretch) {
    levels.grow_to(to, mean(weights[from..to], i => values[from + i]) else 0.0)
  }

  levels
}

// Returns the values with each calm one averaged with those around it. No average reaches across a
// shift or into a jolt, whose own values stay as they are.
pub fn Calm.averaged(self, values: [F64]) -> List<F64> {
  var averaged = copy values
  for (from, to) in @runs_by(i => (@readings[i].stretch, @is_calm[i])) {
    if @is_calm[from] {
      average(edit averaged[from..to], @readings[from..to], @weights[from..to])
    }
  }

  averaged
}

// Replaces each value with the average of those around it, unless none of them has any weight.
fn average(edit values: [F64], readings: [Reading], weights: [F64]) {
  // Running totals keep this quick, however close together the readings are.
  var light: List<F64> = [0.0], sums: List<F64> = [0.0]
  for i, weight in weights {
    light.push(light[i] + weight)
    sums.push(sums[i] + weight * values[i])
  }

  var first = 0, after = 0
  for i, reading in readings {
    while reading.at - readings[first].at > averaging_reach { first += 1 }
    while after < readings.size and readings[after].at - reading.at <= averaging_reach {
      after += 1
    }

    seconds = light[after] - light[first]
    if seconds > 0.0 { values[i] = (sums[after] - sums[first]) / seconds }
  }
}
