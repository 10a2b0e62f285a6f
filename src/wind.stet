// Tells a gust, which neighbors share, from a jolt of one mount's own.
import ./jolts { Jolt }
import ./log { longest_gap }
import ./telescope { Telescope }

// A gust takes a few seconds to get from one pier to the next.
const travel_time = 4s

// Among more neighbors than this, one may well be bumped at the same moment by chance.
const few_neighbors = 3

pub fn are_simultaneous(a: Jolt, b: Jolt) -> Bool {
  claim result == (a.last_calm <= b.last_kick + 4s and b.last_calm <= a.last_kick + 4s)

  max(a.last_calm - b.last_kick, b.last_calm - a.last_kick) <= travel_time
}

fn shares(neighbor: Telescope, jolt: Jolt) -> Bool {
  neighbor.jolts_between(jolt.last_calm - travel_time, jolt.last_kick + travel_time)
    .any(other => are_simultaneous(jolt, other))
}

// A neighbor that was parked or settling had no chance to notice.
fn was_guiding(neighbor: Telescope, jolt: Jolt) -> Bool {
  next = neighbor.log.readings.partition_point(reading => reading.at < jolt.last_calm)
  neighbor.log.readings.get(next) is some(reading) and reading.at <= jolt.last_kick + longest_gap
}

// `neighbors` are positions in `telescopes`.
pub fn is_gust(jolt: Jolt, neighbors: [Size], telescopes: [Telescope]) -> Bool {
  require every neighbor in neighbors { neighbor < telescopes.size }

  claim if result {
    any neighbor in neighbors {
      any other in telescopes[neighbor].detector.jolts { are_simultaneous(jolt, other) }
    }
  }

  witnesses = neighbors.count(neighbor => shares(telescopes[neighbor], jolt))
  guiding = neighbors.count(neighbor => was_guiding(telescopes[neighbor], jolt))
  witnesses >= if guiding <= few_neighbors { 1 } else { 2 }
}
