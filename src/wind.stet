// Tells a gust, which neighbors share, from a jolt of one mount's own.
import ./jolts { Stray }
import ./log { longest_gap }
import ./telescope { Telescope }

// A gust takes a few seconds to get from one pier to the next.
const travel_time = 4s

// Among more neighbors than this, one may well be bumped at the same moment by chance.
const few_neighbors = 3

fn shares(neighbor: Telescope, kick: Stray) -> Bool {
  reach = travel_time + longest_gap
  neighbor.detector.strays_within(kick.from - reach, kick.at + reach)
    .any(other => other.is_kick and max(kick.from - other.at, other.from - kick.at) <= travel_time)
}

// A neighbor that was parked or settling had no chance to notice.
fn was_guiding(neighbor: Telescope, kick: Stray) -> Bool {
  readings = neighbor.log.readings
  next = readings.partition_point(reading => reading.at < kick.at)
  0 < next < readings.size and readings[next].follows(readings[next - 1])
}

pub spec fn was_kicked_too(neighbor: Telescope, kick: Stray) -> Bool {
  any other in neighbor.detector.strays {
    other.is_kick and kick.from <= other.at + 4s and other.from <= kick.at + 4s
  }
}

// `neighbors` are positions in `telescopes`.
pub fn is_gust(kick: Stray, neighbors: [Size], telescopes: [Telescope]) -> Bool {
  require every neighbor in neighbors { neighbor < telescopes.size }

  claim if result {
    any neighbor in neighbors { was_kicked_too(telescopes[neighbor], kick) }
  }

  witnesses = neighbors.count(neighbor => shares(telescopes[neighbor], kick))
  guiding = neighbors.count(neighbor => was_guiding(telescopes[neighbor], kick))
  witnesses >= if guiding <= few_neighbors { 1 } else { 2 }
}
