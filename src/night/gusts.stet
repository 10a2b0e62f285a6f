// Finds the jolts that an exposure felt, and the parts of them that the neighbors shared.
part of night

import ../blame { FeltJolt }
import ../jolts { Jolt, Stray }
import ../log { Log }
import ../wind
import ../wind_share { Gust, Push }

fn Night.felt_jolts(self, mount: Size, exposure: Exposure) -> List<FeltJolt> {
  @jolts_in(mount, exposure).map(span => FeltJolt {
    span,
    gust: @gust_in(mount, span)
      .map(gust => Gust { span: gust, push: @push_in(mount, gust, exposure) }),
  })
}

// Minutes of shaking only count as a gust if the neighbors shook during this exposure, so each jolt
// is cut down to it.
fn Night.jolts_in(self, mount: Size, exposure: Exposure) -> List<Jolt> {
  claim every cut in result {
    any jolt in @telescopes[mount].detector.jolts {
      is_felt(jolt, @telescopes[mount].log, exposure)
        and jolt.last_calm <= cut.last_calm
        and cut.end <= jolt.end
        and cut.end < exposure.end
    }
  }

  telescope = @telescopes[mount]
  readings = telescope.log.readings_between(exposure.start, exposure.end)
  telescope.jolts_between(exposure.start, exposure.end)
    .filter_map(jolt => telescope.detector.cut(jolt, exposure))
    .filter(cut => readings.any(reading => cut.covers(reading.at)))
}

// Returns the part of a jolt from the first kick that the neighbors shared. What came before that
// is the mount's own.
pub fn Night.gust_in(self, mount: Size, jolt: Jolt) -> Jolt? {
  claim if result is some(gust) {
    jolt.last_calm <= gust.last_calm
      and gust.end == jolt.end
      and @begins_with_a_shared_kick(mount, gust)
  }

  kick = try @telescopes[mount].detector.strays_within(jolt.last_calm, jolt.end)
    .first_where(stray => stray.is_kick and wind.is_gust(stray, @neighbors[mount], @telescopes))
  Jolt { last_calm: kick.from, end: jolt.end }
}

// Returns the part of a gust from its first shared kick in this exposure, for as long as the star
// was left where the last shared kick put it.
fn Night.push_in(self, mount: Size, gust: Jolt, exposure: Exposure) -> Push? {
  own = try @gust_in(mount, Jolt { ..gust, last_calm: max(gust.last_calm, exposure.start) })
  var push = Push { start: own.last_calm, end: own.end }
  for stray in reverse @telescopes[mount].detector.strays_within(own.last_calm, own.end) {
    if not stray.is_kick { continue }
    if wind.is_gust(stray, @neighbors[mount], @telescopes) { break }
    push.end = stray.from
  }

  push
}

// Whether a gust is found in one of the exposure's jolts.
spec fn Night.had_gust(self, mount: Size, exposure: Exposure) -> Bool {
  require mount < @telescopes.size

  // The gusts are found in cut jolts, and this is about whole ones.
  claim if result { @was_jolted_with_a_neighbor(mount, exposure) }

  any jolt in @jolts_in(mount, exposure) { @gust_in(mount, jolt) is not none }
}

spec fn is_felt(jolt: Jolt, log: Log, exposure: Exposure) -> Bool {
  any reading in own_readings(log, exposure) { jolt.last_calm < reading.at <= jolt.end }
}

// Whether one of the exposure's readings was taken in a jolt, and one of that jolt's kicks from
// before the exposure's end was shared.
spec fn Night.was_jolted_with_a_neighbor(self, mount: Size, exposure: Exposure) -> Bool {
  opaque

  require mount < @telescopes.size

  any jolt in @telescopes[mount].detector.jolts {
    is_felt(jolt, @telescopes[mount].log, exposure)
      and any kick in @telescopes[mount].detector.strays {
        jolt.last_calm <= kick.from
          and kick.at <= jolt.end
          and kick.at < exposure.end
          and @is_shared_kick(mount, kick)
      }
  }
}

// Whether another mount within reach was kicked within 4 seconds of this kick.
spec fn Night.is_shared_kick(self, mount: Size, kick: Stray) -> Bool {
  require mount < @telescopes.size

  kick.is_kick and any other in 0..@telescopes.size {
    other != mount
      and are_within(@reach, @telescopes[mount].mount, @telescopes[other].mount)
      and wind.was_kicked_too(@telescopes[other], kick)
  }
}

spec fn Night.begins_with_a_shared_kick(self, mount: Size, gust: Jolt) -> Bool {
  require mount < @telescopes.size

  any kick in @telescopes[mount].detector.strays {
    kick.from == gust.last_calm and kick.at <= gust.end and @is_shared_kick(mount, kick)
  }
}
