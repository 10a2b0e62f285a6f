// Tells the parts of a mount's jolts that are drawn as gusts from those that are drawn as its own.
import ../jolts { Jolt }
import ../night { Night }

pub data Disturbance { jolt: Jolt, is_gust: Bool }

// Splits the jolts that overlap this time into the mount's own parts and the gusts.
pub fn between(night: Night, mount: Size, start: Moment, end: Moment) -> List<Disturbance> {
  var found = List<Disturbance>()
  for jolt in night.telescopes[mount].jolts_between(start, end) {
    gust = night.gust_in(mount, jolt)
    if gust != jolt {
      own = Jolt { ..jolt, end: gust?.last_calm else jolt.end }
      found.push(Disturbance { jolt: own, is_gust: false })
    }

    if gust is some(shared) { found.push(Disturbance { jolt: shared, is_gust: true }) }
  }

  found
}
