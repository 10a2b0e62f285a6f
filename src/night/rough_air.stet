// Finds a mount's rough minutes, from its flutters and its neighbors'.
part of night

import ../air { Air, Spell, shook }
import ../flutter { Flutter }

// Only the readings from this exposure's time count, the neighbors' too.
fn Night.rough_minutes_in(self, mount: Size, exposure: Exposure) -> List<Flutter> {
  claim result.is_empty() or @shook_with_a_neighbor(mount, exposure)

  tolerance = @telescopes[mount].mount.tolerance
  mine = @flutters_in(mount, exposure)

  // Most of the work is in the neighbors' flutters, which a steady star has no need of.
  if not mine.any(own => own.size > tolerance) { return [] }
  theirs = @neighbors[mount].map(other => @flutters_in(other, exposure))
  rough = Air { tolerance, mine, theirs }.rough_minutes()
  prove if rough.size > 0 {
    shook(@flutters_in(mount, exposure), rough[0].minute, tolerance)
      and any other in @neighbors[mount] {
        shook(@flutters_in(other, exposure), rough[0].minute, tolerance)
      }
  }

  rough
}

fn Night.flutters_in(self, mount: Size, exposure: Exposure) -> List<Flutter> {
  claim every found in result { exposure.start.round_down(1m) <= found.minute < exposure.end }

  telescope = @telescopes[mount]
  flutter.of_part(telescope.log.readings_between(exposure.start, exposure.end), telescope.flutters)
}

// Returns the minutes that overlap this time, going by all of the night's readings.
pub fn Night.air_between(self, mount: Size, start: Moment, end: Moment) -> Air {
  Air {
    tolerance: @telescopes[mount].mount.tolerance,
    mine: flutter.between(@telescopes[mount].flutters, start, end),
    theirs: @neighbors[mount].map(other => {
      copy flutter.between(@telescopes[other].flutters, start, end)
    }),
  }
}

pub fn Night.spells(self, mount: Size) -> List<Spell> {
  (first, latest) = @span() else return []
  @air_between(mount, first, latest).spells()
}

// Whether this mount and another within reach both fluttered by over its tolerance in one minute,
// going by the readings from the exposure's time.
spec fn Night.shook_with_a_neighbor(self, mount: Size, exposure: Exposure) -> Bool {
  opaque

  require mount < @telescopes.size

  tolerance = @telescopes[mount].mount.tolerance
  any other in 0..@telescopes.size {
    other != mount
      and are_within(@reach, @telescopes[mount].mount, @telescopes[other].mount)
      and any own in @flutters_in(mount, exposure) {
        own.size > tolerance and shook(@flutters_in(other, exposure), own.minute, tolerance)
      }
  }
}
