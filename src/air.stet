// Tells rough air, which neighbors share, from one mount's own shaking.
import ./flutter { Flutter }

// Rough minutes with no more than this between them make one spell.
const longest_lull = 10m

// One mount's flutters and each of its neighbors', over the same part of the night.
pub data Air { tolerance: F64, mine: List<Flutter>, theirs: List<List<Flutter>> }

// How many neighbors shared a flutter, out of those that had one in its minute.
pub data Witnesses { sharing: Size, out_of: Size }

pub fn Air.witnesses(self, mine: Flutter) -> Witnesses {
  claim result.sharing == 0 or any flutters in @theirs { shook(flutters, mine.minute, @tolerance) }

  sizes = @theirs.filter_map(flutters => flutter.size_in(flutters, mine.minute))
  Witnesses {
    sharing: sizes.count(size => size > @tolerance and size >= mine.size / 2.0),
    out_of: sizes.size,
  }
}

pub fn Air.is_rough(self, mine: Flutter) -> Bool {
  if not mine.size > @tolerance { return false }
  Witnesses { sharing, out_of } = @witnesses(mine)
  sharing >= 1 and 2 * sharing >= out_of
}

// Whether these flutters have one of over `tolerance` in this minute.
pub spec fn shook(flutters: [Flutter], minute: Moment, tolerance: F64) -> Bool {
  any flutter in flutters { flutter.minute == minute and flutter.size > tolerance }
}

pub fn Air.rough_minutes(self) -> List<Flutter> {
  claim every rough in result {
    shook(@mine, rough.minute, @tolerance)
      and any flutters in @theirs { shook(flutters, rough.minute, @tolerance) }
  }

  @mine.filter(mine => @is_rough(mine))
}

// `flutter` is the largest among the spell's rough minutes.
pub data Spell { start: Moment, end: Moment, flutter: F64 }

pub fn Air.spells(self) -> List<Spell> {
  var found = List<Spell>()
  for Flutter { minute, size } in @rough_minutes() {
    if edit found.last() is some(spell) and minute - spell.end <= longest_lull {
      (spell.end, spell.flutter) = (minute + 1m, max(spell.flutter, size))
    } else {
      found.push(Spell { start: minute, end: minute + 1m, flutter: size })
    }
  }

  found
}
