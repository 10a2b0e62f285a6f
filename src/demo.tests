import system { FakeDisk }
import ./breakdown { Breakdown }
import ./feed { Feed }

with Fs, Disk, FileInfo, FileControl = FakeDisk.new()

fn played_night(step: Duration, length: Duration = 2h) -> Night {
  made_up = ranch(12)
  var night = Night.new(made_up), player = Player.new(made_up, length)
  for _ in 0..length / step { player.advance(step, edit night) }
  night
}

test "each mount is blamed for the flaw that it was given, and no other" {
  night = played_night(2h)
  for mount, verdicts in night.verdicts {
    flaw = flaw_of(mount)
    causes = verdicts.filter_map(verdict => verdict.cause)
    expect causes.has(:gear(0)) == (flaw is :worn_worm)
    expect causes.has(:gear(1)) == (flaw is :bad_pulley)
    expect not causes.has(:likely_gear(0)) or flaw is :worn_worm
    expect not causes.has(:likely_gear(1)) or flaw is :bad_pulley
    expect causes.has(:drift) == (flaw is :misaligned)
    expect (Breakdown.of(verdicts).time(:unjudged) > 0) == (flaw is :foggy)
    if flaw is :snagging { expect causes.has(:unexplained) }
    if flaw is :sound {
      expect causes.has(:wind) and causes.all(cause => cause is :wind)
    }
  }
}

test "the wind is only blamed for an exposure in which a gust blew" {
  night = played_night(2h)
  for mount, telescope in night.telescopes {
    gusts = gusts_at(telescope.mount, 2h)
    for verdict in night.verdicts[mount] {
      if verdict.cause != :wind { continue }
      start = (verdict.exposure.start - dusk).float_seconds()
      end = (verdict.exposure.end - dusk).float_seconds()
      expect gusts.any(gust => gust.start < end and gust.start + gust.length > start)
    }
  }
}

test "every mount has about an hour of rough air, which is blamed then and at no other time" {
  night = played_night(4h, 4h)
  for mount, verdicts in night.verdicts {
    // Fog splits a mount's spell.
    spells = night.spells(mount)
    expect spells.size == if flaw_of(mount) is :foggy { 2 } else { 1 }
    (start, end) = (spells[0].start, spells[spells.size - 1].end)
    expect dusk + rough_from <= start and end <= dusk + rough_until and end - start >= 55m

    blamed =
      verdicts.filter(verdict => verdict.cause == :rough_air).map(verdict => verdict.exposure)
    expect blamed.all(exposure => start < exposure.end and exposure.start < end)
    if flaw_of(mount) is :sound {
      expect Breakdown.of(verdicts).time(:rough_air) >= (30m).micros()
    }
  }
}

test "watching the night gives the verdicts that reading it afterward does" {
  (live, morning) = (played_night(90s, 3h), played_night(3h, 3h))
  expect live.verdicts == morning.verdicts
  for mount in 0..12 { expect live.spells(mount) == morning.spells(mount) }
}

test "a saved night reads back, and isn't saved over" {
  save("sample", ranch(2), 10m)
  read_back = Ranch.parse(io.read("sample/ranch.json"))
  expect read_back == ranch(2)

  var night = Night.new(read_back)
  var feed = Feed.new("sample/night", night)
  feed.poll(edit night)
  expect night.verdicts.map(verdicts => verdicts.size) == [1, 2]
  expect save("sample", ranch(2), 20m) fails io.Error { reason: :exists, .. }
}
