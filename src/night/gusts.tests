// When the wind is blamed.
import math { tau }
import random
import ../blame { Cause }
import ../events { Event }
import ../helpers { at, dither, end, exposures, night_of, ranch_of, readings, start }
import ../ranch { Mount, Ranch }
import ../shape { Point }
import ./setup { cause_in_noise, causes, polar, pushed_at }

// Each kick moves the star further off, where it stays.
fn kicked_at(kicks: [Int]) -> List<Event> {
  readings(0, 400, second => 6.0 * F64(kicks.count(kick => kick <= second)))
}

test "a shared push is the wind, and a lone one isn't" {
  night = night_of([pushed_at(300), pushed_at(302), pushed_at(500)])
  expect causes(night, 0) == [none, some(Cause.wind), none]
  expect causes(night, 1) == [none, some(Cause.wind), none]
  expect causes(night, 2) == [none, none, some(Cause.unexplained)]
}

test "a neighbor that's kicked before and after my jolt, and still in between, is no witness" {
  bumped = exposures(1) + readings(0, 260, second => if second == 150 { 30.0 } else { 0.0 })
  expect causes(night_of([bumped, kicked_at([125, 175])])) == [some(Cause.unexplained)]
}

test "a mount on the far side of the ranch is no witness" {
  expect causes(night_of([pushed_at(300), pushed_at(300)], ranch_of(2, spacing: 100.0)))[1]
    == :unexplained
}

test "neighbors that dither together don't make a gust" {
  night = night_of([pushed_at(300), pushed_at(300) + [dither(300, 25s)]])
  expect causes(night, 0)[1] == :unexplained and causes(night, 1)[1] is none
}

test "neighbors that were settling when a gust came don't outvote the one that felt it" {
  settling = pushed_at(300) + [dither(290, 35s)]
  night = night_of(
    [pushed_at(300), pushed_at(300), settling, settling, settling],
    ranch_of(5, spacing: 1.0),
  )
  expect causes(night)[1] == :wind
}

test "minutes of shaking are only the wind where a neighbor shook too" {
  shaking = readings(0, 600, second => if second >= 100 { 8.0 * F64(second % 3) } else { 0.0 })
  night = night_of([exposures(3) + shaking, pushed_at(300)])
  expect causes(night).map(cause => cause == :wind) == [false, true, false]
}

// They come less than a minute apart, so they're all in one jolt.
fn random_kicks(edit rng: random.Rng) -> List<Int> {
  var kicks: List<Int> = [20 + rng.below(60)]
  for i in 0..rng.below(5) { kicks.push(kicks[i] + 1 + rng.below(59)) }
  kicks
}

test "there's a gust exactly from the first kick that I felt and a neighbor shared" (seed: u32) {
  var rng = random.new(seed)
  (own, theirs) = (random_kicks(edit rng), random_kicks(edit rng))
  opened = rng.below(150)
  closed = opened + 1 + rng.below(200)
  night = night_of([[start(opened), end(closed)] + kicked_at(own), kicked_at(theirs)])

  // A kick holds the star out of place until the next one, or else through the minute after it.
  var shared = List<Moment>()
  for i, kick in own {
    is_felt = kick < closed and opened < (own.get(i + 1) else kick + 61)

    // Each came in the second before its reading, so 5 seconds between readings may be only 4.
    if is_felt and theirs.any(other => (other - kick).abs() <= 5) { shared.push(at(kick)) }
  }

  verdict = night.verdicts[0][0]
  evidence = night.evidence(0, verdict.exposure) else panic("there are readings")
  expect evidence.has_gust() != shared.is_empty()
  expect verdict.cause != :wind or not shared.is_empty()

  // The star stays where this exposure's shared kicks put it, unless my later ones move it far.
  pushed = own.filter(kick => kick > opened and shared.has(at(kick)))
  moved = own.count(kick => pushed.any(first => first <= kick) and pushed.any(last => kick <= last))
  stays = 10 * own.count(kick => pushed.all(last => last < kick)) < 3 * moved

  wind = evidence.parts(verdict.judgment.shape.direction).wind
  for i, reading in evidence.readings {
    is_blown =
      shared.any(kick => kick <= reading.at) and own.any(kick => reading.at <= at(kick + 60))
    expect evidence.jolts.any(jolt => jolt.gust is some(gust) and gust.span.covers(reading.at))
      == is_blown

    is_held = stays and reading.at >= at(own[own.size - 1])
    expect is_blown or (wind[i] != 0.0) == is_held
  }
}

// This fails on about 7 seeds in 10,000, such as 2257, where a gust that lets go gently is called
// drift, too early to tell or unexplained. That's a limit in README.md, and a real night can do it,
// so those inputs stay in.
test "a shared move is the wind, however long it holds and however it lets go" (seed: u32) {
  var rng = random.new(seed)
  (length, size) = (300 * (1 + rng.below(4)), polar(5.0 + 5.0 * rng.float(), tau * rng.float()))
  from = length / 5 + rng.below(length / 2)
  (until, fall) = (from + length / 5 + rng.below(length), [1, 1, 10, 40][rng.below(4)])
  expect cause_in_noise(length, 2, edit rng, second => {
    share = if second < from {
      0.0
    } else {
      F64((until + fall - second).clamp(0, fall)) / F64(fall)
    }

    Point { ra: share * size.ra, dec: share * size.dec }
  }) == :wind
}

fn step_at(from: Int, size: F64, second: Int) -> F64 {
  if second >= from { size } else { 0.0 }
}

test "a small shared move doesn't excuse my own snag, before it or after" (seed: u32) {
  var rng = random.new(seed)
  (gust, snag) = (100 + rng.below(400), 200 + rng.below(200))
  if (gust - snag).abs() <= 5 { return }
  theirs = readings(0, 600, second => step_at(gust, 1.5, second))
  mine = readings(0, 600, second => step_at(gust, 1.5, second) + step_at(snag, 10.0, second))
  expect causes(night_of([[start(0), end(600)] + mine, theirs]))[0] == :unexplained
}

test "a held gust outlasts a stray reading or a cloud, and leaves a larger drift its exposure" {
  pushed = readings(0, 600, second => step_at(200, 4.0, second))
  stray = each(230, 300)
  (mine, cause) = each(
    (
      readings(
        0,
        600,
        second => step_at(200, 4.0, second) + if second == stray { 5.0 } else { 0.0 },
      ),
      Cause.wind,
    ),
    (pushed[..stray + 40] + pushed[stray + 80..], Cause.wind),
    (readings(0, 600, second => step_at(200, 4.0, second) + 0.003 * F64(second)), Cause.wind),
    (readings(0, 600, second => step_at(200, 4.0, second) + 0.03 * F64(second)), Cause.drift),
  )

  ranch = Ranch {
    name: "Mesa",
    mounts: ["A", "B"].map(name => Mount { ..helpers.mount(name), gears: [] }),
  }

  expect causes(night_of([[start(0), end(600)] + mine, pushed], ranch)) == [some(cause)]
}

test "a gust that was held in one exposure doesn't excuse the next" {
  theirs = readings(0, 400, second => step_at(100, 4.0, second))
  mine = readings(0, 400, second => step_at(100, 4.0, second) - step_at(300, 4.0, second))
  expect causes(night_of([exposures(2) + mine, theirs])) == [some(Cause.wind), :unexplained]
}
