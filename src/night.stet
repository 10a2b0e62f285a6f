// One night on the whole ranch: every mount's log, and a verdict on each of its exposures.
import ./blame { Cause, Evidence }
import ./camera { Exposure }
import ./ranch { Ranch, are_within }
import ./shape { Judgment, judge, own_readings }
import ./telescope { Telescope }

part night/gusts, night/rough_air

// A new line can show a kick since the reading up to 30 seconds before it, and so make a gust of a
// neighbor's. Verdicts on exposures that ended longer ago than this can't change, except by a
// second look.
const reach_of_a_line = 1m

// Only a spoiled exposure has a cause.
pub data Verdict { exposure: Exposure, judgment: Judgment, cause: Cause? }
  where 0s <= judgment.shifting <= exposure.length()

// The lists are in the order of the ranch's mounts.
pub type Night {
  pub readonly name: Text,
  pub readonly telescopes: List<Telescope>,
  pub readonly neighbors: List<List<Size>>,
  pub readonly verdicts: List<List<Verdict>>,
  has_cleared_a_log: Bool = false,
  reach: ProofOnly<F64>,  // the ranch's `neighbor_distance`
}
  claim @neighbors.size == @telescopes.size and @verdicts.size == @telescopes.size

  // A mount's neighbors are other mounts, within reach of it.
  claim every mount in 0..@telescopes.size {
    every other in @neighbors[mount] {
      other < @telescopes.size
        and other != mount
        and are_within(@reach, @telescopes[mount].mount, @telescopes[other].mount)
    }
  }

  // None is left out, and none can be a witness twice.
  claim every mount in 0..@telescopes.size {
    every other in 0..@telescopes.size {
      if other != mount and are_within(@reach, @telescopes[mount].mount, @telescopes[other].mount) {
        @neighbors[mount].count_of(other) == 1
      }
    }
  }

pub fn Night.new(ranch: Ranch) -> Night {
  claim identical(result.reach, ranch.neighbor_distance)
  claim identical(result.telescopes.map(telescope => telescope.mount), ranch.mounts)

  Night {
    name: ranch.name,
    telescopes: ranch.mounts.map(Telescope.new),
    neighbors: List.filled_by(ranch.mounts.size, index => ranch.neighbors_of(index)),
    verdicts: List.filled(ranch.mounts.size, List<Verdict>()),
    reach: proof_only(ranch.neighbor_distance),
  }
}

// Neither of these changes a verdict until `refresh`.
pub fn Night.add_line(edit self, mount: Size, line: [u8]) { @telescopes[mount].add_line(line) }

pub fn Night.clear_log(edit self, mount: Size) {
  @telescopes[mount] = Telescope.new(@telescopes[mount].mount)
  @has_cleared_a_log = true
}

// Brings the verdicts up to date with the lines that have been added.
pub fn Night.refresh(edit self) {
  claim every mount in 0..@telescopes.size { @has_each_exposure_once(mount) }
  claim every telescope in @telescopes { telescope.is_caught_up() }

  // No likely gear is left over from an earlier look.
  claim every mount, verdicts in @verdicts {
    every verdict in verdicts { verdict.is_borne_out(@telescopes[mount]) }
  }

  var changes = List<Moment>()
  for edit telescope in @telescopes {
    if telescope.catch_up() is some(earliest) { changes.push(earliest) }
  }

  if replace(edit @has_cleared_a_log, false) {
    for edit verdicts in @verdicts { verdicts.clear() }
  }

  for mount in 0..@telescopes.size {
    kept =
      count_unaffected(@verdicts[mount], @telescopes[mount].log.camera.exposures, changes.min())
    @verdicts[mount].truncate(kept)
    for index in kept..@telescopes[mount].log.camera.exposures.size {
      invariant @verdicts[mount].map(verdict => verdict.exposure)
        == @telescopes[mount].log.camera.exposures[..index]

      verdict = @verdict_on(mount, @telescopes[mount].log.camera.exposures[index])
      @verdicts[mount].push(verdict)
    }

    for edit verdict in @verdicts[mount] { verdict.look_again(@telescopes[mount]) }
  }
}

// Names the likely gear for an exposure that was too early to tell. The fit goes on changing, so an
// earlier second look counts for nothing.
fn Verdict.look_again(edit self, telescope: Telescope) {
  claim @is_borne_out(telescope)

  // Only "too early to tell" changes, and only in its cause.
  claim @exposure == old @exposure and identical(@judgment, old @judgment)
  claim if old @cause is some(:too_early | :likely_gear(_)) {
    @cause is some(:too_early | :likely_gear(_))
  } else {
    @cause == old @cause
  }

  if @cause is not some(:too_early | :likely_gear(_)) { return }
  @cause = Cause.too_early
  if @exposure.shutter is not :closed { return }
  fit = telescope.fit_in_hindsight(@exposure) else return
  if fit.likely_gear(@judgment.shape.smear) is some(gear) { @cause = Cause.likely_gear(gear) }
}

// A gear may only be likely for an exposure that has ended. It has to have turned three times on
// that exposure's target, and to swing there by at least the smear, in a fit in which every gear
// has turned.
spec fn Verdict.is_borne_out(self, telescope: Telescope) -> Bool {
  if @cause is some(:likely_gear(gear)) {
    @exposure.shutter is :closed
      and telescope.has_watched_on_target(gear, @exposure)
      and telescope.fit_in_hindsight(@exposure) is some(fit)
      and fit.waves.get(gear) is some(wave)
      and wave.amplitude() >= @judgment.shape.smear
      and every other in fit.waves { other.turns >= 1 }
  } else {
    true
  }
}

spec fn Night.has_each_exposure_once(self, mount: Int) -> Bool {
  require 0 <= mount < @telescopes.size

  @verdicts[mount].map(verdict => verdict.exposure) == @telescopes[mount].log.camera.exposures
}

// Returns how many of a mount's first verdicts still stand, given the earliest of the new lines.
fn count_unaffected(verdicts: [Verdict], exposures: [Exposure], changed_at: Moment?) -> Size {
  claim result <= min(verdicts.size, exposures.size)
  claim every i in 0..result { verdicts[i].exposure == exposures[i] }

  for index, verdict in verdicts {
    exposure = verdict.exposure
    is_in_reach = changed_at is some(earliest) and exposure.end >= earliest - reach_of_a_line
    if is_in_reach or exposures.get(index) != exposure { return index }
  }

  verdicts.size
}

fn Night.verdict_on(self, mount: Size, exposure: Exposure) -> Verdict {
  claim result.exposure == exposure

  // Blame never changes the judgment, which comes from the exposure's own readings.
  claim identical(
    result.judgment,
    judge(@telescopes[mount].log, exposure, @telescopes[mount].mount.tolerance),
  )
  claim (result.cause is not none) == (result.judgment.grade is :spoiled)
  claim result.cause is not some(:likely_gear(_))

  // A gear or the wind is only blamed if the program counted its turns, or found a gust.
  claim if result.cause is some(:gear(index)) {
    @telescopes[mount].fit_before(exposure.end) is some(fit) and fit.waves[index].turns >= 3
  }

  claim if result.cause is some(:wind) { @had_gust(mount, exposure) }

  // These are the owner's rules. The first two follow from those above, but are needed because they
  // don't rest on the code that counts turns and finds gusts, which might be wrong.
  claim if result.cause is some(:gear(index)) {
    @telescopes[mount].has_watched(3, index, exposure.end)
  }

  claim if result.cause is some(:wind) { @was_jolted_with_a_neighbor(mount, exposure) }
  claim if result.cause is some(:rough_air) { @shook_with_a_neighbor(mount, exposure) }

  telescope = @telescopes[mount]
  judgment = judge(telescope.log, exposure, telescope.mount.tolerance)
  if judgment.grade is not :spoiled { return Verdict { exposure, judgment, cause: none } }
  evidence = @evidence(mount, exposure) else panic("a spoiled exposure has readings, and so a fit")
  Verdict { exposure, judgment, cause: evidence.cause(judgment.shape.direction) }
}

// Returns none if the mount had no readings by the end of the exposure.
pub fn Night.evidence(self, mount: Size, exposure: Exposure) -> Evidence? {
  // The readings that are split among the causes are the ones that were judged.
  claim if result is some(evidence) {
    identical(evidence.readings, own_readings(@telescopes[mount].log, exposure))
  }

  claim if result is some(evidence) and evidence.has_gust() { @had_gust(mount, exposure) }
  claim if result is some(evidence) {
    every jolt in evidence.jolts {
      if jolt.gust is some(gust) { @begins_with_a_shared_kick(mount, gust.span) }
    }
  }

  claim if result is some(evidence) and not evidence.rough_minutes.is_empty() {
    @shook_with_a_neighbor(mount, exposure)
  }

  telescope = @telescopes[mount]
  Evidence {
    readings: telescope.log.readings_between(exposure.start, exposure.end),
    fit: try telescope.fit_before(exposure.end),
    jolts: @felt_jolts(mount, exposure),
    rough_minutes: @rough_minutes_in(mount, exposure),
    tolerance: telescope.mount.tolerance,
  }
}

// Returns the times of the first and the latest event in any log.
pub fn Night.span(self) -> (Moment, Moment)? {
  first = try @telescopes.filter_map(telescope => telescope.log.earliest).min()
  (first, try @telescopes.filter_map(telescope => telescope.log.latest).max())
}
