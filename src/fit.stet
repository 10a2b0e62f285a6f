// Fits a mount's drift, and a wave for each of its gears, to its readings as they come.
//
// Only the right ascension axis turns while a mount tracks, so that's where the waves are.
import math { tau }
import ./log { Reading }
import ./regression { Regression }
import ./turns { Turns }

pub const turns_to_blame = 3

// The fit mostly remembers this many turns of the slowest gear, so that it follows a gear that gets
// worse, or whose period is a little off.
const remembered_turns = 4
const shortest_memory = 20m

// `sine` and `cosine` are in arcseconds, and are 0 until one turn is complete.
pub data Wave { period: Duration, turns: Int, sine: F64 = 0.0, cosine: F64 = 0.0 }

pub fn Wave.amplitude(self) -> F64 { @sine.hypot(@cosine) }

// What was known at the time `at`. The drifts are in arcseconds a second.
pub data Fit {
  at: Moment,
  since: Moment,  // the first reading that the fit was given
  pointing: Size,
  waves: List<Wave>,
  ra_drift: F64,
  dec_drift: F64,
}

// Whether the fit has a wave for each of these periods, with no more turns than this time holds.
pub spec fn Fit.has_turns_within(self, periods: [Duration], micros: Int) -> Bool {
  @waves.size == periods.size and every i, wave in @waves {
    wave.period == periods[i] and wave.turns * periods[i].micros() <= micros
  }
}

fn angle(elapsed: Duration, period: Duration) -> F64 {
  tau * F64(elapsed.micros().floor_mod(period.micros())) / F64(period.micros())
}

// Returns how far this gear had moved the star at a reading. A slew leaves the gears in unknown
// positions, so a fit says nothing about the other side of one.
pub fn Fit.error_from(self, wave: Wave, reading: Reading) -> F64 {
  if reading.pointing != @pointing { return 0.0 }
  turned = angle(reading.at - @since, wave.period)
  wave.sine * turned.sin() + wave.cosine * turned.cos()
}

pub fn Fit.gear_error(self, reading: Reading) -> F64 {
  @waves.sum(wave => @error_from(wave, reading))
}

// Returns the gear with the largest swing, if that's at least this smear. A swing is the ± figure,
// which a gear only has once it could be blamed. A gear that has yet to turn once has no wave, so
// its error may be in another's swing.
pub fn Fit.likely_gear(self, smear: F64) -> Size? {
  claim if result is some(gear) {
    gear < @waves.size and @waves[gear].turns >= 3 and @waves[gear].amplitude() >= smear
  }

  claim result is none or every wave in @waves { wave.turns >= 1 }

  if @waves.any(wave => wave.turns < 1) { return none }
  var largest: Size? = none, largest_figure = 0.0
  for index, wave in @waves {
    if wave.turns < turns_to_blame { continue }

    // Figures that read the same are a tie, which goes to the first.
    figure = wave.amplitude().round_to(2)
    if largest is none or figure > largest_figure { (largest, largest_figure) = (index, figure) }
  }

  gear = try largest
  if @waves[gear].amplitude() >= smear { gear } else { none }
}

// The regression's columns. Each gear's sine and cosine follow them.
const ra_column = 0
const dec_column = 1
const time_column = 2

fn sine_column(gear: Size) -> Size { 3 + 2 * gear }

// Follows a mount for as long as it keeps tracking one target.
pub type Fitter {
  since: Moment,
  pub readonly previous: Reading,
  run_start: Moment,
  memory: Duration,
  gears: List<Turns>,
  regression: Regression,
  pub readonly periods: ProofOnly<List<Duration>>,
  pub readonly watched: ProofOnly<Duration> = proof_only(0s),
}
  claim 0s <= @watched <= @previous.at - @since
  claim @gears.size == @periods.size
  claim every i, gear in @gears {
    gear.period == @periods[i] and gear.watched == @watched and gear.last == @previous.at
  }

// `first` has to be passed to `add` too.
pub fn Fitter.new(periods: [Duration], first: Reading) -> Fitter {
  claim result.periods == periods and result.watched == 0s and identical(result.previous, first)

  Fitter {
    since: first.at,
    previous: first,
    run_start: first.at,
    memory: max((periods.max() else 0s) * remembered_turns, shortest_memory),
    gears: periods.map(period => Turns.new(period, first.at)),
    regression: Regression.new(sine_column(periods.size)),
    periods: proof_only(periods),
  }
}

// A slew leaves the gears in unknown positions, and after a long silence their turns are forgotten.
pub fn Fitter.can_go_on_to(self, reading: Reading) -> Bool {
  reading.pointing == @previous.pointing and reading.at - @previous.at <= @memory
}

// Takes the next calm reading. `is_unbroken` is false if any were left out since the last one.
pub fn Fitter.add(edit self, reading: Reading, is_unbroken: Bool) {
  require @previous.at <= reading.at

  claim @periods == old @periods and identical(@previous, reading)
  claim @watched == old @watched + if is_unbroken { reading.at - old @previous.at } else { 0s }

  // After a break the star may be somewhere new. Nor should a run's mean outlive the fit's memory.
  if not is_unbroken or reading.at - @run_start > @memory {
    @regression.start_run()
    @run_start = reading.at
  }

  elapsed = reading.at - @since
  var row: List<F64> = [reading.ra, reading.dec, elapsed.float_seconds()]
  for edit gear in @gears {
    gear.see(reading.at, is_unbroken)
    turned = angle(elapsed, gear.period)
    row.extend([turned.sin(), turned.cos()])
  }

  age = (reading.at - @previous.at).float_seconds() / @memory.float_seconds()
  @regression.add(row, (-age).exp())
  @watched = proof_only(@watched + if is_unbroken { reading.at - @previous.at } else { 0s })
  @previous = reading
}

pub fn Fitter.fit(self) -> Fit {
  claim result.at == @previous.at and result.pointing == @previous.pointing
  claim result.has_turns_within(@periods, @watched.micros())

  var waves = @gears.map(gear => Wave { period: gear.period, turns: gear.complete() })

  // Part of a turn looks like drift, and fitting both would give wild answers.
  var inputs: List<Size> = [time_column]
  for gear, wave in waves {
    if wave.turns > 0 { inputs.extend([sine_column(gear), sine_column(gear) + 1]) }
  }

  weights = @regression.solve(inputs, ra_column)
  for gear, edit wave in waves {
    if inputs.find(sine_column(gear)) is some(at) {
      (wave.sine, wave.cosine) = (weights[at], weights[at + 1])
    }
  }

  Fit {
    at: @previous.at,
    since: @since,
    pointing: @previous.pointing,
    waves,
    ra_drift: weights[0],
    dec_drift: @regression.solve([time_column], dec_column)[0],
  }
}
