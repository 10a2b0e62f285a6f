// Sketches the star that an exposure is recording. Each reading adds its seconds of blurred light
// where the star was, so the sketch grows as the exposure goes on.
import extra/tui { Frame, Style }
import ../log { Reading }
import ../shape
import ./dots { Dots }
import ./palette

// These are in multiples of the mount's tolerance.
const blur = 0.35
const usual_radius = 3.0

// A spot is solid once it has had this many seconds of light.
const solid_light = 40.0

// An ordered dither. A dot is lit if its brightness, in sixteenths, is above its number here.
const thresholds = [[0, 8, 2, 10], [12, 4, 14, 6], [3, 11, 1, 9], [15, 7, 13, 5]]

// Returns a radius that holds the whole star, in arcseconds. Cutting off a long tail would make a
// spoiled star look round.
fn radius_to_fit(readings: [Reading], tolerance: F64) -> F64 {
  lit = shape.trail(readings).filter(spot => spot.seconds > 0.0)
  furthest = lit.map(spot => max(spot.ra.abs(), spot.dec.abs())).max() else 0.0
  tolerance * max(usual_radius, (furthest / tolerance + 2.0 * blur).ceil())
}

// Returns the seconds that the star spent on each dot of a square, with RA across and Dec up.
fn dwell_times(readings: [Reading], radius: F64, size: Size) -> Map<(Int, Int), F64> {
  var times = Map<(Int, Int), F64>()
  for spot in shape.trail(readings) {
    x = ((1.0 + spot.ra / radius) * F64(size) / 2.0).round().to_int(0, size) else continue
    y = ((1.0 - spot.dec / radius) * F64(size) / 2.0).round().to_int(0, size) else continue
    times.get_or_insert((x, y), 0.0) += spot.seconds
  }

  times
}

// Returns the light on each dot, row by row.
fn light(readings: [Reading], tolerance: F64, radius: F64, size: Size) -> List<F64> {
  spread = max(blur * tolerance / radius * F64(size) / 2.0, 0.5)
  reach = (4.0 * spread).ceil().to_int_clamped(1, max(size, 1))
  falloff = List.filled_by(reach + 1, distance => (-0.5 * (F64(distance) / spread).powi(2)).exp())
  var seconds = List.filled(size * size, 0.0)
  for (star_x, star_y), time in dwell_times(readings, radius, size) {
    for y in max(star_y - reach, 0)..min(star_y + reach + 1, size) {
      for x in max(star_x - reach, 0)..min(star_x + reach + 1, size) {
        seconds[y * size + x] += time * falloff[(x - star_x).abs()] * falloff[(y - star_y).abs()]
      }
    }
  }

  seconds
}

// Draws the star in the largest square that fits in the middle of the frame, with its radius in the
// corner.
pub fn draw(edit frame: Frame, readings: [Reading], tolerance: F64, style: Style) {
  radius = radius_to_fit(readings, tolerance)
  rows = min(frame.rows, frame.columns / 2)
  var picture = Dots.new(2 * rows, rows)
  size = picture.width
  for index, seconds in light(readings, tolerance, radius, size) {
    (x, y) = (index % size, index / size)

    // Brightness is stretched, as it is in any astrophoto, so that a brief gust leaves a faint
    // trail.
    brightness = seconds.log1p() / solid_light.log1p()
    if 16.0 * brightness > F64(thresholds[y % 4][x % 4]) + 1.5 or brightness >= 1.0 {
      picture.set(x, y, style)
    }
  }

  (left, top) = ((frame.columns - 2 * rows) / 2, (frame.rows - rows) / 2)
  frame.put(left, top + rows - 1, "±{radius.round_to(1)}\"", palette.muted)
  picture.draw(edit frame, left, top)
}
