// A graph of arcseconds against time, with its title and its scale in a gutter on the left.
import extra/tui { Frame, Style }
import ../log { Reading }
import ./dots { Dots }
import ./palette
import ./timeline { Timeline }

pub const gutter = 12

// A lower graph only has room for its title.
pub const rows_for_scale = 3

pub type Plot { timeline: Timeline, low: F64, high: F64, picture: Dots }

// The scale holds all of `values`, and covers at least `least_range`.
pub fn Plot.new(timeline: Timeline, rows: Size, values: [F64], least_range: F64) -> Plot {
  (low, high) = (values.min() else 0.0, values.max() else 0.0)
  margin = max(least_range - (high - low), 0.0) / 2.0
  Plot {
    timeline,
    low: low - margin,
    high: high + margin,
    picture: Dots.new(timeline.columns, rows),
  }
}

// A value that's off the scale is drawn at its edge.
fn Plot.dot(self, at: Moment, value: F64) -> (Int, Int) {
  bottom = max(@picture.height - 1, 0)
  y = ((@high - value) / (@high - @low) * F64(bottom)).round().to_int_clamped(0, bottom)
  (@timeline.position(at, dots.across), y)
}

pub fn Plot.point(edit self, at: Moment, value: F64, style: Style) {
  (x, y) = @dot(at, value)
  @picture.set(x, y, style)
}

// Joins up a value for each reading, except where the star wasn't being watched.
pub fn Plot.curve(edit self, readings: [Reading], values: [F64], style: Style) {
  require values.size == readings.size

  for i, reading in readings {
    from = if i > 0 and reading.follows(readings[i - 1]) { i - 1 } else { i }
    @picture.line(@dot(readings[from].at, values[from]), @dot(reading.at, values[i]), style)
  }
}

pub fn Plot.draw(self, edit frame: Frame, title: Str, style: Style) {
  if frame.rows >= rows_for_scale {
    frame.put(0, 0, scale_label(@high), palette.muted)
    frame.put(0, frame.rows - 1, scale_label(@low), palette.muted)
  }

  frame.put(0, (frame.rows - 1) / 2, title, style)
  for row in 0..frame.rows {
    frame.put(gutter - 1, row, if row == 0 { "┬" } else { "│" }, palette.muted)
  }

  @picture.draw(edit frame, gutter, 0)
}

pub fn Plot.scale(self) -> Text { "{@low.to_fixed(1)}\" to {@high.to_fixed(1)}\"" }

fn scale_label(value: F64) -> Text { "{value.to_fixed(1)}\"".pad_start(gutter - 1) }
