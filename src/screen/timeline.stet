// Lays a part of the night across a row of columns.
import zone { Zone }
import extra/tui { Frame, Style }
import ../breakdown { Outcome }
import ../night { Night }
import ./disturbances { Disturbance }
import ./palette

pub data Timeline { start: Moment, length: Duration, columns: Size }

pub fn Timeline.end(self) -> Moment { @start + @length }

// Returns where a time falls if each column is split into this many parts. It may be off either
// end.
pub fn Timeline.position(self, time: Moment, parts: Int = 1) -> Int {
  share = (time - @start).float_seconds() / @length.float_seconds()
  (share * F64(@columns * parts - 1)).round().to_int_clamped(-1, @columns * parts)
}

const tick_spacings = [1m, 2m, 5m, 10m, 15m, 30m, 1h, 2h, 4h]
const columns_for_a_tick = 9

pub fn Timeline.draw_axis(self, edit frame: Frame, local: Zone) {
  spacing =
    tick_spacings.first_where(each => each * @columns >= @length * columns_for_a_tick) else 12h

  // Ticks fall on round local times.
  offset = Duration.from_seconds(local.offset_at(@start).seconds)
  var tick = (@start + offset).round_up(spacing) - offset
  while @position(tick) + 6 <= @columns {
    frame.put(@position(tick), 0, local.format("╷%H:%M", tick), palette.muted)
    tick += spacing
  }
}

// Jolts would hide everything else if a column held more time than this.
const longest_column_with_jolts = 3m

// Draws a bar for each of a mount's exposures, and marks for its rough minutes and jolts.
pub fn Timeline.draw_exposures(self, edit frame: Frame, night: Night, mount: Size, chosen: Size?) {
  var bars = List<Bar>()
  for index, verdict in night.verdicts[mount] {
    exposure = verdict.exposure
    if exposure.end < @start or exposure.start > @end() { continue }
    first = max(@position(exposure.start), 0)
    width = max(@position(exposure.end) - first, 1)
    bars.push(Bar { first, width, outcome: breakdown.outlook(verdict), is_chosen: chosen == index })
  }

  // Where several share a column, a spoiled one isn't hidden behind a good one.
  bars.sort_by(bar => (bar.is_chosen, bar.outcome.is_fault()))
  for bar in bars {
    frame.put(bar.first, 0, palette.symbols_of(bar.outcome).fill.repeat(bar.width), bar.style())
    if bar.outcome is :usable and bar.width > 1 { frame.put(bar.first, 0, "╺", bar.style()) }
  }

  // These come before the jolts and the letters, so as never to hide one.
  @draw_rough_minutes(edit frame, night, mount, bars.first_where(bar => bar.is_chosen))

  var jolted = Set<Int>()
  if @length <= longest_column_with_jolts * @columns {
    for Disturbance { jolt, is_gust } in disturbances.between(night, mount, @start, @end()) {
      (mark, style) = palette.jolt_mark(is_gust)
      frame.put(@position(jolt.last_calm), 0, mark, style)
      jolted.add(@position(jolt.last_calm))
    }
  }

  for bar in bars {
    if not bar.outcome.is_fault() { continue }
    var column = bar.first
    while jolted.has(column) and column < bar.first + bar.width - 1 { column += 1 }
    frame.put(column, 0, palette.symbols_of(bar.outcome).mark, bar.style())
  }
}

// They may cover all of the chosen exposure's bar, so they keep its highlight.
fn Timeline.draw_rough_minutes(self, edit frame: Frame, night: Night, mount: Size, chosen: Bar?) {
  for rough in night.air_between(mount, @start, @end()).rough_minutes() {
    first = max(@position(rough.minute), 0)
    for column in first..max(@position(rough.minute + 1m), first + 1) {
      is_chosen = chosen is some(bar) and bar.first <= column < bar.first + bar.width
      style = Style { ..palette.style_of(:rough_air), reverse: is_chosen }
      frame.put(column, 0, palette.rough_minute_mark, style)
    }
  }
}

data Bar { first: Int, width: Size, outcome: Outcome, is_chosen: Bool }

fn Bar.style(self) -> Style { Style { ..palette.style_of(@outcome), reverse: @is_chosen } }
