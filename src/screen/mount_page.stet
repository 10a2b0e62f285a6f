// One mount: its errors, fit and flutter, its neighbors' jolts and the sketches of its exposures.
import extra/term_ui as ui
import extra/tui { Frame, Style }
import ../breakdown
import ../log { Reading }
import ../night { Night }
import ../telescope { Telescope }
import ../words
import ./app { App, Scene }
import ./disturbances { Disturbance }
import ./palette
import ./plot { Plot, gutter }
import ./sketch
import ./timeline { Timeline }

const facts_width = 38
const card_width = 14
const card_height = 8

// With more rows than this, the nearest neighbors each get one.
const rows_without_neighbors = 22
const most_neighbor_rows = 5

pub fn show(app: App, scene: Scene) {
  night = scene.night
  ui.with_size((columns, rows) => {
    timeline = app.timeline(night, max(columns - gutter, 0)) else return ui.label("No log yet.")
    for axis in Axis.all {
      ui.canvas((edit frame) => draw_errors(edit frame, night, app.mount, timeline, axis))
    }

    lane("exposures", (edit frame) => {
      timeline.draw_exposures(edit frame, night, app.mount, app.pinned_exposure(night))
    })

    lane("neighbors", (edit frame) => draw_jolt_counts(edit frame, night, app.mount, timeline))
    spare_rows = ((rows - rows_without_neighbors) / 3).clamp(0, most_neighbor_rows)
    for neighbor in night.neighbors[app.mount].first_items(spare_rows) {
      lane("  {night.telescopes[neighbor].mount.name}", (edit frame) => {
        timeline.draw_exposures(edit frame, night, neighbor, none)
      })
    }

    lane("", (edit frame) => timeline.draw_axis(edit frame, scene.local))
    lane("flutter", (edit frame) => draw_flutter(edit frame, scene, app.mount, timeline))
    ui.row(height: :fixed(card_height), () => {
      ui.column(width: :fixed(facts_width), () => facts(app, night))
      ui.canvas((edit frame) => draw_cards(edit frame, app, scene))
    })
  })
}

fn lane(title: Str, draw: fn(edit Frame)) {
  ui.row(height: :fixed(1), () => {
    ui.label(title, style: palette.muted, width: :fixed(gutter))
    ui.canvas(draw: draw)
  })
}

table Axis | title: Str {
  ra       | "RA"
  dec      | "Dec"
}

fn Axis.of(self, reading: Reading) -> F64 {
  if self is :ra { reading.ra } else { reading.dec }
}

// Plots the readings, with the fit over them. Jolts don't set the scale, or they'd flatten the
// rest.
fn draw_errors(edit frame: Frame, night: Night, mount: Size, timeline: Timeline, axis: Axis) {
  telescope = night.telescopes[mount]
  readings = telescope.log.readings_between(timeline.start, timeline.end())
  calm = readings.filter(reading => {
    not telescope.jolts_between(reading.at, reading.at).any(jolt => jolt.covers(reading.at))
  })

  least_range = 3.0 * telescope.mount.tolerance
  var graph = Plot.new(timeline, frame.rows, calm.map(reading => axis.of(reading)), least_range)
  for reading in calm { graph.point(reading.at, axis.of(reading), palette.muted) }
  style = palette.style_of(if axis is :ra { :gears } else { :alignment })
  for stretch in calm.chunks_by(reading => reading.stretch) {
    graph.curve(stretch, fitted(telescope, stretch, axis), style)
  }

  for Disturbance { jolt, is_gust } in disturbances.between(
    night,
    mount,
    timeline.start,
    timeline.end(),
  ) {
    moved = telescope.log.readings_between(jolt.last_calm, jolt.end + 1us)
    (_, jolt_style) = palette.jolt_mark(is_gust)
    graph.curve(moved, moved.map(reading => axis.of(reading)), jolt_style)
  }

  for shift in telescope.log.shifts {
    if not timeline.start <= shift.start <= timeline.end() { continue }
    for row in 0..frame.rows {
      frame.put(gutter + timeline.position(shift.start), row, "┊", palette.muted)
    }
  }

  graph.draw(edit frame, axis.title, style)
}

// Returns the fit's value for each reading of a stretch, moved to the level of those readings.
fn fitted(telescope: Telescope, stretch: [Reading], axis: Axis) -> List<F64> {
  last = stretch.last() else return []
  fit = telescope.fit_before(last.at + 1us) else panic("there's a fit from the first reading on")
  values = stretch.map(reading => {
    seconds = (reading.at - last.at).float_seconds()
    if axis is :ra {
      fit.gear_error(reading) + fit.ra_drift * seconds
    } else {
      fit.dec_drift * seconds
    }
  })

  level = (stretch.sum(reading => axis.of(reading)) - values.sum()) / F64(stretch.size)
  values.map(value => value + level)
}

// Shows how many neighbors were jolted in each column.
fn draw_jolt_counts(edit frame: Frame, night: Night, mount: Size, timeline: Timeline) {
  if night.neighbors[mount].is_empty() { return frame.put(0, 0, "none in reach", palette.muted) }
  var counts = Map<Int, Int>()
  for neighbor in night.neighbors[mount] {
    jolts = night.telescopes[neighbor].jolts_between(timeline.start, timeline.end())
    for column in Set.of(jolts.map(jolt => timeline.position(jolt.last_calm))) {
      counts.increment(column)
    }
  }

  for column, count in counts {
    style = if count > 1 { palette.style_of(:wind) } else { palette.muted }
    frame.put(column, 0, if count > 9 { "+" } else { "{count}" }, style)
  }
}

// Gives the flutter of the latest minute in view that has one.
fn draw_flutter(edit frame: Frame, scene: Scene, mount: Size, timeline: Timeline) {
  air = scene.night.air_between(mount, timeline.start, timeline.end())
  latest = air.mine.last() else return frame.put(0, 0, "none in view", palette.muted)
  witnesses = air.witnesses(latest)
  who = "{witnesses.sharing} of {witnesses.out_of.with_noun("neighbor", "neighbors")}"
  time = scene.local.format("%H:%M", latest.minute)
  style = if air.is_rough(latest) { palette.style_of(:rough_air) } else { palette.muted }
  frame.put(0, 0, "{who} shared a flutter of {words.arcseconds(latest.size)} at {time}", style)
}

// Lists the fit as it was at the end of the chosen exposure, or as it is now.
fn facts(app: App, night: Night) {
  telescope = night.telescopes[app.mount]
  ui.label("")
  known = if app.pinned_exposure(night) is some(index) {
    telescope.fit_before(night.verdicts[app.mount][index].exposure.end)
  } else {
    telescope.latest_fit()
  }

  fit = known else return ui.label("No readings yet.", style: palette.muted)
  ui.label("Drift {words.drift(fit)}", style: palette.style_of(:alignment))
  for index, gear in telescope.mount.gears {
    ui.label(
      "{gear.name} {gear.period}s {words.wave(fit.waves[index])}",
      style: palette.style_of(:gears),
    )
  }
}

// Draws as many sketches as fit, with the chosen exposure's among them.
fn draw_cards(edit frame: Frame, app: App, scene: Scene) {
  chosen = app.exposure(scene.night) else return frame.put(0, 1, "No exposures yet.", palette.muted)
  telescope = scene.night.telescopes[app.mount]
  verdicts = scene.night.verdicts[app.mount]
  room = frame.columns / card_width
  first = max(min(chosen - room / 2, verdicts.size - room), 0)
  for place, verdict in verdicts[first..].first_items(room) {
    exposure = verdict.exposure
    outcome = breakdown.outlook(verdict)
    style = palette.style_of(outcome)
    var card = Frame.new((card_width - 2, card_height - 2))
    readings = telescope.log.readings_between(exposure.start, exposure.end)
    sketch.draw(edit card, readings, telescope.mount.tolerance, style)

    left = place * card_width + 1
    when: Text = if exposure.shutter is :open {
      "open"
    } else {
      scene.local.format("%H:%M", exposure.start)
    }

    title = "#{first + place + 1} {when}"
    frame.put(left + 1, 0, title, Style { reverse: first + place == chosen })
    frame.put_frame(left, 1, card)
    frame.put(left, card_height - 1, palette.caption(verdict), style)
  }
}
