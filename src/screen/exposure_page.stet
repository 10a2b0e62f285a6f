// One exposure: its star, and its smear taken apart into gears, drift, wind and rough air.
import extra/term_ui as ui
import extra/tui { Style }
import ../blame { Evidence, Parts }
import ../breakdown
import ../night { Verdict }
import ../words
import ./app { App, Scene }
import ./palette
import ./plot { Plot, gutter, rows_for_scale }
import ./sketch
import ./timeline { Timeline }

pub fn show(app: App, scene: Scene) {
  night = scene.night
  index =
    app.exposure(night) else return ui.column(height: :fill, () => ui.label("No exposures yet."))
  verdict = night.verdicts[app.mount][index]
  telescope = night.telescopes[app.mount]
  style = palette.style_of(breakdown.outlook(verdict))
  readings = telescope.log.readings_between(verdict.exposure.start, verdict.exposure.end)
  ui.row(height: :fill, gap: 1, () => {
    ui.column(width: :percent(40), () => {
      start = scene.local.format("%H:%M:%S", verdict.exposure.start)
      ui.label("#{index + 1} from {start} for {words.stopwatch(verdict.exposure.length())}")
      ui.text(words.verdict(telescope.mount, verdict), style: Style { ..style, bold: true })
      ui.canvas((edit frame) => sketch.draw(edit frame, readings, telescope.mount.tolerance, style))
      measurements(verdict, readings.size)
    })

    ui.column(width: :fill, () => {
      if night.evidence(app.mount, verdict.exposure) is some(evidence) and not readings.is_empty() {
        separated(evidence, verdict, telescope.mount.tolerance)
      }
    })
  })
}

fn measurements(verdict: Verdict, reading_count: Size) {
  shape = verdict.judgment.shape
  if verdict.judgment.grade is not :unjudged {
    ui.label("Smear {words.arcseconds(shape.smear)}, width {words.arcseconds(shape.width)}")
  }

  if verdict.judgment.shifting > 0s {
    ui.label("{words.stopwatch(verdict.judgment.shifting)} of shifts left out")
  }

  ui.label("{reading_count.with_noun("reading", "readings")}, RA → Dec ↑", style: palette.muted)
}

data Lane { title: Text, values: List<F64>, style: Style }

fn lane_for(name: Str, part: [F64], parts: Parts, style: Style) -> Lane {
  percent = (100.0 * parts.share(part)).round().to_int_clamped()
  Lane { title: "{name} {percent}%", values: part, style }
}

fn lanes(parts: Parts) -> List<Lane> {
  var found: List<Lane> = [
    Lane { title: "Total", values: parts.motion, style: palette.plain },
    lane_for("Gear", parts.gears, parts, palette.style_of(:gears)),
    lane_for("Drift", parts.drift, parts, palette.style_of(:alignment)),
    lane_for("Wind", parts.wind, parts, palette.style_of(:wind)),
    lane_for("Rough", parts.rough_air, parts, palette.style_of(:rough_air)),
    lane_for("Rest", parts.rest, parts, palette.muted),
  ]

  if parts.doubtful.any(value => value != 0.0) {
    found.push(lane_for("Unsure", parts.doubtful, parts, palette.style_of(:unexplained)))
  }

  found
}

// Every part is drawn to the same scale, so that their sizes can be compared by eye.
fn separated(evidence: Evidence, verdict: Verdict, tolerance: F64) {
  ui.label("Motion along the smear, and each part's share", style: palette.muted)
  all_lanes = lanes(evidence.parts(verdict.judgment.shape.direction))
  every_value = all_lanes.flat_map(lane => copy lane.values)
  exposure = verdict.exposure
  ui.with_size((columns, rows) => {
    timeline = Timeline {
      start: exposure.start,
      length: exposure.length(),
      columns: max(columns - gutter, 0),
    }

    height = rows / all_lanes.size
    blank = Plot.new(timeline, height, every_value, 2.0 * tolerance)
    for lane in all_lanes {
      ui.canvas(height: :fixed(height), (edit frame) => {
        var graph = copy blank
        graph.curve(evidence.readings, lane.values, lane.style)
        graph.draw(edit frame, lane.title, lane.style)
      })
    }

    if height < rows_for_scale {
      ui.label("Each is drawn from {blank.scale()}", style: palette.muted)
    }
  })
}
