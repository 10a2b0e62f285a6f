// Every mount on one page. Their timelines line up, so a gust shows as a column of marks.
import extra/term_ui as ui
import extra/tui { Run, Style }
import ../breakdown { Breakdown, Outcome }
import ../log { longest_gap }
import ../night { Night }
import ../words
import ./app { App, Scene }
import ./palette

const name_width = 8
const owner_width = 8
const now_width = 16
const usable_width = 7
const labels_width = name_width + owner_width + now_width + usable_width

pub fn show(edit app: App, scene: Scene) {
  ui.with_size((columns, _) => {
    // The list's scrollbar takes a column.
    timeline_width = max(columns - labels_width - 1, 0)
    ui.row(() => {
      cell("Mount", name_width, palette.heading)
      cell("Owner", owner_width, palette.heading)
      cell("Smear now", now_width, palette.heading)
      cell("Usable", usable_width, palette.heading)
      ui.canvas(height: :fixed(1), (edit frame) => {
        if app.timeline(scene.night, timeline_width) is some(timeline) {
          timeline.draw_axis(edit frame, scene.local)
        }
      })
    })

    app.mount = ui.list("mounts", scene.night.telescopes.size, app.mount, mount => {
      mount_row(app, scene, mount, timeline_width)
    })
  })

  legend()
}

fn cell(text: Str, width: Size, style: Style) {
  ui.label(tui.truncate(text, max(width - 1, 0)), style: style, width: :fixed(width))
}

fn mount_row(app: App, scene: Scene, mount: Size, timeline_width: Size) {
  night = scene.night
  breakdown = Breakdown.of(night.verdicts[mount])
  usable = breakdown.time(:usable)
  judged = Outcome.all.sum(outcome => if outcome.is_fault() { breakdown.time(outcome) } else { 0 })
    + usable
  status = status_of(scene, mount)
  ui.row(() => {
    name = night.telescopes[mount].mount.name
    if scene.warnings(mount).is_empty() {
      cell(name, name_width, palette.heading)
    } else {
      cell("*{name}", name_width, palette.warning)
    }

    cell(night.telescopes[mount].mount.owner, owner_width, palette.plain)
    cell(status.text, now_width, status.style)
    cell(
      if judged == 0 { "" } else { "{usable * 100 / judged}%".pad_start(5) },
      usable_width,
      palette.plain,
    )
    ui.canvas(height: :fixed(1), (edit frame) => {
      timeline = app.timeline(night, timeline_width) else return
      chosen = if mount == app.mount { app.pinned_exposure(night) } else { none }
      timeline.draw_exposures(edit frame, night, mount, chosen)
    })
  })
}

// Says what a mount is doing as of the latest event on the ranch.
fn status_of(scene: Scene, mount: Size) -> Run {
  night = scene.night
  log = night.telescopes[mount].log
  if scene.errors[mount] is not none {
    return Run { text: "can't read log", style: palette.warning }
  }

  latest = log.latest else return muted("no log yet")
  (_, now) = night.span() else panic("this mount has an event")
  if log.shifts.last() is some(shift) and now <= shift.settled { return muted("settling") }
  if now - latest > longest_gap { return muted("silent {words.stopwatch(now - latest)}") }
  verdict = night.verdicts[mount].last() else return muted("idle")
  if verdict.exposure.shutter is not :open { return muted("idle") }

  outcome = breakdown.outlook(verdict)
  if outcome is :unjudged { return muted("exposing") }
  Run { text: palette.caption(verdict), style: palette.style_of(outcome) }
}

fn muted(text: Str) -> Run { Run { text, style: palette.muted } }

// The first line is for the exposures' bars, and the second for the marks that are drawn over them.
fn legend() {
  var bars = List<Run>(), marks = List<Run>()
  for outcome in Outcome.all {
    if outcome is :shifting { continue }
    symbols = palette.symbols_of(outcome)
    bars.push(Run { text: "{symbols.mark} {symbols.word}  ", style: palette.style_of(outcome) })
  }

  for (is_gust, word) in [(true, "gust"), (false, "jolt")] {
    (mark, style) = palette.jolt_mark(is_gust)
    marks.push(Run { text: "{mark} {word}  ", style })
  }

  style = palette.style_of(:rough_air)
  marks.push(Run { text: "{palette.rough_minute_mark} rough minute", style })
  ui.styled_text(bars, wraps: false)
  ui.styled_text(marks, wraps: false)
}
