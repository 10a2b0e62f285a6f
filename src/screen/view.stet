// What the screen shows, and what each key does.
import extra/term_ui as ui
import extra/tui { Style }
import ../words
import ./app { App, Page, Scene }
import ./exposure_page
import ./mount_page
import ./palette
import ./ranch_page
import ./report_page

const notice_time = 8s

// `status` says where the logs are coming from.
pub fn show(edit app: App, scene: Scene, status: Str) {
  header(app, scene, status)
  match app.page {
    :ranch => ranch_page.show(edit app, scene)
    :mount => {
      mount_title(app, scene)
      mount_page.show(app, scene)
    }
    :exposure => {
      mount_title(app, scene)
      exposure_page.show(app, scene)
    }
    :report => report_page.show(app, scene)
  }

  footer(edit app, scene)
  handle_keys(edit app, scene)
  if app.is_help_open { help(edit app) }
}

table key_hints(page: Page) -> Str {
  :ranch or :mount => "↑↓ mount  ←→ exposure  Enter closer  Esc back  +- zoom  n now"
  :exposure        => "↑↓ mount  ←→ exposure  Enter report  Esc back  n now"
  :report          => "↑↓ scroll  ←→ owner  w write the reports  Esc back"
}

fn footer(edit app: App, scene: Scene) {
  for warning in scene.warnings(app.mount) { ui.label(warning, style: palette.warning) }
  if app.notice is some(notice) {
    ui.text(notice, style: palette.heading)
    if ui.after(notice, notice_time) { app.notice = none }
  }

  ui.label("{key_hints(app.page)}  ? help  q quit", style: palette.muted)
}

const help_text = """
  1 2 3 4     Go to a page. Enter goes on a page, and Esc goes back.
  ↑ ↓         Choose a mount, or scroll a report.
  ← →         Step through its exposures, or choose an owner's report.
  n           Stop looking back, and follow the logs again.
  + -         Show less or more of the night.
  w           Write every owner's report.
  Space, f    In the demo, pause it or change its speed.

  Smear is how far the star strays along its longest direction (RMS).
  In a plot, dots are readings, the curve is the fit, and ┊ is a shift.
  ≈ is a gust that neighbors shared, and ! is a jolt of the mount's own.
  The neighbors row counts how many of them were jolted at each moment.
  Flutter is how far the star jumps about from one reading to the next.
  ~ is a rough minute: its flutter is over the tolerance, and shared by
  at least half of the neighbors that have one. R marks an exposure that
  this rough air spoiled, and Rough is its share of the smear.
  """

fn help(edit app: App) {
  ui.dialog("help", "Help", width: :fixed(76), () => {
    ui.text(help_text)
    for key in [tui.Key.escape, :enter, :char('?'), :char('q')] {
      if ui.is_pressed(key) { app.is_help_open = false }
    }
  })
}

fn header(app: App, scene: Scene, status: Str) {
  ui.row(gap: 2, () => {
    ui.label(scene.night.name, style: palette.heading, width: :at_most(12))
    for index, page in Page.all {
      style = if page == app.page { Style { bold: true, underline: true } } else { palette.muted }
      ui.label("{index + 1} {page.title}", style: style)
    }

    ui.spacer()
    if app.cursor is none {
      ui.label(status, style: palette.muted)
    } else {
      ui.label("looking back", style: palette.warning)
    }

    if scene.night.span() is some((_, now)) { ui.label(scene.local.format("%H:%M:%S %Z", now)) }
  })
}

fn mount_title(app: App, scene: Scene) {
  mount = scene.night.telescopes[app.mount].mount
  ui.row(gap: 2, () => {
    ui.label(mount.name, style: palette.heading)
    ui.label("{mount.owner}, who allows a smear of {words.arcseconds(mount.tolerance)}")
  })
}

fn handle_keys(edit app: App, scene: Scene) {
  for index, page in Page.all {
    if ui.is_pressed(:char(Char(u8('1' + index)))) { app.page = page }
  }

  if ui.is_pressed(:enter) { app.turn_page(1) }
  if ui.is_pressed(:escape) { app.turn_page(-1) }

  // On a page with a list, the list takes these two first.
  if ui.is_pressed(:up) { app.move_to_mount(scene.night, -1) }
  if ui.is_pressed(:down) { app.move_to_mount(scene.night, 1) }
  if app.page is :report {
    if ui.is_pressed(:left) { app.move_to_owner(scene.night, -1) }
    if ui.is_pressed(:right) { app.move_to_owner(scene.night, 1) }
  } else {
    if ui.is_pressed(:left) { app.go_to_earlier_exposure(scene.night) }
    if ui.is_pressed(:right) { app.go_to_later_exposure(scene.night) }
  }

  if ui.is_pressed(:char('?')) { app.is_help_open = true }
  if ui.is_pressed(:char('n')) { app.follow_logs() }
  if ui.is_pressed(:char('+')) or ui.is_pressed(:char('=')) { app.zoom_in() }
  if ui.is_pressed(:char('-')) { app.zoom_out() }
  if ui.is_pressed(:char('q')) { ui.quit() }
}
