// What the screen shows, and what each key does.
import extra/term_ui as ui
import ./app { App, Scene }
import ./palette
import ./ranch_page

// `status` says where the logs are coming from.
pub fn show(edit app: App, scene: Scene, status: Str) {
  header(app, scene, status)
  ranch_page.show(edit app, scene)
  if scene.warning(app.mount) is some(warning) { ui.label(warning, style: palette.warning) }
  ui.label("↑↓ mount  ←→ exposure  +- zoom  n now  q quit", style: palette.muted)
  handle_keys(edit app, scene)
}

fn header(app: App, scene: Scene, status: Str) {
  ui.row(gap: 2, () => {
    ui.label(scene.night.name, style: palette.heading, width: :at_most(20))
    ui.spacer()
    if app.cursor is none {
      ui.label(status, style: palette.muted)
    } else {
      ui.label("looking back", style: palette.warning)
    }

    if scene.night.span() is some((_, now)) { ui.label(scene.local.format("%H:%M:%S %Z", now)) }
  })
}

fn handle_keys(edit app: App, scene: Scene) {
  if ui.is_pressed(:left) { app.go_to_earlier_exposure(scene.night) }
  if ui.is_pressed(:right) { app.go_to_later_exposure(scene.night) }
  if ui.is_pressed(:char('n')) { app.follow_logs() }
  if ui.is_pressed(:char('+')) or ui.is_pressed(:char('=')) { app.zoom_in() }
  if ui.is_pressed(:char('-')) { app.zoom_out() }
  if ui.is_pressed(:char('q')) { ui.quit() }
}
