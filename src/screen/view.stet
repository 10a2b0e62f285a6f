// What the screen shows, and what each key does.
import extra/term_ui as ui
import extra/tui { Style }
import ../words
import ./app { App, Page, Scene }
import ./exposure_page
import ./mount_page
import ./palette
import ./ranch_page

// `status` says where the logs are coming from.
pub fn show(edit app: App, scene: Scene, status: Str) {
  header(app, scene, status)
  match app.page {
    :ranch => ranch_page.show(edit app, scene)
    :mount => {
      mount_title(app, scene)
      mount_page.show(app, scene)
    }
    :exposure => {
      mount_title(app, scene)
      exposure_page.show(app, scene)
    }
  }

  if scene.warning(app.mount) is some(warning) { ui.label(warning, style: palette.warning) }
  ui.label(
    "Enter closer  Esc back  ↑↓ mount  ←→ exposure  +- zoom  n now  q quit",
    style: palette.muted,
  )
  handle_keys(edit app, scene)
}

fn header(app: App, scene: Scene, status: Str) {
  ui.row(gap: 2, () => {
    ui.label(scene.night.name, style: palette.heading, width: :at_most(20))
    for index, page in Page.all {
      style = if page == app.page { Style { bold: true, underline: true } } else { palette.muted }
      ui.label("{index + 1} {page.title}", style: style)
    }

    ui.spacer()
    if app.cursor is none {
      ui.label(status, style: palette.muted)
    } else {
      ui.label("looking back", style: palette.warning)
    }

    if scene.night.span() is some((_, now)) { ui.label(scene.local.format("%H:%M:%S %Z", now)) }
  })
}

fn mount_title(app: App, scene: Scene) {
  mount = scene.night.telescopes[app.mount].mount
  ui.row(gap: 2, () => {
    ui.label(mount.name, style: palette.heading)
    ui.label("{mount.owner}, who allows a smear of {words.arcseconds(mount.tolerance)}")
  })
}

fn handle_keys(edit app: App, scene: Scene) {
  for index, page in Page.all {
    if ui.is_pressed(:char(Char(u8('1' + index)))) { app.page = page }
  }

  if ui.is_pressed(:enter) { app.turn_page(1) }
  if ui.is_pressed(:escape) { app.turn_page(-1) }

  // On the ranch page, the list takes these two first.
  if ui.is_pressed(:up) { app.move_to_mount(scene.night, -1) }
  if ui.is_pressed(:down) { app.move_to_mount(scene.night, 1) }
  if ui.is_pressed(:left) { app.go_to_earlier_exposure(scene.night) }
  if ui.is_pressed(:right) { app.go_to_later_exposure(scene.night) }
  if ui.is_pressed(:char('n')) { app.follow_logs() }
  if ui.is_pressed(:char('+')) or ui.is_pressed(:char('=')) { app.zoom_in() }
  if ui.is_pressed(:char('-')) { app.zoom_out() }
  if ui.is_pressed(:char('q')) { ui.quit() }
}
