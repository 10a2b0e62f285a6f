// What the screen shows, and what each key does.
import extra/term_ui as ui
import ./ranch { Ranch }

pub fn show(ranch: Ranch) {
  ui.panel(ranch.name, height: :fill, () => {
    for mount in ranch.mounts { ui.label("{mount.name}  {mount.owner}") }
  })

  if ui.is_pressed(:char('q'), help: "quit") { ui.quit() }
  ui.key_help()
}
