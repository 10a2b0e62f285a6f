// The breakdown that the chosen mount's owner would receive if the night ended now.
import extra/term_ui as ui
import ../breakdown { Outcome }
import ../report
import ./app { App, Scene }
import ./palette

pub fn show(app: App, scene: Scene) {
  owner = scene.night.telescopes[app.mount].mount.owner
  text = report.for_owner(owner, scene.night, scene.errors, scene.local)
  lines = text.lines()
  ui.scroll_list("report for {owner}", lines.size, index => {
    line = lines[index]
    style = if Outcome.all.first_where(outcome => line.starts_with("  {outcome.title}  "))
        is some(outcome) {
      palette.style_of(outcome)
    } else if line.starts_with(" ") {
      palette.plain
    } else {
      palette.heading
    }

    ui.text(line, style: style)
  })
}
