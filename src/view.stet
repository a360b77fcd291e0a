// What the screen shows, and what each key does.
import extra/term_ui as ui
import extra/tui { Style }
import ./app { App }
import ./banner

// This runs again after every key or timer, so change the state only inside a handler.
pub fn show(edit app: App) {
  ui.label(" {app.station.plan.station}", style: Style { bold: true })
  banner.show(app)
  ui.spacer()
  if ui.is_pressed(:char('q'), help: "quit") { ui.quit() }
  ui.key_help()
}
