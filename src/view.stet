// What the screen shows, and what each key does.
import extra/term_ui as ui
import ./app { App }
import ./portrait

// This runs again after every key or timer, so change the state only inside a handler.
pub fn show(edit app: App) {
  for line in portrait.lines(app.face) { ui.label(line) }
  if ui.is_pressed(:char('q'), help: "quit") { ui.quit() }
  ui.key_help()
}
