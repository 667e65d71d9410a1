// What the screen shows, and what each key does.
import extra/term_ui as ui
import ./app { App }
import ./view/look
import ./view/overview

// This runs again after every key, so the state may change only inside a handler.
pub fn show(edit app: App) {
  ui.label(" Why that wrong answer", style: look.heading)
  overview.show(edit app)

  if ui.is_pressed(:char('q'), help: "quit") { ui.quit() }
  ui.key_help()
}
