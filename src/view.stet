// What the screen shows, and what each key does.
import extra/term_ui as ui
import ./app { App }
import ./map

// This runs again after every key, so it changes the state only inside a handler.
pub fn show(app: App) {
  ui.label("The Mountain That Heals")
  ui.canvas((edit frame) => map.draw(edit frame, app.terrain, app.veins))
  if ui.is_pressed(:char('q'), help: "quit") { ui.quit() }
  ui.key_help()
}
