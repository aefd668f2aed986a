// Puts the screen together, from the map, the lines around it, the keys and any dialog.
import extra/term_ui as ui
import ./app { App }
import ./dialog_box
import ./help
import ./keys
import ./layout { Screen }
import ./map { Scene }
import ./question
import ./status
import ./store

const replay_beat = 40ms

// This runs again after every key, so it changes the state only inside a handler.
pub fn show(edit state: App) {
  ui.with_size((columns, rows) => show_on(Screen { columns, rows }, edit state))
}

fn show_on(screen: Screen, edit state: App) {
  scene = Scene.new(state)
  ui.column(height: :fill, padding: (layout.margin, 0), () => {
    status.show_title(screen, state.game)
    ui.canvas((edit frame) => scene.draw(edit frame))
    if not dialog_box.covers_status(screen, state) {
      status.show_under_map(screen, state, scene.countdowns)
    }
  })

  keys.on_map(edit state)
  if state.replay is not none and ui.every("replay", replay_beat) { state.advance_replay() }

  match state.dialog else return {
    :help => help.show(screen, edit state)
    :store => store.show(screen, edit state)
    :give_up => question.show_give_up(screen, edit state)
    :leave_mountain => question.show_leave_mountain(screen, edit state)
  }
}
