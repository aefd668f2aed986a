// What the screen shows.
import extra/term_ui as ui
import ./app { App, Dialog }
import ./help
import ./keys
import ./layout { Screen }
import ./map { Scene }
import ./page { Hint, Page, alarm }
import ./status
import ./store

const replay_beat = 40ms

const dialog_width: ui.Length = :fixed(layout.dialog_columns)

// Whether the dialog may reach the lines under the map. They then make way for it, so that no half
// of a sentence is left showing, and the dialog carries any warning itself.
table takes_the_screen(dialog: Dialog, is_small: Bool) -> Bool {
  :help                     | _    => true
  :store or :leave_mountain | true => true
  _                         | _    => false
}

// This runs again after every key, so it changes the state only inside a handler.
pub fn show(edit state: App) {
  ui.with_size((columns, rows) => show_on(Screen { columns, rows }, edit state))
}

fn show_on(screen: Screen, edit state: App) {
  scene = Scene.new(state)
  ui.column(height: :fill, padding: (layout.margin, 0), () => {
    status.show_title(screen, state.game)
    ui.canvas((edit frame) => scene.draw(edit frame))
    if not is_covered(screen, state) { status.show_under_map(screen, state, scene.countdowns) }
  })

  keys.on_map(edit state)
  if state.replay is not none and ui.every("replay", replay_beat) { state.advance_replay() }
  if state.dialog is some(dialog) { show_dialog(screen, edit state, dialog) }
}

fn is_covered(screen: Screen, state: App) -> Bool {
  state.dialog is some(dialog) and takes_the_screen(dialog, screen.is_small())
}

// A dialog ends with its keys, under any warning that would otherwise be out of sight.
fn footer(screen: Screen, state: App, hints: [Hint]) -> Page {
  var rows = page.of_hints(hints, screen.columns_in_dialog())
  if is_covered(screen, state) and state.warning is some(warning) {
    rows.insert(0, page.paragraph(warning, alarm))
  }

  rows
}

fn show_dialog(screen: Screen, edit state: App, dialog: Dialog) {
  match dialog {
    :help => show_help(screen, edit state)
    :store => show_store(screen, edit state)
    :leave_mountain if state.game.is_last_mountain() => ask(
      screen,
      edit state,
      "End the season?",
      "Your purse of {state.game.purse()} is your score. The next season starts with nothing.",
    )
    :leave_mountain =>
      ask(screen, edit state, "Leave for a new mountain?", "You can never come back to this one.")
    :give_up => ask(
      screen,
      edit state,
      "Give up this trip?",
      "The mountain will spit you out, and keep your sack and your pack.",
    )
  }
}

fn show_help(screen: Screen, edit state: App) {
  columns = screen.columns_in_dialog()
  move = ("←↑↓→, wasd or hjkl", "move")
  close = ("Esc", "back to the game")
  (contents, hints) = (help.contents(columns), footer(screen, state, [move, close]))
  spare_rows = screen.rows_in_dialog() - page.height(contents + hints, columns)
  height: ui.Length = if spare_rows < 0 { :fill } else { :fit }
  gap = if spare_rows > 0 { 1 } else { 0 }

  ui.dialog("help", "How to play", width: dialog_width, height: height, gap: gap, () => {
    if spare_rows < 0 {
      ui.scroll(
        "contents",
        () => ui.with_size(height: :fit, (width, _) => page.show(help.contents(width))),
      )
      page.show(footer(screen, state, [move, ("↑↓ PgUp PgDn", "scroll"), close]))
    } else {
      page.show(contents)
      page.show(hints)
    }

    keys.in_help(edit state)
  })
}

fn show_store(screen: Screen, edit state: App) {
  ui.dialog("store", "The store", width: dialog_width, () => {
    hints = footer(screen, state, [("1 to 4", "buy"), ("Esc", "back to camp")])
    store.show(state, screen.columns_in_dialog(), screen.rows_in_dialog(), hints)
    keys.in_store(edit state)
  })
}

fn ask(screen: Screen, edit state: App, question: Str, consequence: Str) {
  ui.dialog("question", question, width: dialog_width, gap: 1, () => {
    ui.text(consequence)
    page.show(footer(screen, state, [("y", "yes"), ("n", "no")]))
    keys.in_question(edit state)
  })
}
