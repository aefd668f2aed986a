// The dialogs that ask for a yes before something that can't be taken back.
import extra/term_ui as ui
import ./app { App }
import ./dialog_box
import ./keys
import ./layout { Screen }
import ./page

pub fn show_give_up(screen: Screen, edit state: App) {
  consequence = "The mountain will spit you out, and keep your sack and your pack."
  ask(screen, edit state, "Give up this trip?", consequence)
}

pub fn show_leave_mountain(screen: Screen, edit state: App) {
  if state.game.is_last_mountain() {
    consequence =
      "Your purse of {state.game.purse()} is your score. The next season starts with nothing."
    ask(screen, edit state, "End the season?", consequence)
  } else {
    ask(screen, edit state, "Leave for a new mountain?", "You can never come back to this one.")
  }
}

fn ask(screen: Screen, edit state: App, question: Str, consequence: Str) {
  ui.dialog("question", question, width: dialog_box.width, gap: 1, () => {
    ui.text(consequence)
    page.show(dialog_box.footer(screen, state, [("y", "yes"), ("n", "no")]))
    keys.in_question(edit state)
  })
}
