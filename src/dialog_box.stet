// What all the dialogs have in common.
import extra/term_ui as ui
import ./app { App, Dialog }
import ./layout { Screen }
import ./page { Hint, Page }

pub const width: ui.Length = :fixed(layout.dialog_columns)

// Whether the open dialog may reach the lines under the map. They then make way for it, so that no
// half of a sentence is left showing, and the dialog carries any warning itself.
pub fn covers_status(screen: Screen, state: App) -> Bool {
  state.dialog is some(dialog) and takes_the_screen(dialog, screen.is_small())
}

table takes_the_screen(dialog: Dialog, is_small: Bool) -> Bool {
  :help                     | _    => true
  :store or :leave_mountain | true => true
  _                         | _    => false
}

// A dialog ends with its keys, under any warning that would otherwise be out of sight.
pub fn footer(screen: Screen, state: App, hints: [Hint]) -> Page {
  var rows = page.of_hints(hints, screen.columns_in_dialog())
  if covers_status(screen, state) and state.warning is some(warning) {
    rows.insert(0, page.paragraph(warning, page.alarm))
  }

  rows
}
