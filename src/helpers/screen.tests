// Runs the view with no terminal, and reads what it draws.
import extra/term_ui as ui
import ../app { App }
import ../grid { Spot }
import ../view

pub const enter = "\r"
pub const esc = "\x1b"
pub const page_down = "\x1b[6~"

// Returns the text on the screen, once the session's events have been handled.
pub fn render(edit session: ui.Session, edit state: App) -> Text {
  session.render((edit provider) => with ui.View = edit provider { view.show(edit state) }).text()
}

// Types in a session that lasts, for a test that scrolls, resizes or lets time pass.
pub fn type_in(edit session: ui.Session, edit state: App, keys: Str) -> Text {
  session.send_keys(keys, uses_alt: false)
  render(edit session, edit state)
}

// Returns the screen just after these keys are typed, before any night has been shown.
pub fn type_keys(edit state: App, keys: Str, size: (Int, Int) = (80, 24)) -> Text {
  var session = ui.Session.new(size)
  type_in(edit session, edit state, keys)
}

// Returns the screen once any night has passed.
pub fn morning_screen(edit state: App) -> Text {
  while state.replay is not none { state.advance_replay() }
  type_keys(edit state, "")
}

// Types the keys, lets any night pass, and looks for the entries.
pub fn check(edit state: App, keys: Str, entries: [Str]) {
  _ = type_keys(edit state, keys)
  check_entries(morning_screen(edit state), entries)
}

// Each of these has to show whole on one row, and two columns from any other, so that Purse 15
// doesn't pass for Purse 1.
pub fn check_entries(screen: Str, entries: [Str]) {
  spaced = " {without_sides(screen).replace("\n", "   ")}  "
  for entry in entries { expect spaced.contains("  {entry}  ") }
}

// Each of these has to show whole, though it may take more than one row.
pub fn check_sentences(screen: Str, sentences: [Str]) {
  for sentence in sentences { expect words_of(screen).contains(words_of(sentence)) }
}

// Each of these has to show on one row, where it may be part of something longer.
pub fn check_parts(screen: Str, parts: [Str]) {
  for part in parts { expect screen.contains(part) }
}

// Returns the screen's words in the order that they're read.
pub fn words_of(screen: Str) -> Text { " {without_sides(screen).words().list().join(" ")} " }

// Blanks out a dialog's sides and its scroll bar.
fn without_sides(screen: Str) -> Text { screen.replace("│", " ").replace("┃", " ") }

// Returns the glyphs of each row, with the blanks at its end.
pub fn glyph_rows(screen: Str, columns: Int) -> List<List<Char>> {
  screen.lines().map(line => line.pad_end(columns).char_list())
}

pub fn text_of(glyphs: [Char]) -> Text { glyphs.map(glyph => "{glyph}").join("") }

// Returns the three glyphs at each of these spots. On a screen of 80 by 24, the map starts under
// the title, and one column in.
pub fn cells_at(screen: Str, spots: [Spot], corner: (Int, Int) = (1, 1)) -> List<Text> {
  (left, top) = corner
  rows = glyph_rows(screen, 80)
  spots.map(spot => text_of(rows[top + grid.row_of(spot)][left + 3 * grid.column_of(spot)..][..3]))
}

// Returns what the map shows at these spots, once any night has passed.
pub fn drawn(edit state: App, spots: [Spot]) -> List<Text> {
  cells_at(morning_screen(edit state), spots)
}

// Returns a cell's count without its mark. That's some digits, ∞ or nothing.
pub fn count_in(cell: Str) -> Text {
  text_of(cell.char_list().filter(glyph => glyph.is_digit() or glyph == '∞'))
}
