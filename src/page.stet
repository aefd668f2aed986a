// The text inside a dialog, which is measured before it's drawn, to see what the screen has room
// for.
import extra/term_ui as ui
import extra/tui { Run, Style }

pub type Paragraph = List<Run>
pub type Page = List<Paragraph>

pub fn paragraph(text: Str, style: Style = Style {}) -> Paragraph { [Run { text, style }] }

// How many rows the page takes, once it's wrapped to this width.
pub fn height(page: Page, columns: Size) -> Int {
  page.sum(runs => max(tui.wrap(runs, columns).size, 1))
}

pub fn show(page: Page) {
  ui.column(() => {
    for runs in page { ui.styled_text(runs) }
  })
}
