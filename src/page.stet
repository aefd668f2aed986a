// Text that's measured before it's drawn, to see what the screen has room for. The dialogs are made
// of it, and so is the line of keys under the map.
import extra/term_ui as ui
import extra/tui { Run, Style }

pub type Paragraph = List<Run>
pub type Page = List<Paragraph>

// A key, and what it's for.
pub type Hint = (Str, Str)

pub const heading = Style { color: :numbered(214), bold: true }
pub const alarm = Style { color: :red, bold: true }
pub const muted = Style { dim: true }

pub fn paragraph(text: Str, style: Style = Style {}) -> Paragraph { [Run { text, style }] }

// Takes as many rows as it needs, and keeps each key with its purpose. `ui.key_help` would list the
// four arrows one by one, which doesn't fit.
pub fn of_hints(hints: [Hint], columns: Size) -> Page {
  var rows: Page = []
  for (key, purpose) in hints {
    entry: Paragraph = [
      Run { text: key, style: Style { bold: true } },
      Run { text: " {purpose}  ", style: muted },
    ]
    if rows.last() is some(row) and height([row + entry], columns) == 1 {
      rows[rows.size - 1].extend(entry)
    } else {
      rows.push(entry)
    }
  }

  rows
}

// How many rows the page takes, once it's wrapped to this width.
pub fn height(page: Page, columns: Size) -> Int {
  page.sum(runs => max(tui.wrap(runs, columns).size, 1))
}

pub fn show(page: Page) {
  ui.column(() => {
    for runs in page { ui.styled_text(runs) }
  })
}
