// The dialog that explains how to play.
import extra/term_ui as ui
import extra/tui { Run, Style }
import ./app { App }
import ./dialog_box { footer }
import ./ground
import ./keys
import ./layout { Screen }
import ./map
import ./page { Page }

// With the legend, these fill a screen of 80 by 24.
const rules = [
  (
    "Digging",
    "Gather amber, and walk out into the open air to keep it. Each step or swing is a turn, and a pick lasts for only so many swings.",
  ),
  (
    "Healing",
    "Tunnels heal from their walls, soonest near a red vein, into scar that can never be dug again. Each open cell shows the turns it has left. If yours closes, you lose your sack and your pack.",
  ),
  (
    "Tools",
    "A prop (p) holds your cell and those next to it for {ground.prop_turns} more turns. Stand on a vein and clamp it (c) to dry everything beyond it for the trip. An iron clamp (i) holds through the night too, until your next trip ends.",
  ),
  ("Undo", "Underground, take back your last turn (u), unless it left a scar."),
  (
    "The store",
    "At camp (b), your purse buys gear for your pack. You use it after each trip's free kit, and walking out keeps what's left.",
  ),
  (
    "The season",
    "It has five mountains (n), with fewer and fewer ways in. Your purse and pack come along, and the purse at the end is your score.",
  ),
  ("Stopping", "If you're walled in, give up the trip (g). Quit (q) to play later."),
]

const max_legend_columns = 3
const legend_gap = 2

// If the help doesn't fit, it scrolls, and its keys stay in sight.
pub fn show(screen: Screen, edit state: App) {
  columns = screen.columns_in_dialog()
  move = ("←↑↓→, wasd or hjkl", "move")
  close = ("Esc", "back to the game")
  (whole, hints) = (contents(columns), footer(screen, state, [move, close]))
  spare_rows = screen.rows_in_dialog() - page.height(whole + hints, columns)
  height: ui.Length = if spare_rows < 0 { :fill } else { :fit }
  gap = if spare_rows > 0 { 1 } else { 0 }

  ui.dialog("help", "How to play", width: dialog_box.width, height: height, gap: gap, () => {
    if spare_rows < 0 {
      // The scroll bar takes some of the dialog's width, so this asks how much is left.
      ui.scroll(
        "contents",
        () => ui.with_size(height: :fit, (width, _) => page.show(contents(width))),
      )
      page.show(footer(screen, state, [move, ("↑↓ PgUp PgDn", "scroll"), close]))
    } else {
      page.show(whole)
      page.show(hints)
    }

    keys.in_help(edit state)
  })
}

fn contents(columns: Size) -> Page {
  topics: Page = rules.map(((topic, rule)) => {
    [Run { text: "{topic}. ", style: Style { bold: true } }, Run { text: rule }]
  })

  topics + legend(columns)
}

// Puts as many entries on each row as can be whole and apart.
fn legend(columns: Size) -> Page {
  entries = map.legend()
  widest = entries.map(((_, meaning)) => map.cell_columns + 1 + meaning.char_count()).max() else 0
  per_row = (columns / (widest + legend_gap)).clamp(1, max_legend_columns)
  width = columns / per_row - map.cell_columns
  entries.chunks(per_row).map(row => {
    row.flat_map(((sample, meaning)) => [sample, Run { text: " {meaning}".pad_end(width) }])
  })
}
