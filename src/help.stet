// The page that explains how to play.
import extra/term_ui as ui
import extra/tui { Run, Style }
import ./ground
import ./map

// With the legend, these fill a screen of 80 by 24.
const rules = [
  (
    "Digging",
    "Gather amber, and walk out into the open air to keep it. Each step or swing is a turn, and a pick lasts for only so many swings.",
  ),
  (
    "Healing",
    "Tunnels heal from their walls, soonest near a red vein, into scar that can never be dug again. Each open cell shows the turns it has left. If yours closes, you lose your sack and your pack.",
  ),
  (
    "Tools",
    "A prop (p) holds your cell and those next to it for {ground.prop_turns} more turns. Stand on a vein and clamp it (c) to dry everything beyond it for the trip. An iron clamp (i) holds through the night too, until your next trip ends.",
  ),
  ("Undo", "Underground, take back your last turn (u), unless it left a scar."),
  (
    "The store",
    "At camp (b), your purse buys gear for your pack. You use it after each trip's free kit, and walking out keeps what's left.",
  ),
  (
    "The season",
    "It has five mountains (n), with fewer and fewer ways in. Your purse and pack come along, and the purse at the end is your score.",
  ),
]

const legend_columns = 3

pub fn show() {
  ui.column(() => {
    for (topic, rule) in rules {
      ui.styled_text([Run { text: "{topic}. ", style: Style { bold: true } }, Run { text: rule }])
    }
  })

  ui.column(() => {
    for entries in map.legend().chunks(legend_columns) {
      ui.row(() => {
        for (sample, meaning) in entries {
          ui.styled_text([sample, Run { text: " {meaning}" }], wraps: false, width: :fill)
        }
      })
    }
  })
}
