// The page that explains how to play.
import extra/term_ui as ui
import extra/tui { Run }
import ./ground
import ./map

const rules = [
  "Dig in, gather amber, and walk out into the open air to keep it. Each step or swing is a turn, and a pick lasts for only so many swings.",
  "Tunnels heal from their walls, soonest near a red vein. Each open cell shows the turns it has left. If yours closes, you lose your sack.",
  "A prop (p) holds your cell and those next to it for {ground.prop_turns} more turns. Stand on a vein and clamp it (c) to dry everything beyond it for the trip.",
  "Healed ground is scar, which can never be dug again, on any trip.",
]

const legend_columns = 3

pub fn show() {
  for rule in rules { ui.text(rule) }
  ui.column(() => {
    for entries in map.legend().chunks(legend_columns) {
      ui.row(() => {
        for (sample, meaning) in entries {
          ui.styled_text([sample, Run { text: " {meaning}" }], wraps: false, width: :fill)
        }
      })
    }
  })
}
