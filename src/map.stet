// Draws the mountain. Every kind of cell has its own glyphs, so the map reads without color too.
import extra/tui { Color, Frame, Style }
import ./grid { Spot }
import ./ground { Terrain }

const cell_columns = 3
const snow_line = 5
const tree_line = 12

const night: Color = :rgb(14, 18, 44)
const earth: Color = :rgb(62, 44, 32)

type Tile { glyphs: Text, style: Style }

fn tile(glyphs: Str, color: Color, background: Color) -> Tile {
  Tile { glyphs, style: Style { color, background } }
}

pub fn draw(edit frame: Frame, terrain: Terrain) {
  left = (frame.columns - grid.width * cell_columns) / 2
  for spot in 0..grid.spot_count {
    cell = tile_at(terrain, spot)
    frame.put(
      left + grid.column_of(spot) * cell_columns,
      grid.row_of(spot),
      cell.glyphs,
      cell.style,
    )
  }
}

fn tile_at(terrain: Terrain, spot: Spot) -> Tile {
  match terrain[spot] {
    :sky => tile(if has_star(spot) { " . " } else { "   " }, :numbered(146), night)
    :stone => tile("███", stone_color(terrain, spot), night)
    :rock => tile("░░░", :rgb(128, 92, 60), earth)
  }
}

// Scatters stars with no pattern that the eye picks up.
fn has_star(spot: Spot) -> Bool { (spot + 40).pow(3) % 499 < 40 }

fn stone_color(terrain: Terrain, spot: Spot) -> Color {
  if not ground.touches_sky(terrain, spot) { return :numbered(242) }
  row = grid.row_of(spot)
  :numbered(if row < snow_line { 253 } else if row < tree_line { 245 } else { 65 })
}
