// Draws the mountain. Every kind of cell has its own glyphs, so the map reads without color too.
import extra/tui { Color, Frame, Style }
import ./grid { Direction, Spot }
import ./ground { Terrain }
import ./sap
import ./veins { Veins }

const cell_columns = 3
const snow_line = 5
const tree_line = 12

const night: Color = :rgb(14, 18, 44)
const sap_red: Color = :rgb(240, 70, 90)

// The ground is flushed where it's near a working vein.
table earth(distance: sap.Distance) -> Color {
  0     => :rgb(104, 40, 40)
  1     => :rgb(86, 46, 34)
  2     => :rgb(72, 46, 32)
  3..=4 => :rgb(60, 44, 32)
  else  => :rgb(48, 44, 40)
}

table vein_glyphs(up: Bool, down: Bool, left: Bool, right: Bool) -> Str {
  false | false | false | _     => " ╺━"
  false | false | true  | false => "━╸ "
  false | false | true  | true  => "━━━"
  false | true  | false | false => " ╻ "
  false | true  | false | true  => " ┏━"
  false | true  | true  | false => "━┓ "
  false | true  | true  | true  => "━┳━"
  true  | false | false | false => " ╹ "
  true  | false | false | true  => " ┗━"
  true  | false | true  | false => "━┛ "
  true  | false | true  | true  => "━┻━"
  true  | true  | false | false => " ┃ "
  true  | true  | false | true  => " ┣━"
  true  | true  | true  | false => "━┫ "
  true  | true  | true  | true  => "━╋━"
}

type Tile { glyphs: Text, style: Style }

fn tile(glyphs: Str, color: Color, background: Color) -> Tile {
  Tile { glyphs, style: Style { color, background } }
}

pub fn draw(edit frame: Frame, terrain: Terrain, veins: Veins) {
  distances = sap.distances(terrain, veins)
  left = (frame.columns - grid.width * cell_columns) / 2
  for spot in 0..grid.spot_count {
    cell = tile_at(terrain, veins, distances[spot], spot)
    frame.put(
      left + grid.column_of(spot) * cell_columns,
      grid.row_of(spot),
      cell.glyphs,
      cell.style,
    )
  }
}

fn tile_at(terrain: Terrain, veins: Veins, distance: sap.Distance, spot: Spot) -> Tile {
  match terrain[spot] {
    :sky => tile(if has_star(spot) { " . " } else { "   " }, :numbered(146), night)
    :stone => tile("███", stone_color(terrain, spot), night)
    :rock if veins.index_at(spot) is not none =>
      tile(vein_at(veins, spot), sap_red, earth(distance))
    :rock => tile("░░░", :rgb(128, 92, 60), earth(distance))
    :open(_) => tile("   ", :usual, :black)
    :scar => tile("╳╳╳", :rgb(214, 160, 190), :rgb(96, 62, 92))
    :heart => tile("(♥)", :rgb(255, 220, 225), :rgb(190, 30, 60))
  }
}

fn vein_at(veins: Veins, spot: Spot) -> Str {
  vein_glyphs(
    vein_leads(veins, spot, :up),
    vein_leads(veins, spot, :down),
    vein_leads(veins, spot, :left),
    vein_leads(veins, spot, :right),
  )
}

fn vein_leads(veins: Veins, spot: Spot, direction: Direction) -> Bool {
  grid.beside(spot, direction) is some(next) and veins.joins(spot, next)
}

// Scatters stars with no pattern that the eye picks up.
fn has_star(spot: Spot) -> Bool { (spot + 40).pow(3) % 499 < 40 }

fn stone_color(terrain: Terrain, spot: Spot) -> Color {
  if not ground.touches_sky(terrain, spot) { return :numbered(242) }
  row = grid.row_of(spot)
  :numbered(if row < snow_line { 253 } else if row < tree_line { 245 } else { 65 })
}
