// Draws the mountain. Every kind of cell has its own glyphs, so the map reads without color too.
import extra/tui { Color, Frame, Run, Style }
import ./app { App }
import ./forecast
import ./grid { Direction, Spot }
import ./ground { Amber, Terrain, Wound }
import ./lamp { Seen }
import ./sap
import ./veins { Clamp, Veins }

pub const cell_columns = 3
const iron_mark = "Ø"
const snow_line = 5
const tree_line = 12

const night: Color = :rgb(14, 18, 44)
const darkness: Color = :rgb(30, 24, 24)
const lamplight: Color = :rgb(255, 230, 150)
const scar_tissue: Color = :rgb(96, 62, 92)
const boulder_gray: Color = :numbered(242)
const dry_gray: Color = :rgb(150, 150, 170)
const signpost_green: Color = :rgb(130, 220, 140)
const iron_white: Color = :rgb(235, 240, 255)
const sap_red: Color = :rgb(240, 70, 90)

// The ground is flushed where it's near a working vein.
table earth(distance: sap.Distance) -> Color {
  0     => :rgb(104, 40, 40)
  1     => :rgb(86, 46, 34)
  2     => :rgb(72, 46, 32)
  3..=4 => :rgb(60, 44, 32)
  else  => :rgb(48, 44, 40)
}

table vein_glyphs(up: Bool, down: Bool, left: Bool, right: Bool) -> Str {
  false | false | false | _     => " ╺━"
  false | false | true  | false => "━╸ "
  false | false | true  | true  => "━━━"
  false | true  | false | false => " ╻ "
  false | true  | false | true  => " ┏━"
  false | true  | true  | false => "━┓ "
  false | true  | true  | true  => "━┳━"
  true  | false | false | false => " ╹ "
  true  | false | false | true  => " ┗━"
  true  | false | true  | false => "━┛ "
  true  | false | true  | true  => "━┻━"
  true  | true  | false | false => " ┃ "
  true  | true  | false | true  => " ┣━"
  true  | true  | true  | false => "━┫ "
  true  | true  | true  | true  => "━╋━"
}

table amber_glyphs(amber: Amber) -> Str {
  :chip       => " • "
  :nugget     => " ◆ "
  :lump       => "◆◆◆"
  :heartstone => "«◆»"
}

fn tile(text: Str, color: Color, background: Color) -> Run {
  Run { text, style: Style { color, background } }
}

const heart_tile = tile("(♥)", :rgb(255, 220, 225), :rgb(190, 30, 60))
const scar_tile = tile("╳╳╳", :rgb(214, 160, 190), scar_tissue)

fn rock_tile(background: Color) -> Run { tile("░░░", :rgb(128, 100, 60), background) }

fn amber_tile(amber: Amber, background: Color) -> Run {
  tile(amber_glyphs(amber), :rgb(255, 190, 40), background)
}

// Returns a sample of each kind of cell, with what it means.
pub fn legend() -> List<(Run, Text)> {
  (soil, floor) = (earth(2), Color.black)
  var entries: List<(Run, Text)> = [
    (rock_tile(soil), "rock, to dig"),
    (tile("███", boulder_gray, night), "dead stone"),
    (scar_tile, "scar"),
    (tile("━━━", sap_red, earth(0)), "working vein"),
    (tile("╌╌╌", dry_gray, soil), "dry vein"),
    (heart_tile, "the heart"),
    (tile(" 12", urgency(12), floor), "turns left"),
    (tile("  ∞", urgency(none), floor), "no sap: stays open"),
    (tile("Π×~", urgency(12), floor), "prop, clamp, vein"),
    (tile(" {iron_mark} ", iron_white, floor), "iron clamp"),
  ]
  for amber in Amber.all {
    entries.push((amber_tile(amber, soil), "{amber.name}: {amber.worth}"))
  }

  entries.push((tile(" ↓ ", signpost_green, night), "a way in"))
  entries.push((tile(" @ ", :black, lamplight), "you"))
  entries
}

// All that the map shows.
pub type Scene {
  terrain: Terrain,
  veins: Veins,
  seen: Seen,
  is_working: List<Bool>,
  distances: sap.Distances,
  pub readonly countdowns: forecast.Countdowns,
  miner: Spot?,
  chosen_way: Spot?,
}

pub fn Scene.new(state: App) -> Scene {
  claim if state.game.trip is not none { result.terrain == state.game.terrain }
  claim result.countdowns == forecast.countdowns(result.terrain, state.game.veins)

  game = state.game
  terrain = state.replay else game.terrain
  Scene {
    terrain,
    veins: game.veins,
    seen: game.seen,
    is_working: game.veins.working(),
    distances: sap.distances(terrain, game.veins),
    countdowns: forecast.countdowns(terrain, game.veins),
    miner: game.trip?.at,
    chosen_way: state.chosen_way(),
  }
}

pub fn Scene.draw(self, edit frame: Frame) {
  focus = @miner else @chosen_way else @veins.heart()
  left = origin(grid.column_of(focus), grid.width, frame.columns / cell_columns) * cell_columns
  top = origin(grid.row_of(focus), grid.height, frame.rows)
  for spot in 0..grid.spot_count {
    (column, row) = (left + grid.column_of(spot) * cell_columns, top + grid.row_of(spot))

    // Part of a count would read as a smaller one.
    if column + cell_columns > frame.columns { continue }
    cell = @tile_at(spot)
    frame.put(column, row, cell.text, cell.style)
  }
}

// Returns where a line of `size` cells starts, on a screen with room for `room`. It's centered if
// it fits, and otherwise scrolls to keep the cell at `focus` in sight.
fn origin(focus: Int, size: Int, room: Int) -> Int {
  if size <= room { (room - size) / 2 } else { (room / 2 - focus).clamp(room - size, 0) }
}

fn Scene.tile_at(self, spot: Spot) -> Run {
  background = if @seen[spot] { earth(@distances[spot]) } else { darkness }
  match @terrain[spot] {
    // Veins, the heart and the heartstones glow, so they show even in the dark.
    :stone | :rock | :amber(:chip | :nugget | :lump) if not @seen[spot] and not @has_vein(spot) =>
      tile(" · ", :rgb(70, 60, 56), darkness)
    :sky => @sky_tile(spot)
    :stone => tile("███", stone_color(@terrain, spot), night)
    :heart => heart_tile
    :scar if @veins.clamp_at(spot) is some(:iron | :worn_iron) =>
      tile("╳{iron_mark}╳", iron_white, scar_tissue)
    :scar if @has_vein(spot) => @scarred_vein_tile(spot)
    :scar => scar_tile
    :rock if @has_vein(spot) => @vein_tile(spot, background)
    :rock => rock_tile(background)
    :amber(amber) => amber_tile(amber, background)
    :open(wound) => @open_tile(spot, wound)
  }
}

fn Scene.has_vein(self, spot: Spot) -> Bool { @veins.index_at(spot) is not none }

// A vein that a clamp has dried is thin and gray.
fn Scene.vein_tile(self, spot: Spot, background: Color) -> Run {
  glyphs = vein_at(@veins, spot)
  if @is_working[spot] { return tile(glyphs, sap_red, background) }
  tile(glyphs.replace("━", "╌").replace("┃", "╎"), dry_gray, background)
}

// The scar shows on each side, or this would look like a vein that can be dug.
fn Scene.scarred_vein_tile(self, spot: Spot) -> Run {
  vein = @vein_tile(spot, scar_tissue)
  Run { ..vein, text: "╳{vein.text.char_list()[1]}╳" }
}

// An arrow in the sky points at each way in, and the miner stands by the chosen one.
fn Scene.sky_tile(self, spot: Spot) -> Run {
  if @chosen_way is some(way) and doorstep(@terrain, way) == spot {
    return tile(" @ ", :black, lamplight)
  }

  for direction in [Direction.down, :left, :right] {
    way = grid.beside(spot, direction) else continue
    if not @terrain[way].is_passable() or doorstep(@terrain, way) != spot { continue }
    return tile(arrow(direction), signpost_green, night)
  }

  tile(if has_star(spot) { " . " } else { "   " }, :numbered(146), night)
}

fn doorstep(terrain: Terrain, way: Spot) -> Spot? {
  grid.neighbors(way).first_where(spot => terrain[spot] is :sky)
}

table arrow(direction: Direction) -> Str {
  :up    => " ↑ "
  :down  => " ↓ "
  :left  => "←  "
  :right => "  →"
}

// A mark for what's in the cell, and then its count. A count of three digits needs the mark's room,
// so it's underlined to set it apart from the count on its left.
fn Scene.open_tile(self, spot: Spot, wound: Wound) -> Run {
  countdown = @countdowns[spot]
  count = if countdown is some(turns) { "{turns}".pad_start(2) } else { " ∞" }
  mark = mark_for(spot == @miner, @veins.clamp_at(spot), wound.support > 0, @has_vein(spot))
  fills_cell = count.char_count() >= cell_columns

  // The floor is checkered, to show where each cell begins.
  is_pale = (grid.column_of(spot) + grid.row_of(spot)) % 2 == 0
  background: Color = if is_pale { :rgb(24, 24, 24) } else { :rgb(0, 0, 0) }
  Run {
    text: if fills_cell { count } else { "{mark}{count}" },
    style: Style {
      color: urgency(countdown),
      background,
      underline: fills_cell,
      reverse: spot == @miner,
    },
  }
}

table mark_for(has_miner: Bool, clamp: Clamp?, has_prop: Bool, has_vein: Bool) -> Str {
  true | _            | _    | _    => "@"
  _    | some(:plain) | _    | _    => "×"
  _    | some(_)      | _    | _    => iron_mark
  _    | _            | true | _    => "Π"
  _    | _            | _    | true => "~"
  _    | _            | _    | _    => " "
}

pub table urgency(turns: Size?) -> Color {
  none        => :rgb(130, 200, 255)
  some(0..=3) => :rgb(255, 80, 80)
  some(4..=9) => :rgb(255, 210, 90)
  some(_)     => :rgb(225, 235, 225)
}

fn vein_at(veins: Veins, spot: Spot) -> Str {
  vein_glyphs(
    vein_leads(veins, spot, :up),
    vein_leads(veins, spot, :down),
    vein_leads(veins, spot, :left),
    vein_leads(veins, spot, :right),
  )
}

fn vein_leads(veins: Veins, spot: Spot, direction: Direction) -> Bool {
  grid.beside(spot, direction) is some(next) and veins.joins(spot, next)
}

// Scatters stars with no pattern that the eye picks up.
fn has_star(spot: Spot) -> Bool { (spot + 40).pow(3) % 499 < 40 }

fn stone_color(terrain: Terrain, spot: Spot) -> Color {
  if not ground.touches_sky(terrain, spot) { return boulder_gray }
  row = grid.row_of(spot)
  :numbered(if row < snow_line { 253 } else if row < tree_line { 245 } else { 65 })
}
