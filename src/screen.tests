// These tests type random keys into the real view, and read each cell back off a screen of 80
// by 24.
import random
import ./app { App }
import ./forecast
import ./game { Action, Game }
import ./grid { Spot }
import ./ground { Ground }
import ./helpers/screen { cells_at, count_in, glyph_rows, morning_screen, type_keys }
import ./helpers/sketch { game_on }

// Returns some keys, and what README.md says that they do. Most steps lead into the mountain.
fn random_move(state: App, edit rng: random.Rng) -> (Text, Action) {
  if state.chosen_way() is some(way) { return ("\r", :enter(way)) }
  match rng.below(20) {
    0 => ("gy", :give_up)
    1 => ("p", :prop)
    2..=4 => ("c", :pinch)
    5..=6 => (".", :wait)
    7..=8 => ("w", :step(:up))
    9..=11 => ("a", :step(:left))
    12..=14 => ("d", :step(:right))
    else => ("s", :step(:down))
  }
}

fn check_cell(current: Game, spot: Spot, glyphs: Str, count: Size?, is_lit: Bool) {
  cell = current.terrain[spot]
  has_vein = current.veins.segments.any(segment => segment.spot == spot)
  expect glyphs.contains("╳") == (cell is :scar)
  expect (glyphs == "«◆»") == (cell is :amber(:heartstone))
  expect (glyphs == "◆◆◆") == (is_lit and cell is :amber(:lump))
  expect (glyphs == " ◆ ") == (is_lit and cell is :amber(:nugget))
  expect (glyphs == " • ") == (is_lit and cell is :amber(:chip))
  expect (glyphs == " · ") == (not is_lit and not has_vein and hides_in_the_dark(cell))

  no_count = if cell is :open(_) { "∞" } else { "" }
  expect count_in(glyphs) == if count is some(turns) { "{turns}" } else { no_count }
}

fn hides_in_the_dark(cell: Ground) -> Bool {
  cell is :stone | :rock | :amber(:chip | :nugget | :lump)
}

test "each key plays its action, and the map shows every scar, every count and what's been lit" (
  seed: u32,
) {
  var state = App.new(Game.new(seed)), expected = Game.new(seed), rng = random.new(seed)
  var is_lit = copy expected.seen
  for _ in 0..30 {
    if expected.trip is none and state.chosen_way() is none { return }
    (keys, action) = random_move(state, edit rng)
    _ = expected.act(action) catch _ { game.Outcome.carried_on }
    var screen = type_keys(edit state, keys)
    expect state.game == expected
    if state.replay is not none { screen = morning_screen(edit state) }

    if expected.trip?.at is some(lamp) {
      for spot in grid.spots_where(spot => grid.steps_between(spot, lamp) <= 3) {
        is_lit[spot] = true
      }
    }

    counts = forecast.countdowns(expected.terrain, expected.veins)
    for spot, glyphs in cells_at(screen, grid.spots_where(_ => true)) {
      check_cell(expected, spot, glyphs, counts[spot], is_lit[spot])
    }
  }
}

// Returns the column and the row of a dialog's corner.
fn find_corner(rows: [List<Char>], corner: Char) -> (Int, Int) {
  row = rows.find_where(glyphs => glyphs.has(corner)) else panic("there's no dialog")
  (rows[row].find(corner) else panic("that row has the corner"), row)
}

test "a dialog hides all of a count or none of it, on a screen of any width" {
  // Two rows in every three are tunnel, from one side of the map to the other.
  (vein, tunnel) = ("=".repeat(grid.width), "{"o".repeat(13)}={"o".repeat(12)}")
  picture = "H{vein[1..]}" + "\n{tunnel}\n{tunnel}\n{vein}".repeat(6)
  var state = App.new(game_on(picture))
  size = (each(20..130), 24)
  uncovered = glyph_rows(type_keys(edit state, "", size), size.0)

  state.dialog = each(app.Dialog.all)
  covered = glyph_rows(type_keys(edit state, "", size), size.0)
  (left, top) = find_corner(covered, '╭')
  (right, bottom) = find_corner(covered, '╯')
  for glyphs in uncovered[top..bottom + 1] {
    for edge in [left, right + 1] {
      expect not (0 < edge < size.0 and glyphs[edge - 1].is_digit() and glyphs[edge].is_digit())
    }
  }
}
