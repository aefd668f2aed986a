// These tests type random keys into the real view, and read each cell back off a screen of 80
// by 24.
import random
import ./app { App }
import ./forecast
import ./game { Action, Game }
import ./grid { Spot }
import ./ground { Ground }
import ./helpers/screen { cells_at, count_in, morning_screen, type_keys }

// Returns some keys, and what README.md says that they do. Most steps lead into the mountain.
fn random_move(state: App, edit rng: random.Rng) -> (Text, Action) {
  if state.chosen_way() is some(way) { return ("\r", :enter(way)) }
  match rng.below(20) {
    0 => ("gy", :give_up)
    1 => ("p", :prop)
    2..=4 => ("c", :clamp(:plain))
    5..=6 => (".", :wait)
    7..=8 => ("w", :step(:up))
    9..=11 => ("a", :step(:left))
    12..=14 => ("d", :step(:right))
    else => ("s", :step(:down))
  }
}

fn check_cell(current: Game, spot: Spot, glyphs: Str, count: Size?, is_lit: Bool) {
  cell = current.terrain[spot]
  has_vein = current.veins.segments.any(segment => segment.spot == spot)
  expect glyphs.contains("╳") == (cell is :scar)
  expect (glyphs == "«◆»") == (cell is :amber(:heartstone))
  expect (glyphs == "◆◆◆") == (is_lit and cell is :amber(:lump))
  expect (glyphs == " ◆ ") == (is_lit and cell is :amber(:nugget))
  expect (glyphs == " • ") == (is_lit and cell is :amber(:chip))
  expect (glyphs == " · ") == (not is_lit and not has_vein and hides_in_the_dark(cell))

  no_count = if cell is :open(_) { "∞" } else { "" }
  expect count_in(glyphs) == if count is some(turns) { "{turns}" } else { no_count }
}

fn hides_in_the_dark(cell: Ground) -> Bool {
  cell is :stone | :rock | :amber(:chip | :nugget | :lump)
}

test "each key plays its action, and the map shows every scar, every count and what's been lit" (
  seed: u32,
) {
  var state = App.new(Game.new(seed)), expected = Game.new(seed), rng = random.new(seed)
  var is_lit = copy expected.seen
  for _ in 0..30 {
    if expected.trip is none and state.chosen_way() is none { return }
    (keys, action) = random_move(state, edit rng)
    _ = expected.act(action) catch _ { game.Outcome.carried_on }
    var screen = type_keys(edit state, keys)
    expect state.game == expected
    if state.replay is not none { screen = morning_screen(edit state) }

    if expected.trip?.at is some(lamp) {
      for spot in grid.spots_where(spot => grid.steps_between(spot, lamp) <= 3) {
        is_lit[spot] = true
      }
    }

    counts = forecast.countdowns(expected.terrain, expected.veins)
    for spot, glyphs in cells_at(screen, grid.spots_where(_ => true)) {
      check_cell(expected, spot, glyphs, counts[spot], is_lit[spot])
    }
  }
}
