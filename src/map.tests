import colors { ColorSupport }
import random
import ./game { Game }
import ./gear
import ./generate
import ./healing
import ./helpers/screen { glyph_rows, text_of }
import ./helpers/sketch { game_on }

test "a count is drawn whole, whatever else is in its cell" {
  var current = game_on(" =====H")
  for action in [
    game.Action.enter(1),
    :step(:right),
    :clamp(:plain),
    :step(:right),
    :step(:right),
  ] {
    _ = current.act(action)
  }

  var scene = Scene.new(App.new(current))
  (spot, wound, mark) = each(
    (0, Wound {}, " "),
    (1, Wound {}, "~"),
    (1, Wound { support: 1 }, "Π"),
    (2, Wound {}, "×"),
    (4, Wound {}, "@"),
  )
  for turns in 1..1000 {
    scene.countdowns[spot] = turns
    glyphs = scene.open_tile(spot, wound).text
    expect glyphs.char_count() == 3 and glyphs.trim_prefix(mark).trim() == "{turns}"
    expect glyphs.starts_with(mark) == (turns < 100)
  }

  scene.countdowns[spot] = none
  expect scene.open_tile(spot, wound).text == "{mark} ∞"
}

// The most turns that a cut can last once it has a wall this far from a vein. Props don't add up.
fn longest_wait(wall: sap.Distance) -> Int {
  Wound {}.gap.ceil_div(healing.pace(wall)) + ground.prop_turns
}

// At worst, the open cells of the working veins close one after another, outward from the heart.
// Each layer around the veins then has a fed wall as soon as the layer inside it has closed.
fn longest_count(open_vein_cells: Int) -> Int {
  open_vein_cells * longest_wait(0) + List.filled_by(sap.dry, wall => longest_wait(wall)).sum()
}

// A longer count would be cut short by the next cell. The night closes every cell of a working
// vein, and no clamp slips during a trip, so only this trip's cuts can have opened one.
test "no count can have more than three digits, even with a full pack" {
  expect longest_count(game.swings_per_trip + gear.Tool.swing.room) < 1000
}

test "no count is longer than the open cells of the veins allow" (seed: u32, percent: u8) {
  (grown, veins) = generate.mountain(seed)
  var terrain: Terrain = copy grown, rng = random.new(seed)
  for edit cell in terrain {
    if cell.is_passable() and rng.below(100) < percent {
      cell = :open(Wound { support: ground.prop_turns })
    }
  }

  limit = longest_count(veins.segments.count(segment => terrain[segment.spot] is :open(_)))
  expect forecast.countdowns(terrain, veins).all(count => (count else 0) <= limit)
}

// Returns each row of the map, as cells of three columns.
fn cells_drawn(scene: Scene, columns: Int, rows: Int) -> List<List<Text>> {
  var frame = Frame.new((columns, rows))
  scene.draw(edit frame)
  glyphs = glyph_rows(frame.text(), columns)
  expect glyphs.size == rows
  glyphs.map(row => row.chunks(3).map(cell => text_of(cell)))
}

test "a small screen shows the miner, and never a part of a cell" {
  picture = List.filled(grid.height, "o".repeat(grid.width)).join("\n")
  var scene = Scene.new(App.new(Game.on(sketch.terrain(picture), Veins.new(0))))

  // Each cell's count says which cell it is.
  for spot in 0..grid.spot_count { scene.countdowns[spot] = 100 + spot }
  miner = each(0, 25, 247, 468, 493)
  scene.miner = miner

  (columns, rows) = each((3, 1), (7, 2), (29, 7), (30, 8), (77, 18), (78, 19))
  drawn = cells_drawn(scene, columns, rows)
  expect drawn.any(row => row.has("{100 + miner}"))
  corner = drawn[0][0].to_int() else panic("the corner has no count")
  for row, cells in drawn {
    for column, cell in cells {
      expected = if cell.size == 3 { "{corner + row * grid.width + column}" } else { "" }
      expect cell.trim() == expected
    }
  }
}

test "a vein looks dry beyond a clamp, and nowhere else" {
  (terrain, whole) = generate.mountain(1)
  var veins = copy whole
  veins.set_clamp(whole.segments[each(1, 10, 25)].spot)
  scene = Scene.new(App.new(Game.on(terrain, veins)))
  is_working = veins.working()
  for segment in veins.segments[1..] {
    expect (scene.tile_at(segment.spot).style.color == sap_red) == is_working[segment.spot]
  }
}

// Returns the runs that a terminal with this palette shows. Those that look alike become one.
fn as_shown(runs: [Run], palette: ColorSupport) -> List<Run> {
  var pane = tui.Pane.new(80, 1, 0)
  _ = pane.push(tui.format_runs(runs, palette).bytes)
  pane.row(0)
}

test "without color, a 64 and the 102 beside it don't read as 64102" {
  var current = Game.new(194)
  _ = current.act(:enter(ground.ways_in(current.terrain)[5]))
  for direction in [Direction.left, :left, :left, :left, :down, :down] {
    _ = current.act(:step(direction))
  }

  _ = current.act(:clamp(:plain))
  scene = Scene.new(App.new(current))
  spot = grid.spot_at(13, 3)
  expect scene.countdowns[spot..][..2] == [64, 102]
  runs = as_shown([scene.tile_at(spot), scene.tile_at(spot + 1)], :no_color)
  expect not runs.any(run => run.text.contains("64102"))
}

const palettes = [ColorSupport.no_color, :ansi16, :ansi256, :true_color]

// Reads as a player would, who can't see where a cell begins. Digits that touch and look alike are
// one number, though none has more than three.
fn read_numbers(runs: [Run]) -> List<Text> {
  runs.flat_map(run => {
    groups = run.text.bytes.split_where(byte => not byte.is_digit())
    groups.flat_map(digits => digits.chunks(3).map(number => number.utf8_lossy()))
  })
}

test "any two counts side by side read as themselves, whatever colors the terminal has" {
  picture = "=====H"
  var scene = Scene.new(App.new(game_on(picture)))
  first = each(0, 1, 6, 7)  // Both squares of the floor, with a vein and without.
  counts = [each(1, 9, 10, 99, 100, 999), each(1, 9, 10, 99, 100, 999)]
  for at, turns in counts { scene.countdowns[first + at] = turns }

  tiles = [scene.open_tile(first, Wound {}), scene.open_tile(first + 1, Wound {})]
  for palette in palettes {
    expect read_numbers(as_shown(tiles, palette)) == counts.map(turns => "{turns}")
  }
}

test "with 16 colors, the legend's rock isn't a solid block, as stone is" {
  (rock, _) = legend()[0]
  shown = as_shown([rock], :ansi16)[0]
  expect shown.text == "░░░" and shown.style.color != shown.style.background
}

test "no cell is drawn in the color of its background, whatever colors the terminal has" {
  (terrain, veins) = generate.mountain(1)
  var scene = Scene.new(App.new(Game.on(terrain, veins)))
  var tiles = legend().map(((sample, _)) => sample)
  for spot in 0..grid.spot_count { tiles.push_unique(scene.tile_at(spot)) }

  // Every kind of ground is tried on a vein and off one, lit and unlit, at each supply of sap.
  spot = each(veins.segments[1].spot, grid.spot_at(13, 18))
  scene.seen[spot] = each(true, false)
  scene.is_working[spot] = each(true, false)
  cells = [ground.Ground.stone, :rock, :scar, :open(Wound {})][..]
  for cell in cells + Amber.all.map(amber => ground.Ground.amber(amber)) {
    scene.terrain[spot] = cell
    for distance in 0..=sap.dry {
      scene.distances[spot] = distance
      scene.countdowns[spot] = 3 * distance + 1
      tiles.push_unique(scene.tile_at(spot))
    }
  }

  for palette in [ColorSupport.ansi16, :ansi256, :true_color] {
    for sample in tiles {
      style = as_shown([sample], palette)[0].style
      expect style.color != style.background
    }
  }
}

test "the ground beside a vein keeps its tint when the vein is dug out, and loses it at a clamp" {
  picture = " ===H\n##.##"
  var current = game_on(picture)
  for action in [game.Action.enter(1), :step(:right), :step(:right), :step(:left)] {
    _ = current.act(action)
  }

  wall = grid.spot_at(2, 1)
  expect Scene.new(App.new(current)).tile_at(wall).style.background == earth(1)
  _ = current.act(:clamp(:plain))
  expect Scene.new(App.new(current)).tile_at(wall).style.background == earth(sap.dry)
}
