// Lets a test draw the ground that it needs, in the top left corner of a grid of stone.
import ../game { Game }
import ../grid { Spot }
import ../ground { Ground, Terrain }
import ../veins { Veins }

table ground_for(mark: u8) -> Ground {
  ' '        => :sky
  '.' or '=' => :rock
  'H'        => :heart
  'o'        => :open(ground.Wound {})
  '*'        => :amber(:nugget)
  'X'        => :scar
  else       => :stone
}

// Returns the spots that have this mark, row by row.
pub fn spots_of(picture: Str, mark: u8) -> List<Spot> {
  lines = picture.lines()
  grid.spots_where(spot => lines.get(grid.row_of(spot))?.get(grid.column_of(spot)) == mark)
}

pub fn terrain(picture: Str) -> Terrain {
  var drawn: Terrain = List.filled(grid.spot_count, Ground.stone)
  for row, line in picture.lines() {
    for column, mark in line.bytes { drawn[grid.spot_at(column, row)] = ground_for(mark) }
  }

  drawn
}

// H is the heart, and = is a vein in rock.
pub fn veins_of(picture: Str) -> Veins {
  var drawn = Veins.new(spots_of(picture, 'H')[0]), loose = spots_of(picture, '=')
  for _ in 0..loose.size { loose.retain(spot => not drawn.grow(spot)) }
  expect loose.is_empty()
  drawn
}

pub fn game_on(picture: Str, seed: u32 = 0) -> Game {
  Game.on(terrain(picture), veins_of(picture), seed)
}

// Returns the picture with an X wherever the terrain has a scar.
pub fn with_scars(picture: Str, cells: Terrain) -> Text {
  var drawn = ""
  for row, line in picture.lines() {
    if row > 0 { drawn.add("\n") }
    for column, mark in line.bytes {
      drawn.push_char(if cells[grid.spot_at(column, row)] is :scar { 'X' } else { Char(mark) })
    }
  }

  drawn
}
