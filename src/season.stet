// A season is five mountains, and the later ones have fewer ways in.
import ./ground { Terrain }

pub const mountain_count = 5

// A mountain's place in its season.
pub type Stage = Int where 1 <= it <= mountain_count

// They're numbered from 1, in the order of `ground.ways_in`.
table ways_left(stage: Stage) -> List<Int> {
  1 => [1, 2, 3, 4, 5, 6, 7, 8, 9]
  2 => [1, 3, 4, 5, 6, 7, 9]
  3 => [1, 3, 5, 7, 9]
  4 => [2, 4, 6, 8]
  5 => [2, 5, 8]
}

// Returns a freshly grown mountain with scar at the ways in that this stage doesn't have.
pub fn with_ways_scarred(grown: Terrain, stage: Stage) -> Terrain {
  var terrain: Terrain = copy grown
  for index, way in ground.ways_in(grown) {
    if not ways_left(stage).has(index + 1) { terrain[way] = :scar }
  }

  terrain
}
