// Where a miner can get to.
import ./grid { Spot }
import ./ground { Terrain }

// Returns, for each spot, the fewest swings of a pick that reach it from outside, or none if it's
// walled off. Open tunnel costs nothing.
pub fn swings_to_reach(terrain: Terrain) -> List<Size?> {
  var fewest = List<Size?>.filled(grid.spot_count, none), queue = Deque<(Spot, Size)>()
  for way in ground.ways_in(terrain) { queue.push_back((way, 0)) }
  while queue.pop_front() is some((spot, spent)) {
    if not terrain[spot].is_passable() { continue }
    swings = spent + if terrain[spot] is :open(_) { 0 } else { 1 }
    if fewest[spot] is some(known) and known <= swings { continue }

    fewest[spot] = swings
    for next in grid.neighbors(spot) { queue.push_back((next, swings)) }
  }

  fewest
}
