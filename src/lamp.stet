// Which spots the miner has seen.
import ./grid { Spot, spot_count }
import ./ground { Terrain }

const lamp_range = 3

pub type Seen = List<Bool> where it.size == spot_count

// From outside, the miner can see the surface and the layer under it.
pub fn by_daylight(terrain: Terrain) -> Seen {
  List.filled_by(spot_count, spot => {
    terrain[spot] is :sky
      or ground.touches_sky(terrain, spot)
      or grid.neighbors(spot).any(other => ground.touches_sky(terrain, other))
  })
}

pub fn shine(seen: Seen, from: Spot) -> Seen {
  List.filled_by(spot_count, spot => seen[spot] or grid.steps_between(spot, from) <= lamp_range)
}
