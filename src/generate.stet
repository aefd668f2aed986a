// Grows a new mountain from a seed.
import random { Rng }
import ./grid { Spot }
import ./ground { Ground, Terrain }

const way_in_count = 9
const peak_column = grid.width / 2

// The row of the skyline at each distance from the peak, before it's roughened.
const skyline = [0, 1, 1, 2, 3, 4, 5, 6, 7, 9, 11, 14]

pub fn terrain(seed: u32) -> Terrain {
  var rng = random.new(seed)
  var hill: Terrain = raise_hill(edit rng)
  harden_crust(edit hill, edit rng)
  hill
}

// The skyline never rises on the way out from the peak, so the hill has no overhangs or valleys.
fn raise_hill(edit rng: Rng) -> Terrain {
  var hill: Terrain = List.filled(grid.spot_count, Ground.sky)
  for (first_column, outward) in [(peak_column - 1, -1), (peak_column, 1)] {
    var top = 1
    for distance, smooth_top in skyline {
      top = max(top, smooth_top + rng.below(3))
      column = first_column + outward * distance
      for row in top..grid.height { hill[grid.spot_at(column, row)] = :rock }
    }
  }

  hill
}

// Turns the surface to stone, apart from a few soft spots that are spread around it.
fn harden_crust(edit hill: Terrain, edit rng: Rng) {
  surface = ground.surface(hill)
  for spot in surface { hill[spot] = :stone }

  candidates = surface.filter(spot => grid.neighbors(spot).any(inner => hill[inner] is :rock))
  for nth in 0..way_in_count {
    middle = (2 * nth + 1) * candidates.size / (2 * way_in_count)
    hill[candidates[middle + rng.between(-1, 1)]] = :rock
  }
}
