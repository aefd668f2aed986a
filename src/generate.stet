// Grows a new mountain from a seed.
import random { Rng }
import ./grid { Spot }
import ./ground { Amber, Ground, Terrain }
import ./routes
import ./veins { Veins }

const way_in_count = 9
const slope_vein_count = 5
const boulder_count = 9
const heartstone_count = 3
const peak_column = grid.width / 2
const heart_row = grid.height - 4

// The row of the skyline at each distance from the peak, before it's roughened.
const skyline = [0, 1, 1, 2, 3, 4, 5, 6, 7, 9, 11, 14]

pub fn mountain(seed: u32) -> (Terrain, Veins) {
  var rng = random.new(seed)
  var hill: Terrain = raise_hill(edit rng)
  harden_crust(edit hill, edit rng)
  veins = grow_veins(edit hill, edit rng)
  bury_boulders(edit hill, veins, edit rng)
  bury_amber(edit hill, veins, edit rng)
  (hill, veins)
}

// The skyline never rises on the way out from the peak, so the hill has no overhangs or valleys.
fn raise_hill(edit rng: Rng) -> Terrain {
  var hill: Terrain = List.filled(grid.spot_count, Ground.sky)
  for (first_column, outward) in [(peak_column - 1, -1), (peak_column, 1)] {
    var top = 1
    for distance, smooth_top in skyline {
      top = max(top, smooth_top + rng.below(3))
      column = first_column + outward * distance
      for row in top..grid.height { hill[grid.spot_at(column, row)] = :rock }
    }
  }

  hill
}

// Turns the surface to stone, apart from a few soft spots that are spread around it.
fn harden_crust(edit hill: Terrain, edit rng: Rng) {
  surface = ground.surface(hill)
  for spot in surface { hill[spot] = :stone }

  candidates = surface.filter(spot => grid.neighbors(spot).any(inner => hill[inner] is :rock))
  for spot in spread_over(candidates, way_in_count, edit rng) { hill[spot] = :rock }
}

// Picks this many of the spots, at roughly even intervals.
fn spread_over(spots: [Spot], count: Size, edit rng: Rng) -> List<Spot> {
  List.filled_by(count, nth => spots[(2 * nth + 1) * spots.size / (2 * count) + rng.between(-1, 1)])
}

// Each vein starts under the crust, and wanders toward the heart until it meets another.
fn grow_veins(edit hill: Terrain, edit rng: Rng) -> Veins {
  heart = grid.spot_at(peak_column - rng.below(2), heart_row)
  hill[heart] = :heart
  var veins = Veins.new(heart)

  // A vein that started level with the heart would run dead straight.
  slopes = ground.surface(hill).filter(spot => grid.row_of(spot) < heart_row - 1)
  var starts = spread_over(slopes, slope_vein_count, edit rng)

  // Without a root under each foot, the bottom rows would be a dry road to the heart.
  for column in [3, grid.width - 4] { starts.push(grid.spot_at(column, grid.height - 1)) }
  rng.shuffle(edit starts)
  for start in starts {
    var path = List<Spot>(), spot = start
    while ground.touches_sky(hill, spot) { spot = step_toward(heart, spot, edit rng) }
    while veins.index_at(spot) is none and not veins.grow(spot) {
      // Under the peak, a sideways step can lead back into the crust.
      next = step_toward(heart, spot, edit rng)
      if hill[next] is :stone { continue }
      path.push(replace(edit spot, next))
    }

    for earlier in reverse path {
      if not veins.grow(earlier) { panic("each spot of the path is next to the one after it") }
    }
  }

  veins
}

// A step is likelier to go the way that it has further to go, so that a vein doesn't end in an L.
fn step_toward(goal: Spot, spot: Spot, edit rng: Rng) -> Spot {
  (column, row) = (grid.column_of(spot), grid.row_of(spot))
  (across, down) = (grid.column_of(goal) - column, grid.row_of(goal) - row)
  sideways = grid.spot_at(column + across.sign(), row)
  upright = grid.spot_at(column, row + down.sign())
  if rng.below(across.abs() + down.abs()) < across.abs() { sideways } else { upright }
}

// A boulder is two cells of stone. It stands clear of other stone, so that it walls nothing off.
fn bury_boulders(edit hill: Terrain, veins: Veins, edit rng: Rng) {
  for _ in 0..boulder_count {
    clear = grid.spots_where(spot => veins.index_at(spot) is none and is_deep_in_rock(hill, spot))
    first = rng.choice(clear) else return
    hill[first] = :stone
    others = grid.neighbors(first).filter(spot => clear.has(spot))
    if rng.choice(others) is some(second) { hill[second] = :stone }
  }
}

// Whether this spot and the eight around it are all rock.
fn is_deep_in_rock(hill: Terrain, spot: Spot) -> Bool {
  (column, row) = (grid.column_of(spot), grid.row_of(spot))
  if not (0 < column < grid.width - 1 and 0 < row < grid.height - 1) { return false }
  [-1, 0, 1].all(down => [-1, 0, 1].all(across => {
    hill[grid.spot_at(column + across, row + down)] is :rock
  }))
}

// Amber is hardened sap, so most of it lies beside a vein, where a tunnel closes soonest.
fn bury_amber(edit hill: Terrain, veins: Veins, edit rng: Rng) {
  depths = routes.swings_to_reach(hill)
  var sites = grid.spots_where(spot => hill[spot] is :rock and veins.index_at(spot) is none)
  rng.shuffle(edit sites)

  // The sites around the heart come first, and the heartstones take the first that are free.
  sites.sort_by(spot => max(grid.steps_between(spot, veins.heart()), 3))
  var heartstones = 0
  for spot in sites {
    depth = depths[spot] else continue
    around = grid.neighbors(spot)
    if depth < 2 or around.any(other => hill[other] is :amber(_)) { continue }

    percent = if around.any(other => veins.index_at(other) is not none) { 45 } else { 15 }
    if heartstones < heartstone_count {
      hill[spot] = :amber(:heartstone)
      heartstones += 1
    } else if rng.below(100) < percent {
      hill[spot] = :amber(amber_at(depth))
    }
  }
}

table amber_at(depth: Size) -> Amber {
  0..=4 => :chip
  5..=8 => :nugget
  else  => :lump
}
