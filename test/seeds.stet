// Grows many mountains, and checks that each is fit to play. The generator has had bugs that showed
// in one seed out of 3,000, which the few that generate.tests tries would seldom find.
import /src/game
import /src/generate
import /src/grid
import /src/ground
import /src/routes

const seed_count = 20_000

// Returns what's wrong with this seed's mountain, if anything.
fn flaw(seed: u32) -> Str? {
  (hill, veins) = generate.mountain(seed)
  ways = ground.ways_in(hill)
  if ways.size != 9 { return "doesn't have nine ways in" }
  if not ways.all(way => grid.neighbors(way).any(inner => hill[inner].is_passable())) {
    return "has a way in that leads nowhere"
  }

  spots = veins.segments.map(segment => segment.spot)
  if Set.of(spots).size != spots.size { return "has two veins in one cell" }
  if hill[spots[0]] is not :heart or spots[1..].any(spot => hill[spot] is not :rock) {
    return "has a vein that isn't in plain rock"
  }

  if hill.count(cell => cell is :amber(:heartstone)) != 3 { return "lacks a heartstone" }
  for spot, depth in routes.swings_to_reach(hill) {
    is_in_reach = depth is some(swings) and swings <= game.swings_per_trip
    if hill[spot] is :amber(_) and not is_in_reach { return "has amber that's out of reach" }
  }

  none
}

fn main() {
  for seed in 0..seed_count {
    if flaw(u32(seed)) is some(problem) { panic("mountain {seed} {problem}") }
  }
}
