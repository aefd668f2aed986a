import ./game
import ./sap

test "a seed always grows the same mountain, and another seed doesn't" {
  expect mountain(1) == mountain(1) and mountain(1) != mountain(2)
}

test "a mountain has nine ways in, apart from each other, with rock behind each" (seed: u32) {
  (hill, _) = mountain(seed)
  ways = ground.ways_in(hill)
  expect ways.size == 9
  for way in ways {
    expect grid.neighbors(way).any(inner => hill[inner].is_passable())
    expect not grid.neighbors(way).any(other => ways.has(other))
  }
}

test "veins run through living ground, once through a spot, and feed most of it" (seed: u32) {
  (hill, veins) = mountain(seed)
  expect Set.of(veins.segments.map(segment => segment.spot)).size == veins.segments.size
  expect veins.segments.all(segment => hill[segment.spot].is_living())

  fed = sap.distances(hill, veins).count(distance => distance < sap.dry)
  expect 10 * fed >= 8 * hill.count(cell => cell.is_living())
}

test "there are three heartstones, and one pick can reach any piece of amber" (seed: u32) {
  (hill, _) = mountain(seed)
  expect hill.count(cell => cell is :amber(:heartstone)) == 3
  depths = routes.swings_to_reach(hill)
  for spot in grid.spots_where(spot => hill[spot] is :amber(_)) {
    expect depths[spot] is some(swings) and swings <= game.swings_per_trip
  }
}

test "a vein that starts under the peak stays out of the crust" {
  (hill, veins) = mountain(each(284, 374))
  expect veins.segments.all(segment => hill[segment.spot].is_living())
}

test "there are three heartstones even where it's crowded around the heart" {
  (hill, _) = mountain(each(409, 3959, 9255))
  expect hill.count(cell => cell is :amber(:heartstone)) == 3
}
