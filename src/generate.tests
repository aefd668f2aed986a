test "a seed always grows the same mountain, and another seed doesn't" {
  expect terrain(1) == terrain(1) and terrain(1) != terrain(2)
}

test "a mountain has nine ways in, apart from each other, with rock behind each" (seed: u32) {
  hill = terrain(seed)
  ways = ground.ways_in(hill)
  expect ways.size == 9
  for way in ways {
    expect grid.neighbors(way).any(inner => hill[inner].is_passable())
    expect not grid.neighbors(way).any(other => ways.has(other))
  }
}
