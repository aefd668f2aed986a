import ./sketch

fn swings_to_amber(picture: Str) -> Size? {
  swings_to_reach(sketch.terrain(picture))[sketch.spots_of(picture, '*')[0]]
}

test "a route goes round scars, and takes a long open tunnel over a short dig" {
  expect swings_to_amber(" ..*") == 3
  expect swings_to_amber(" .X*\n#...") == 5
  expect swings_to_amber(" ..*\n#ooo") == 2
  expect swings_to_amber(" .X*") is none
}
