import ./sketch

// Returns the picture with each cell replaced by its distance, or by - if it's dry.
fn distances_in(picture: Str) -> Text {
  known = distances(sketch.terrain(picture), sketch.veins_of(picture))
  var drawn = ""
  for row, line in picture.lines() {
    if row > 0 { drawn.add("\n") }
    for column in 0..line.size {
      distance = known[grid.spot_at(column, row)]
      drawn.add(if distance == dry { "-" } else { "{distance}" })
    }
  }

  drawn
}

test "sap seeps four steps from a vein" { expect distances_in("H==......") == "0001234--" }

test "sap doesn't cross stone or sky" {
  expect distances_in("H=.#..") == "001---"
  expect distances_in("H=. ..") == "001---"
}

test "sap goes the long way round" { expect distances_in("H#..\n=...") == "0-34\n0123" }
