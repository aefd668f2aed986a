import ./helpers/sketch

// Returns the picture with each cell replaced by its distance, or by - if it's dry.
fn distances_in(picture: Str) -> Text { distances_on(picture, sketch.veins_of(picture)) }

fn distances_on(picture: Str, veins: Veins) -> Text {
  known = distances(sketch.terrain(picture), veins)
  var drawn = ""
  for row, line in picture.lines() {
    if row > 0 { drawn.add("\n") }
    for column in 0..line.size {
      distance = known[grid.spot_at(column, row)]
      drawn.add(if distance == dry { "-" } else { "{distance}" })
    }
  }

  drawn
}

test "sap seeps four steps from a vein" { expect distances_in("H==......") == "0001234--" }

test "sap doesn't cross stone or sky" {
  expect distances_in("H=.#..") == "001---"
  expect distances_in("H=. ..") == "001---"
}

test "sap goes the long way round" { expect distances_in("H#..\n=...") == "0-34\n0123" }

test "sap seeps four steps from a vein that's been dug out, which is no wall itself" {
  expect distances_on("Hoo......", sketch.veins_of("H==")) == "0--1234--"
}

test "sap doesn't cross any other open cell, or stone, from a vein that's been dug out" {
  expect distances_on(each("Hooo..", "Hoo#.."), sketch.veins_of("H==")) == "0-----"
}

test "a clamped cell and the open vein beyond it feed nothing" {
  var veins = sketch.veins_of("H=====")
  veins.set_clamp(2)
  expect distances_on("Hooooo.\n#.#.#.#", veins) == "0------\n-1-----"
  expect distances_on("Hooooo.\n##.####", veins) == "0------\n-------"
}
