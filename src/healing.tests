import ./helpers/sketch

// Returns the picture after this many turns, with X for each new scar.
fn healed_for(turns: Int, picture: Str) -> Text {
  var terrain: Terrain = sketch.terrain(picture)
  for _ in 0..turns { terrain = knit(terrain, sketch.veins_of(picture)) }
  sketch.with_scars(picture, terrain)
}

test "a cut beside a vein closes in 10 turns, and one at the end of its reach in 40" {
  expect healed_for(9, "oH....o") == "oH....o"
  expect healed_for(10, "oH....o") == "XH....o"
  expect healed_for(39, "oH....o") == "XH....o"
  expect healed_for(40, "oH....o") == "XH....X"
}

test "a chamber closes from its edges" {
  chamber = "H====\n=ooo=\n=ooo=\n=ooo=\n====="
  expect healed_for(10, chamber) == "H====\n=XXX=\n=XoX=\n=XXX=\n====="
  expect healed_for(25, chamber) == "H====\n=XXX=\n=XXX=\n=XXX=\n====="
}

test "a scar carries sap on to the next cell, as far as sap reaches" {
  picture = "Hooooooo"
  settled = settle(sketch.terrain(picture), sketch.veins_of(picture))
  expect sketch.with_scars(picture, settled) == "HXXXXXoo"
}

test "ground that's walled off from the veins never heals" {
  expect healed_for(200, "H=#.o.") == "H=#.o."
}
