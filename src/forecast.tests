import ./ground
import ./helpers/sketch

// Returns the countdown of each o in the picture, row by row.
fn countdowns_in(picture: Str) -> List<Size?> {
  all = countdowns(sketch.terrain(picture), sketch.veins_of(picture))
  sketch.spots_of(picture, 'o').map(spot => all[spot])
}

test "an opening lasts longer the further it is from a vein" {
  expect countdowns_in("H.....\nooooo#") == [10, 15, 20, 30, 40]
}

test "a count allows for the walls that have to close first" {
  expect countdowns_in("Hoooooo") == [10, 25, 45, 75, 115, none]
}

test "a count allows for a new scar that speeds its neighbor up" {
  // The second has ten turns at a pace of 3, and then a scar beside it at a pace of 8.
  expect countdowns_in("H=oo.\n#=##.\n#==..") == [10, 22]
}

test "an opening with no supply has no count" { expect countdowns_in("H#o") == [none] }

test "a vein that's been dug out goes on feeding the walls beside it" {
  picture = "#......\nH======\n#......"
  var terrain: Terrain = sketch.terrain(picture)
  for column in 1..=6 { terrain[grid.spot_at(column, 1)] = :open(ground.Wound {}) }
  veins = sketch.veins_of(picture)
  expect veins.working()[grid.spot_at(6, 1)]
  expect countdowns(terrain, veins)[grid.spot_at(1, 1)..][..6] == [10, 14, 15, 15, 15, 15]
}
