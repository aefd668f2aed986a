import ./sketch

fn working_spots(veins: Veins) -> List<Spot> {
  is_working = veins.working()
  grid.spots_where(spot => is_working[spot])
}

test "a pinch stops every branch beyond it, and no other, until it's released" {
  whole = sketch.veins_of("=H===\n#.#=#")
  var veins = copy whole
  veins.pinch(2)
  expect working_spots(veins) == [0, 1]
  veins.release()
  expect veins == whole and working_spots(veins) == [0, 1, 2, 3, 4, grid.spot_at(3, 1)]
}
