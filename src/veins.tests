import ./helpers/sketch

fn working_spots(veins: Veins) -> List<Spot> {
  is_working = veins.working()
  grid.spots_where(spot => is_working[spot])
}

test "a clamp stops every branch beyond it, and no other, until it's released" {
  whole = sketch.veins_of("=H===\n#.#=#")
  var veins = copy whole
  veins.set_clamp(2)
  expect working_spots(veins) == [0, 1]
  veins.release()
  expect veins == whole and working_spots(veins) == [0, 1, 2, 3, 4, grid.spot_at(3, 1)]
}

test "a clamp leaves the vein working on the heart's side, whichever side that is" {
  cross = "##=##\n##=##\n==H==\n##=##\n##=##"
  whole = working_spots(sketch.veins_of(cross))
  heart = grid.spot_at(2, 2)
  direction = each(grid.Direction.all)
  inner = grid.beside(heart, direction) else panic("the cross has four arms")
  tip = grid.beside(inner, direction) else panic("each arm has two cells")

  var veins = sketch.veins_of(cross)
  veins.set_clamp(tip)
  expect working_spots(veins) == whole.filter(spot => spot != tip)
  veins.set_clamp(inner)
  expect working_spots(veins) == whole.filter(spot => spot != tip and spot != inner)
}

test "a clamp spares another branch that runs alongside" {
  var veins = sketch.veins_of("H==")
  for column in 0..3 { _ = veins.grow(grid.spot_at(column, 1)) }
  veins.set_clamp(grid.spot_at(1, 1))
  expect working_spots(veins) == [0, 1, 2, grid.spot_at(0, 1), grid.spot_at(2, 1)]
}

test "a vein can't grow across a gap, or round the edge of the grid" {
  var veins = Veins.new(grid.spot_at(0, 1))
  expect not veins.grow(each(grid.spot_at(2, 1), grid.spot_at(1, 0), grid.spot_at(25, 0)))
  expect veins == Veins.new(grid.spot_at(0, 1))
}

// The fields are those of Veins, with none of its rules.
data Unchecked { segments: List<Segment> }
Unchecked is Bytes

test "saved veins are refused if the heart is fed by a segment that isn't there" {
  saved = bytes.encode(Unchecked { segments: [Segment { spot: 0, feeder: 500 }] })
  if bytes.try_decode<Veins>(saved) is some(veins) { _ = veins.joins(0, 1) }
  expect bytes.try_decode<Veins>(saved) is none
}
