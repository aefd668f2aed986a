import ./forecast
import ./sketch

fn swings_to_amber(picture: Str) -> Size? {
  swings_to_reach(sketch.terrain(picture))[sketch.spots_of(picture, '*')[0]]
}

test "a route goes round scars, and takes a long open tunnel over a short dig" {
  expect swings_to_amber(" ..*") == 3
  expect swings_to_amber(" .X*\n#...") == 5
  expect swings_to_amber(" ..*\n#ooo") == 2
  expect swings_to_amber(" .X*") is none
}

// The miner is in the last open cell of the picture.
fn escape_in(picture: Str) -> Escape {
  terrain = sketch.terrain(picture)
  miner = sketch.spots_of(picture, 'o').last() else panic("the picture has no opening")
  escape(terrain, forecast.countdowns(terrain, sketch.veins_of(picture)), miner)
}

test "the way out lasts as long as its worst cell, less the walk to it" {
  expect escape_in(" o\n#H") == :within(9)
  expect escape_in(" oooo\n#H###") == :within(6)
  expect escape_in(" {"o".repeat(10)}\n#H") == :within(0)
  expect escape_in(" {"o".repeat(11)}\n#H") == :cut_off
}

test "of two ways out, the one that lasts longer counts" {
  expect escape_in("#H##########\n oooooooo#o \n########ooo") == :no_hurry
}

test "there's no walking out through rock or scar" {
  expect escape_in(each(" .o#H", " Xo#H")) == :cut_off
}
