import ./forecast
import ./helpers/sketch

fn swings_to_amber(picture: Str) -> Size? {
  swings_to_reach(sketch.terrain(picture))[sketch.spots_of(picture, '*')[0]]
}

test "a route goes round scars, and takes a long open tunnel over a short dig" {
  expect swings_to_amber(" ..*") == 3
  expect swings_to_amber(" .X*\n#...") == 5
  expect swings_to_amber(" ..*\n#ooo") == 2
  expect swings_to_amber(" .X*") is none
}

// The miner is in the last open cell of the picture.
fn escape_in(picture: Str) -> Escape {
  terrain = sketch.terrain(picture)
  miner = sketch.spots_of(picture, 'o').last() else panic("the picture has no opening")
  escape(terrain, forecast.countdowns(terrain, sketch.veins_of(picture)), miner)
}

test "the way out lasts as long as its worst cell, less the walk to it" {
  expect escape_in(" o\n#H") == :within(9)
  expect escape_in(" oooo\n#H###") == :within(6)
  expect escape_in(" {"o".repeat(10)}\n#H") == :within(0)
  expect escape_in(" {"o".repeat(11)}\n#H") == :cut_off
}

test "of two ways out, the one that lasts longer counts" {
  expect escape_in("#H##########\n oooooooo#o \n########ooo") == :no_hurry
}

test "there's no walking out through rock or scar" {
  expect escape_in(each(" .o#H", " Xo#H")) == :cut_off
}

type Mark = rock | open | scar | stone | amber | sky

// Draws up to six rows of five cells, with the sky on their left.
fn picture_of(marks: [Mark]) -> Text {
  rows = marks.first_items(30).chunks(5).map(row => row.map(mark => mark_text(mark)).join(""))
  rows.map(row => " {row}").join("\n")
}

table mark_text(mark: Mark) -> Str {
  :rock  => "."
  :open  => "o"
  :scar  => "X"
  :stone => "#"
  :amber => "*"
  :sky   => " "
}

// Floods in from the sky, through open tunnel for nothing and then one layer of rock at a time.
fn plain_swings(terrain: Terrain) -> List<Size?> {
  var swings = List<Size?>.filled(grid.spot_count, none), spent: Size = 0
  loop {
    edge = grid.spots_where(
      spot => swings[spot] is none and grid.neighbors(spot)
        .any(other => { terrain[other] is :sky or swings[other] is not none })
    )

    var next = edge.filter(spot => terrain[spot] is :open(_))
    if next.is_empty() {
      next = edge.filter(spot => terrain[spot] is :rock | :amber(_))
      spent += 1
    }

    if next.is_empty() { return swings }
    for spot in next { swings[spot] = spent }
  }
}

test "the swings to each cell agree with a plain flood" (marks: List<Mark>) {
  terrain = sketch.terrain(picture_of(marks))
  expect swings_to_reach(terrain) == plain_swings(terrain)
}
