// These tests dig down a vein on mountain 14, and read the counts and the way out off the screen.
import ./app { App }
import ./game { Game }
import ./grid { Spot }
import ./helpers/screen { cells_at, count_in, type_keys }
import ./save

// A build in which a dug-out vein fed no walls saved this, after Enter and sss.
const saved_on_a_vein: [u8] = embed "samples/on_a_vein.save"

// The cells that Enter and sssssssasssss dig, from the way in to the heart.
fn tunnel() -> List<Spot> {
  List.filled_by(14, nth => if nth < 8 {
    grid.spot_at(13, 2 + nth)
  } else {
    grid.spot_at(12, 1 + nth)
  })
}

// Types the keys, and checks the count of each open cell along the tunnel.
fn check_counts(edit state: App, keys: Str, counts: Str, way_out: Str) {
  screen = type_keys(edit state, keys)
  open = tunnel().filter(spot => state.game.terrain[spot] is :open(_))
  expect cells_at(screen, open).map(cell => count_in(cell)).join(" ") == counts
  expect screen.contains("Way out: {way_out}")
}

test "a short tunnel down a vein can be walked out of, and scars overnight" {
  var state = App.new(Game.new(14))
  check_counts(edit state, "\rsss", "21 12 12 9", "8 turns to spare")
  expect type_keys(edit state, "wwww").contains("You're out")
  expect grid.spots_where(spot => state.game.terrain[spot] is :scar) == tunnel()[..4]
}

test "a working vein is no road home from the heart" {
  var state = App.new(Game.new(14))
  check_counts(edit state, "\rsssssssasssss", "11 2 3 4 5 6 7 8 9 10 11 11 8 9", "none on foot")
}

test "a clamp buys time on the vein behind the miner" {
  var state = App.new(Game.new(14))
  check_counts(edit state, "\rsssss", "19 10 11 12 12 9", "5 turns to spare")
  check_counts(edit state, "c", "∞ 77 51 30 21 8", "7 turns to spare")
}

test "a prop holds up a cut on a vein" {
  var state = App.new(Game.new(14))
  check_counts(edit state, "\rsssp", "20 11 20 20", "8 turns to spare")
}

test "a trip that an earlier build saved shows today's counts on its first screen" {
  var state = App.new(save.decode(saved_on_a_vein) else panic("the sample is whole"))
  expect state.game.trip == game.Trip { at: tunnel()[3], swings: 16, props: 3, clamps: 2 }
  check_counts(edit state, "", "22 13 12 9", "8 turns to spare")
}
