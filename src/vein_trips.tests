// These tests dig down a vein on mountain 14, and read the counts and the way out off the screen.
import extra/term_ui as ui
import ./app { App }
import ./game { Game }
import ./grid { Spot }
import ./save
import ./view

// A build in which a dug-out vein fed no walls saved this, after Enter and sss.
const saved_on_a_vein: [u8] = embed "samples/on_a_vein.save"

// The cells that Enter and sssssssasssss dig, from the way in to the heart.
fn tunnel() -> List<Spot> {
  List.filled_by(14, nth => if nth < 8 {
    grid.spot_at(13, 2 + nth)
  } else {
    grid.spot_at(12, 1 + nth)
  })
}

fn type_keys(edit state: App, keys: Str) -> Text {
  var session = ui.Session.new((80, 24))
  session.send_keys(keys)
  session.render((edit provider) => with ui.View = edit provider { view.show(edit state) }).text()
}

// Types the keys, and checks the count of each open cell along the tunnel. The map starts under the
// title, and one column in.
fn check(edit state: App, keys: Str, counts: Str, way_out: Str) {
  screen = type_keys(edit state, keys)
  rows = screen.lines().map(line => line.pad_end(80).char_list())
  shown = tunnel().filter(spot => state.game.terrain[spot] is :open(_)).map(spot => {
    glyphs = rows[1 + grid.row_of(spot)][1 + 3 * grid.column_of(spot)..][..3]
    glyphs.filter(glyph => glyph.is_digit() or glyph == '∞').map(glyph => "{glyph}").join("")
  })

  expect shown.join(" ") == counts and screen.contains("Way out: {way_out}")
}

test "a short tunnel down a vein can be walked out of, and scars overnight" {
  var state = App.new(Game.new(14))
  check(edit state, "\rsss", "21 12 12 9", "8 turns to spare")
  expect type_keys(edit state, "wwww").contains("You're out")
  expect grid.spots_where(spot => state.game.terrain[spot] is :scar) == tunnel()[..4]
}

test "a working vein is no road home from the heart" {
  var state = App.new(Game.new(14))
  check(edit state, "\rsssssssasssss", "11 2 3 4 5 6 7 8 9 10 11 11 8 9", "none on foot")
}

test "a clamp buys time on the vein behind the miner" {
  var state = App.new(Game.new(14))
  check(edit state, "\rsssss", "19 10 11 12 12 9", "5 turns to spare")
  check(edit state, "c", "∞ 77 51 30 21 8", "7 turns to spare")
}

test "a prop holds up a cut on a vein" {
  var state = App.new(Game.new(14))
  check(edit state, "\rsssp", "20 11 20 20", "8 turns to spare")
}

test "a trip that an earlier build saved shows today's counts on its first screen" {
  var state = App.new(save.decode(saved_on_a_vein) else panic("the sample is whole"))
  expect state.game.trip == game.Trip { at: tunnel()[3], swings: 16, props: 3, clamps: 2 }
  check(edit state, "", "22 13 12 9", "8 turns to spare")
}
