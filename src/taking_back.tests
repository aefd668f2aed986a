// These tests take turns back on mountain 14, and read the result off the screen.
import ./app { App }
import ./game { Game }
import ./grid { Spot }
import ./helpers/mountain_14 { after_shopping, bought, dig, go_in, tunnel }
import ./helpers/screen { check, drawn, esc, type_keys }

const taken_back = "Your last turn was taken back."
const nothing = "There's nothing to take back."

// Enter and "sapas" dig these, and the last has a nugget.
fn first_tunnel() -> List<Spot> {
  [(13, 2), (13, 3), (12, 3), (11, 3), (11, 4)].map(((column, row)) => grid.spot_at(column, row))
}

fn check_refused(edit state: App, reason: Str) {
  before = state.game
  check(edit state, "u", [reason])
  expect state.game == before
}

test "a nugget goes back in the rock, and can be dug again and brought home" {
  var state = App.new(Game.new(14))
  check_refused(edit state, nothing)
  _ = type_keys(edit state, "\r")
  check_refused(edit state, nothing)
  check(edit state, "", ["Pick 19"])

  check(edit state, "sapas", ["Pick 15", "Sack 3", "In reach 130"])
  expect drawn(edit state, first_tunnel()) == [" 26", "Π17", "Π21", " 30", "@14"]
  check(edit state, "u", [taken_back, "Pick 16", "Sack 0", "In reach 133"])
  expect drawn(edit state, first_tunnel()) == [" 27", "Π18", "Π22", "@19", " ◆ "]
  check_refused(edit state, nothing)

  at_home = ["Purse 15", "Haul 15", "In reach 118", "Ways in 8"]
  check(edit state, "ssssssawwdwwwwddww", at_home)
  check_refused(edit state, nothing)
  check(edit state, "", at_home)
}

test "a slip that cuts off the way out is taken back, and what it lit stays lit" {
  var state = App.new(Game.new(14))
  (left, far) = (grid.spot_at(9, 9), grid.spot_at(7, 8))
  check(edit state, "\rsapassssssa", ["Pick 9", "Sack 12", "Way out: 1 turn to spare"])
  expect drawn(edit state, [left, far]) == [" ┃ ", " · "]
  check(edit state, "a", ["Pick 8", "Way out: none on foot"])
  expect state.game.trip?.at == left
  lit = state.game.seen

  check(edit state, "u", ["Pick 9", "Sack 12", "Way out: 1 turn to spare"])
  expect drawn(edit state, [left, far]) == [" ┃ ", "░░░"] and state.game.seen == lit
  expect state.game.terrain[left] is :rock  // It has a vein in it.
}

test "a refused key, the help and a no aren't turns, and any new turn can be taken back" {
  var state = App.new(Game.new(14))
  cells = first_tunnel()[..3]
  check(edit state, "\rsap", ["Props 2"])
  expect drawn(edit state, cells) == [" 28", "Π19", "@23"]
  check(edit state, "i", ["To pinch a vein, dig into it and stand on it."])
  check(edit state, "?" + esc, ["Props 2"])
  check(edit state, "gnu", [taken_back, "Props 3"])
  expect drawn(edit state, cells) == [" 17", "~ 8", "@12"]

  _ = type_keys(edit state, ".")
  expect drawn(edit state, cells) == [" 16", "~ 7", "@11"]
  check(edit state, "u", [taken_back])
  expect drawn(edit state, cells) == [" 17", "~ 8", "@12"]
}

test "an iron clamp goes back in the pack, and its vein works again" {
  var state = after_shopping()
  beyond = [grid.spot_at(19, 11)]
  check(edit state, go_in + dig + "i", ["Iron 0"])
  expect drawn(edit state, tunnel()) == ["  ∞", "  ∞", " 41", "~26", "~22", " 21", "@ 8"]
  expect drawn(edit state, beyond) == ["╌┻╌"]

  check(edit state, "u", ["Iron 1"])
  expect drawn(edit state, tunnel()) == [" 18", "  4", "  5", "~ 6", "~ 7", " 11", "@ 9"]
  expect drawn(edit state, beyond) == ["━┻━"]
  check(edit state, "cwddwdww", ["Ways in 7", bought])
}

test "a prop that came from the pack goes back in the pack" {
  var state = after_shopping()
  check(edit state, go_in + "pppp", ["Props 2"])
  check(edit state, "u", ["Props 3"])
  check(edit state, "w", [bought])
}

test "the turn on which a cell closes is refused, and its scar stays" {
  var state = App.new(Game.new(14))
  cell = [first_tunnel()[1]]
  _ = type_keys(edit state, "\rsa.......")
  expect drawn(edit state, cell) == ["~ 1"]
  _ = type_keys(edit state, ".")
  for _ in 0..2 {
    check_refused(
      edit state,
      "That turn can't be taken back: a cell closed, and a scar is for ever.",
    )
    expect drawn(edit state, cell) == ["╳╻╳"]
  }

  check(edit state, "pu", [taken_back, "Props 3"])
}

test "the end of a trip can't be taken back, at camp, on the next trip or on the next mountain" {
  var state = App.new(Game.new(14))
  _ = type_keys(edit state, "\rs" + each("ww", "gy", ".".repeat(9)))
  expect state.game.trip is none
  _ = type_keys(edit state, each("", "\r", "ny"))
  check_refused(edit state, nothing)
}

test "nothing is taken back behind the help or a question" {
  var state = App.new(Game.new(14))
  check(edit state, "\rs" + each("?", "g") + "u" + esc, ["Pick 18"])
  check(edit state, "u", [taken_back, "Pick 19"])
}
