// These tests give every figure its widest value, and look for it on the screen.
import ./app { App }
import ./game { Game }
import ./ground
import ./helpers/screen { check_parts, type_keys }
import ./helpers/sketch { game_on }
import ./helpers/veteran { veteran_of }

// From 80 columns up, nothing may end in an ellipsis either.
fn check_width(edit state: App, columns: Int, keys: Str, parts: [Str]) {
  screen = type_keys(edit state, keys, (columns, 24))
  check_parts(screen, parts)
  if columns >= 80 { expect not screen.contains("…") }
}

test "every figure shows whole, on a screen of 46 columns or more" {
  var state = veteran_of(Game.new(14))
  columns = each(46..=82)
  always_shown = ["Mountain 1 of 5", "Purse 999", "Haul 200", "In reach 133", "Ways in 9"]
  check_width(edit state, columns, "", always_shown)
  check_width(edit state, columns, "", ["Record 210", "Best season 1000", "for trip 100."])
  check_width(edit state, columns, "", ["Pack: 15 swings, 3 props, 2 clamps, 1 iron"])
  check_width(edit state, columns, "b", ["Purse 999", "1 iron clamp     6", "too."])

  var underground = Game.new(14)
  _ = underground.act(:enter(ground.ways_in(underground.terrain)[4]))
  state = veteran_of(underground)
  check_width(edit state, columns, "", always_shown)
  check_width(edit state, columns, "", [
    "Pick 34", "Props 6", "Clamps 4", "Iron 1", "Sack 100", "turns to spare",
  ])
}

test "the verdict fits beside the figures at camp" {
  var state = veteran_of(game_on(" .H"))
  check_width(edit state, 80, "", ["200 in 99 trips: the stuff of legend.", "Best season 1000"])
  check_width(edit state, 80, "", ["2 clamps, 1 iron clamp", "Record 210", "q quit"])
}

test "a trip's keys and the help both mention u, and show whole" {
  var state = App.new(Game.new(14))
  check_width(edit state, 80, "\r", ["←↑↓→ dig", "u undo", "q quit"])
  check_width(edit state, 80, "?", [
    "How to play",
    "Digging.",
    "take back your last turn (u)",
    "@  you",
    "back to the game",
    "╯",
  ])
}
