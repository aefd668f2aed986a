// These tests play a season that starts on mountain 14, and read its figures off the screen.
import ./app { App }
import ./game { Game }
import ./gear
import ./grid
import ./helpers/mountain_14 { after_shopping, bought, dig, first_trip, go_in, tunnel }
import ./helpers/screen { check, drawn, esc, type_keys }
import ./save

// A build with no seasons saved this, after `first_trip` and one turn by the sixth way in.
const saved_before_seasons: [u8] = embed "samples/before_seasons.save"

test "amber that's brought home goes into the purse and the haul" {
  var state = App.new(Game.new(14))
  check(edit state, "", ["Mountain 1 of 5", "Purse 0", "Haul 0", "Ways in 9"])
  check(edit state, first_trip, ["Purse 15", "Haul 15", "In reach 118", "Ways in 8"])
}

test "the player is told what they've found, and what they've come out with" {
  var state = App.new(Game.new(14))
  check(edit state, "\rsapas", ["You pry out a nugget of amber, worth 3."])
  state = App.new(Game.new(14))
  check(edit state, first_trip, ["You're out, with 15 in amber!"])
  state = App.new(Game.new(14))
  check(edit state, "\rw", ["You're out, with an empty sack.", "Ways in 8"])
}

test "a mountain that gave nothing barely felt you" {
  var state = App.new(Game.new(14))
  check(edit state, "\rgy".repeat(9), [
    "Ways in 0",
    "No amber is in reach. 0 in 9 trips: it barely felt you.",
  ])
}

test "two good trips make an honest living" {
  var state = App.new(Game.new(14))
  check(edit state, first_trip + "dddd\rsssdcpdddddwdcpddwwssaaasaaaaaawwwa", ["Haul 52"])
  expect state.game.trip is none
  check(edit state, "\rgy".repeat(7), ["No amber is in reach. 52 in 9 trips: an honest living."])
}

test "the purse comes along to each mountain, and is the score after the fifth" {
  var state = App.new(Game.new(14))
  check(edit state, first_trip + "ny", ["Mountain 2 of 5", "Purse 15", "Haul 0", "Record 15"])
  check(edit state, "nynyny", ["Mountain 5 of 5", "Purse 15", "n end season"])
  screen = type_keys(edit state, "n")
  expect screen.contains("End the season?") and not screen.contains("Best season")
  check(edit state, "y", ["The season is over, and you scored 15. A new one begins."])
  check(edit state, "", ["Mountain 1 of 5", "Purse 0", "Best season 15", "n new mountain"])

  check(edit state, "ny".repeat(5), ["The season is over, and you scored 0. A new one begins."])
  check(edit state, "", ["Best season 15", "Record 15"])
}

test "a season that scores nothing is still the best so far" {
  var state = App.new(Game.new(14))
  check(edit state, "ny".repeat(5), ["Best season 0"])
}

test "the store shows each item's price and use, and sells nothing to an empty purse" {
  var state = App.new(Game.new(14))
  check(edit state, "b1", ["Purse 0", "Pack: empty", "You can't pay for that."])
  check(edit state, "", [
    "1    5 swings         2          15   Your pick digs further.",
    "2    1 prop           1           3   Holds cells for 12 more turns.",
    "3    1 clamp          3           2   Dries a vein until the trip ends.",
    "4    1 iron clamp     6           1   Dries it through the night, too.",
  ])

  // No other key gets past the store, and the next visit starts afresh.
  expect type_keys(edit state, "\rsny").contains("The store") and state.game == Game.new(14)
  expect not type_keys(edit state, esc + "b").contains("can't pay")
  check(edit state, esc + first_trip, ["Purse 15", "Haul 15", "In reach 118", "Ways in 8"])
}

test "buying lowers the purse but not the haul, and a refusal says why and changes nothing" {
  var state = App.new(Game.new(14))
  check(edit state, first_trip + "b122234", ["Purse 1", "Haul 15", bought])
  check(edit state, "", ["You buy 1 iron clamp for 6."])
  before = state.game
  check(edit state, "2", ["That wouldn't all fit in your pack."])
  check(edit state, "1", ["You can't pay for that."])
  check(edit state, "4", ["That wouldn't all fit in your pack."])  // It's too dear as well.
  check(edit state, esc, ["Purse 1", "Haul 15", bought, "b store"])
  expect state.game == before and state.dialog is none
}

test "the store can't be opened underground" {
  var state = App.new(Game.new(14))
  check(edit state, first_trip + "\rb1", ["The store is back at camp.", "Purse 15"])
  expect state.dialog is none
}

fn check_morning(edit state: App) {
  expect drawn(edit state, tunnel()) == ["  ∞", "  ∞", "╳╳╳", "╳┏╳", "╳╎╳", "╳╳╳", "╳Ø╳"]
  expect drawn(edit state, [grid.spot_at(19, 11), grid.spot_at(17, 11)]) == ["╌┻╌", "━━━"]
  check(edit state, "", ["Ways in 8", "Purse 1", "Haul 15"])
}

test "an iron clamp saves a way in for one night" {
  var state = after_shopping()
  check(edit state, go_in, ["Pick 24", "Props 6", "Clamps 3", "Iron 1", "i iron"])
  check(edit state, dig + "i", ["Iron 0"])
  expect drawn(edit state, tunnel()) == ["  ∞", "  ∞", " 41", "~26", "~22", " 21", "@ 8"]
  before = state.game
  check(edit state, "i", ["This vein is already dry."])
  expect state.game == before

  _ = type_keys(edit state, "w")
  expect drawn(edit state, tunnel())[6] == "Ø 7"
  check(edit state, "ddwdww", ["Pack: 5 swings, 3 props, 1 clamp"])
  check_morning(edit state)

  check(edit state, "\r", ["Pick 25", "Props 6", "Clamps 3", "Iron 0", "Way out: no hurry"])
  check(edit state, "ppppw", ["Ways in 7", "Pack: 5 swings, 2 props, 1 clamp"])
  expect drawn(edit state, tunnel()).all(cell => cell.starts_with("╳") and not cell.contains("Ø"))
}

test "a free clamp in its place saves nothing, and leaves the pack whole" {
  var state = after_shopping()
  check(edit state, go_in + dig + "cwddwdww", ["Ways in 7", bought])
  expect drawn(edit state, tunnel()).all(cell => cell.starts_with("╳") and not cell.contains("Ø"))
}

test "giving up or being caught loses the pack, and the iron clamp holds all the same" {
  var state = after_shopping()
  check(edit state, go_in + dig + "i" + each("gy", "........"), ["Pack: empty"])
  check_morning(edit state)
}

test "the pack comes along to each mountain, and a new season starts with nothing" {
  var state = after_shopping()
  check(edit state, "ny", ["Mountain 2 of 5", "Ways in 7", "In reach 172", "Purse 1", "Haul 0"])
  check(edit state, "", ["Record 15", bought])
  check(edit state, "ny", ["Mountain 3 of 5", "Ways in 5", "In reach 162"])
  check(edit state, "ny", ["Mountain 4 of 5", "Ways in 4", "In reach 173"])
  check(edit state, "ny", ["Mountain 5 of 5", "Ways in 3", "In reach 158", bought])

  before = state.game
  expect type_keys(edit state, "n").contains("End the season?")
  expect not type_keys(edit state, "n").contains("End the season?") and state.game == before
  check(edit state, "ny", ["The season is over, and you scored 1. A new one begins."])
  check(edit state, "", ["Mountain 1 of 5", "Ways in 9", "In reach 181", "Purse 0", "Pack: empty"])
  check(edit state, "", ["Record 15", "Best season 1"])
}

test "a save from before there were seasons opens as mountain 1, with its amber in the purse" {
  var state = App.new(save.decode(saved_before_seasons) else panic("the sample is whole"))
  check(edit state, "", ["Mountain 1 of 5", "Purse 15", "Haul 15"])
  expect state.game.pack == gear.Pack {}
  check(edit state, "", ["Pick 19", "Props 3", "Clamps 2", "Iron 0"])

  var replayed = App.new(Game.new(14))
  _ = type_keys(edit replayed, first_trip + "d\r")
  expect state.game == replayed.game
}

test "the largest seed is followed by 0" {
  var state = App.new(Game.new(4294967295))
  check(edit state, "", ["In reach 176"])
  check(edit state, "ny", ["Mountain 2 of 5", "In reach 175", "Ways in 7"])
  expect state.game.seed == 0
}
