// These tests play a season that starts on mountain 14, and read its figures off the screen.
import extra/term_ui as ui
import ./app { App }
import ./game { Game }
import ./save
import ./view

// A build with no seasons saved this, after `first_trip` and one turn by the sixth way in.
const saved_before_seasons: [u8] = embed "samples/before_seasons.save"

// This comes home with 15.
const first_trip = "\rsapassssssawwdwwwwddww"

// Returns the screen after these keys are typed, and any night has passed.
fn type_keys(edit state: App, keys: Str) -> Text {
  var session = ui.Session.new((80, 24))
  session.send_keys(keys, uses_alt: false)
  _ = session.render((edit provider) => with ui.View = edit provider { view.show(edit state) })
  while state.replay is not none { state.advance_replay() }
  session.render((edit provider) => with ui.View = edit provider { view.show(edit state) }).text()
}

// Each phrase has to be on the screen whole, so that Purse 15 doesn't pass for Purse 1.
fn check(edit state: App, keys: Str, phrases: [Str]) {
  screen = type_keys(edit state, keys).replace("\n", "  ") + "  "
  for phrase in phrases { expect screen.contains(" {phrase}  ") }
}

test "amber that's brought home goes into the purse and the haul" {
  var state = App.new(Game.new(14))
  check(edit state, "", ["Mountain 1 of 5", "Purse 0", "Haul 0", "Ways in 9"])
  check(edit state, first_trip, ["Purse 15", "Haul 15", "In reach 118", "Ways in 8"])
}

test "the purse comes along to each mountain, and is the score after the fifth" {
  var state = App.new(Game.new(14))
  check(edit state, first_trip + "ny", ["Mountain 2 of 5", "Purse 15", "Haul 0", "Record 15"])
  check(edit state, "nynyny", ["Mountain 5 of 5", "Purse 15", "n end season"])
  screen = type_keys(edit state, "n")
  expect screen.contains("End the season?") and not screen.contains("Best season")
  check(edit state, "y", ["The season is over, and you scored 15. A new one begins."])
  check(edit state, "", ["Mountain 1 of 5", "Purse 0", "Best season 15", "n new mountain"])

  check(edit state, "ny".repeat(5), ["The season is over, and you scored 0. A new one begins."])
  check(edit state, "", ["Best season 15", "Record 15"])
}

test "a season that scores nothing is still the best so far" {
  var state = App.new(Game.new(14))
  check(edit state, "ny".repeat(5), ["Best season 0"])
}

test "a save from before there were seasons opens as mountain 1, with its amber in the purse" {
  var state = App.new(save.decode(saved_before_seasons) else panic("the sample is whole"))
  check(edit state, "", ["Mountain 1 of 5", "Purse 15", "Haul 15"])
  check(edit state, "", ["Pick 19", "Props 3", "Clamps 2"])

  var replayed = App.new(Game.new(14))
  _ = type_keys(edit replayed, first_trip + "d\r")
  expect state.game == replayed.game
}
