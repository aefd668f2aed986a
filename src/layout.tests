// These tests give every figure its widest value, and look for it on the screen.
import bytes { Bytes }
import extra/term_ui as ui
import ./app { App }
import ./game { Game, Trip }
import ./gear { Pack }
import ./ground { Terrain }
import ./lamp { Seen }
import ./helpers/sketch { game_on }
import ./veins { Veins }
import ./view

// A game can only get such figures by being played, or by being read from a save like this one.
data Veteran {
  seed: u32,
  terrain: Terrain,
  veins: Veins,
  seen: Seen,
  trip: Trip?,
  trips_begun: Size = 99,
  banked: Size = 200,
  record: Size = 210,
  earlier_hauls: Size = 820,
  spent: Size = 21,
  pack: Pack = Pack { swings: 15, props: 3, clamps: 2, irons: 1 },
  best_season: Size? = 1000,
}

Veteran is Bytes { is_saved = true }

pub fn veteran_of(fresh: Game) -> App {
  trip = fresh.trip.map(begun => Trip { ..begun, sack: 100 })
  veteran = Veteran { seed: 0, terrain: fresh.terrain, veins: fresh.veins, seen: fresh.seen, trip }
  App.new(bytes.try_decode<Game>(bytes.encode(veteran)) else panic("it's a legal game"))
}

fn check(edit state: App, columns: Int, keys: Str, phrases: [Str]) {
  var session = ui.Session.new((columns, 24))
  session.send_keys(keys)
  frame = session.render((edit provider) => with ui.View = edit provider { view.show(edit state) })
  screen = frame.text()
  for phrase in phrases { expect screen.contains(phrase) }

  if columns >= 80 { expect not screen.contains("…") }
}

test "every figure shows whole, on a screen of 46 columns or more" {
  var state = veteran_of(Game.new(14))
  columns = each(46..=82)
  always_shown = ["Mountain 1 of 5", "Purse 999", "Haul 200", "In reach 133", "Ways in 9"]
  check(edit state, columns, "", always_shown)
  check(edit state, columns, "", ["Record 210", "Best season 1000", "for trip 100."])
  check(edit state, columns, "", ["Pack: 15 swings, 3 props, 2 clamps, 1 iron"])
  check(edit state, columns, "b", ["Purse 999", "1 iron clamp     6", "too."])

  var underground = Game.new(14)
  _ = underground.act(:enter(ground.ways_in(underground.terrain)[4]))
  state = veteran_of(underground)
  check(edit state, columns, "", always_shown)
  check(edit state, columns, "", [
    "Pick 34", "Props 6", "Clamps 4", "Iron 1", "Sack 100", "turns to spare",
  ])
}

test "the verdict fits beside the figures at camp" {
  var state = veteran_of(game_on(" .H"))
  check(edit state, 80, "", ["200 in 99 trips: the stuff of legend.", "Best season 1000"])
  check(edit state, 80, "", ["2 clamps, 1 iron clamp", "Record 210", "q quit"])
}

test "a trip's keys and the help both mention u, and show whole" {
  var state = App.new(Game.new(14))
  check(edit state, 80, "\r", ["←↑↓→ dig", "u undo", "q quit"])
  check(edit state, 80, "?", [
    "How to play",
    "Digging.",
    "take back your last turn (u)",
    "@  you",
    "back to the game",
    "╯",
  ])
}
