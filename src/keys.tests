import ./app { Dialog }
import ./game { Game }
import ./ground
import ./helpers/screen { enter, esc, render, type_in, type_keys }
import ./helpers/sketch { game_on }

test "arrows, WASD and vi's keys all steer" {
  var state = App.new(game_on(" ....#H\n#....##"))
  _ = type_keys(edit state, enter + each("\x1b[C\x1b[C\x1b[B\x1b[D\x1b[A", "ddsaw", "lljhk"))
  expect state.game.trip is some(trip) and trip.at == 2 and trip.swings == 15
}

test "choosing a way in goes round the mountain" {
  var state = App.new(Game.new(1))
  ways = ground.ways_in(state.game.terrain)
  _ = type_keys(edit state, "aaaaa" + enter)
  expect state.game.trip?.at == ways[8]
}

test "giving up needs a yes" {
  var state = App.new(game_on(" ..H"))
  expect type_keys(edit state, enter + "g").contains("Give up this trip?")
  _ = type_keys(edit state, "dn")
  expect state.game.trip?.at == 1
  expect type_keys(edit state, "gy").contains("spits you out")
}

test "no keys leave the miner at camp without a way in chosen, while there is one" (
  seed: u32,
  choices: List<u8>,
) {
  var state = App.new(Game.new(seed)), session = ui.Session.new((80, 24))
  _ = render(edit session, edit state)
  for choice in choices.first_items(100) {
    events = session.active_events()
    session.send_event(events[choice % events.size])
    _ = render(edit session, edit state)
    if state.game.trip is none and not ground.ways_in(state.game.terrain).is_empty() {
      expect state.chosen_way() is not none
    }
  }
}

test "Esc says no to giving up, and to leaving the mountain" {
  var state = App.new(game_on(" ..H"))
  _ = type_keys(edit state, each("n", enter + "g"))
  before = state.game
  expect state.dialog is not none
  _ = type_keys(edit state, esc)
  expect state.dialog is none and state.game == before
}

test "Enter does nothing in the help, so a second one doesn't go in" {
  var state = App.new(Game.new(14))
  expect type_keys(edit state, "?" + enter + enter).contains("How to play")
  screen = type_keys(edit state, esc)
  expect screen.contains("for trip 1.") and screen.contains("Ways in 9")
  expect state.game == Game.new(14)
}

test "Esc, ? and q each close the help" {
  var state = App.new(Game.new(14))
  _ = type_keys(edit state, "?" + each(esc, "?", "q"))
  expect state.dialog is none
}

test "a key that closes a dialog leaves the game alone if it's pressed again" {
  var state = App.new(Game.new(14)), session = ui.Session.new((80, 24))
  _ = type_in(edit session, edit state, each("", enter))
  state.dialog = each(Dialog.all)
  _ = render(edit session, edit state)

  events = session.active_events()
  event = events[each(0..events.size)]
  session.send_event(event)
  _ = render(edit session, edit state)
  if state.dialog is not none { return }

  after_one = state.game
  session.send_event(event)
  _ = render(edit session, edit state)
  expect state.game == after_one
}
