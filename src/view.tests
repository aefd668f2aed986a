import ./helpers/screen { enter, morning_screen, render, type_in, type_keys }
import ./helpers/sketch { game_on }

fn app_on(picture: Str) -> App { App.new(game_on(picture)) }

test "each open cell shows its count, which runs down" {
  var state = app_on(" ....H")
  expect type_keys(edit state, enter).contains("@29")
  expect type_keys(edit state, "d").contains(" 48@19")
  expect type_keys(edit state, ".").contains(" 47@18")
}

test "a refusal is explained" {
  var state = app_on(" .H")
  expect type_keys(edit state, enter + "s").contains("dead stone")
}

test "amber goes into the sack, and then to camp" {
  var state = app_on(" .*..H")
  expect type_keys(edit state, enter + "d").contains("Sack 3")
  expect type_keys(edit state, "aa").contains("Purse 3   Haul 3")
}

test "props and clamps show in their cells, and a clamped vein looks different" {
  var state = app_on("###=##\n###=##\n ..==H")
  expect type_keys(edit state, enter + "dd").contains("┃")
  screen = type_keys(edit state, "cap")
  expect screen.contains("Props 2   Clamps 1") and screen.contains("╎")
  expect screen.contains("Π") and screen.contains("×")
}

test "the status line says how long the way out will last" {
  var state = app_on(" ...\n#H##")
  expect type_keys(edit state, enter + "dd").contains("4 turns to spare")
  expect type_keys(edit state, "....").contains("leave NOW")
  expect type_keys(edit state, ".").contains("none on foot")
}

test "the lamp shows amber three steps away, and it stays on the map" {
  var state = app_on(" ....*...H")
  expect not type_keys(edit state, enter).contains("◆")
  expect type_keys(edit state, "d").contains("◆")
  expect type_keys(edit state, "aa").contains("◆") and state.game.trip is none
}

test "a finished mountain gives its verdict, and a new one needs a yes" {
  var state = app_on(" .*.*H")
  expect type_keys(edit state, enter + "daa").contains("3 in 1 trip: a master's haul.")
  expect type_keys(edit state, enter + "adnn").contains("Ways in 0")
  screen = type_keys(edit state, "ny")
  expect screen.contains("Ways in 7") and screen.contains("Record 3")
}

test "after a trip, the player watches the tunnel close" {
  var state = app_on(" ...H"), session = ui.Session.new((80, 24))
  expect not type_in(edit session, edit state, enter + "daa").contains("╳")
  for _ in 0..100 {
    session.advance(replay_beat)
    _ = render(edit session, edit state)
  }

  expect state.replay is none and render(edit session, edit state).contains("╳╳╳╳╳╳")
}

test "a trip that begins during the replay shows the real mountain" {
  var state = app_on(" ...H\n ....")
  screen = type_keys(edit state, enter + "daa" + enter)
  expect screen.contains("╳╳╳╳╳╳") and screen.contains("@")
}

test "a scar over a vein looks like a scar, even without color" {
  var state = app_on(" .==H")
  _ = type_keys(edit state, enter + "ddaaa")
  expect morning_screen(edit state).contains("╳━╳(♥)")
}

test "a miner who's caught is told what they lost" {
  var state = app_on(" .*H")
  screen = type_keys(edit state, enter + "d" + ".".repeat(9))
  expect screen.contains("like a splinter. You lose 3 in amber.")
    and screen.contains("Purse 0   Haul 0")
}
