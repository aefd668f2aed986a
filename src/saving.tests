// These tests run copies of the real program on a simulated machine, and then do their worst to it.
import extra/tui
import server/scenarios { HostProcess, becomes_true, main_host, read_file_bytes, start_command }
import ./game { Game }
import ./main
import ./save

with scenarios

fn screen(program: HostProcess) -> Text {
  var pane = tui.Pane.new(80, 24, 0)
  _ = pane.push(program.terminal_output().bytes)
  pane.frame(0).text()
}

fn start_game() -> HostProcess { start_command("--save saves --seed 1", has_terminal: true) }

// Types the keys, and waits for the screen to show the text.
fn press(program: HostProcess, keys: Str, expected: Str) {
  program.type_text(keys)
  expect becomes_true(5s, () => screen(program).contains(expected))
}

test "whatever was on the screen outlasts a power cut" {
  scenarios.run(main.main, autostart: false, () => {
    first = start_game()
    press(first, "\rs", "Pick 18")
    press(first, "gy", "for trip 2")
    press(first, "\r", "Pick 19")
    main_host().power_loss()
    main_host().start()

    second = start_game()
    press(second, "", "Pick 19")
    expect screen(second) == screen(first)
  })
}

test "a second copy can't play the same mountain until the first has gone" {
  scenarios.run(main.main, autostart: false, () => {
    first = start_game()
    press(first, "\r", "Pick 19")
    second = start_game()
    expect second.wait_for_exit(5s) == 1 and screen(second).contains("open in another window")

    press(first, "p", "Props 2")
    first.signal(:kill)
    _ = first.wait_for_exit(5s)
    press(start_game(), "", "Props 2")
  })
}

test "a kill, a power cut or a failing disk during a save leaves a whole game" {
  scenarios.run(main.main, autostart: false, () => {
    first = start_game()
    press(first, "\r", "Pick 19")
    first.type_text("q")
    expect first.wait_for_exit(5s) == 0
    before = saved_game()
    var after = copy before
    _ = after.act(:give_up)

    simulate(() => {
      second = start_game()
      second.type_text("gyq")
      if second.wait_for_exit(1m) is none { second.signal(:kill) }
    })

    expect saved_game() == before or saved_game() == after
  })
}

fn saved_game() -> Game {
  contents = read_file_bytes("saves/mountain.save") else panic("there's no saved game")
  save.decode(contents) else panic("the saved game is damaged")
}
