// These tests run copies of the real program on a simulated machine, and then do their worst to it.
import io
import extra/tui
import server/scenarios { HostProcess, becomes_true, main_host, read_file_bytes, start_command }
import ./game { Game }
import ./main
import ./save

with scenarios

fn screen(program: HostProcess) -> Text {
  var pane = tui.Pane.new(80, 24, 0)
  _ = pane.push(program.terminal_output().bytes)
  pane.frame(0).text()
}

fn start_game() -> HostProcess { start_command("--save saves --seed 1", has_terminal: true) }

// Types the keys, and waits for the screen to show the text.
fn press(program: HostProcess, keys: Str, expected: Str) {
  program.type_text(keys)
  expect becomes_true(5s, () => screen(program).contains(expected))
}

test "whatever was on the screen outlasts a power cut" {
  scenarios.run(main.main, autostart: false, () => {
    first = start_game()
    press(first, "\rs", "Pick 18")
    press(first, "gy", "for trip 2")
    press(first, "\r", "Pick 19")
    main_host().power_loss()
    main_host().start()

    second = start_game()
    press(second, "", "Pick 19")
    expect screen(second) == screen(first)
  })
}

test "a second copy can't play the same mountain until the first has gone" {
  scenarios.run(main.main, autostart: false, () => {
    first = start_game()
    press(first, "\r", "Pick 19")
    second = start_game()
    expect second.wait_for_exit(5s) == 1 and screen(second).contains("open in another window")

    press(first, "p", "Props 2")
    first.signal(:kill)
    _ = first.wait_for_exit(5s)
    press(start_game(), "", "Props 2")
  })
}

test "a kill, a power cut or a failing disk during a save leaves a whole game" {
  scenarios.run(main.main, autostart: false, () => {
    first = start_game()
    press(first, "\r", "Pick 19")
    first.type_text("q")
    expect first.wait_for_exit(5s) == 0
    before = saved_game()
    var after = copy before
    _ = after.act(:give_up)

    simulate(() => {
      second = start_game()
      second.type_text("gyq")
      if second.wait_for_exit(1m) is none { second.signal(:kill) }
    })

    expect saved_game() == before or saved_game() == after
  })
}

fn saved_game() -> Game {
  contents = read_file_bytes("saves/mountain.save") else panic("there's no saved game")
  save.decode(contents) else panic("the saved game is damaged")
}

fn start_mountain(seed: u32) -> HostProcess {
  start_command("--save saves --seed {seed}", has_terminal: true)
}

fn quit(program: HostProcess) -> Int? {
  program.type_text("q")
  program.wait_for_exit(5s)
}

fn remove_folder() { main_host().run_function(() => io.remove_tree("saves")) }

test "a window whose folder was deleted doesn't save over the game that's there now" {
  scenarios.run(main.main, autostart: false, () => {
    first = start_mountain(1)
    press(first, "\r", "Pick 19")
    remove_folder()
    second = start_mountain(2)
    press(second, "\r", "Pick 19")

    press(first, ".", "Not saved: another game has the folder")
    press(second, "p", "Props 2")
    expect not screen(second).contains("Not saved")
    last_screen = screen(second)
    expect quit(second) == 0

    press(first, ".p", "Props 2")
    expect screen(first).contains("Not saved: another game has the folder")
    expect quit(first) == 1
    expect first.terminal_output().contains("weren't saved: another game has the folder")

    third = start_mountain(3)
    press(third, "", "Props 2")
    expect saved_game().seed == 2 and screen(third) == last_screen
  })
}

test "a window takes over an empty folder that has replaced its own" {
  scenarios.run(main.main, autostart: false, () => {
    first = start_mountain(1)
    press(first, "\r", "Pick 19")
    var expected = saved_game()
    remove_folder()
    main_host().run_function(() => io.make_folders("saves"))

    first.type_text(".")
    scenarios.wait(1s)
    _ = expected.act(:wait)
    expect saved_game() == expected and not screen(first).contains("Not saved")

    second = start_mountain(2)
    expect second.wait_for_exit(5s) == 1
    expect screen(second).contains("this mountain is open in another window")

    last_screen = screen(first)
    expect quit(first) == 0
    third = start_mountain(3)
    press(third, "", "Pick 19")
    expect screen(third) == last_screen
  })
}
