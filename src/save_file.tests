// These tests change the save file behind the real program's back, on a simulated machine.
import file_details
import io
import server/scenarios {
  HostProcess, main_host, read_file_bytes, remove_file, start_command, write_file,
}
import ./main
import ./saving { press, quit, screen, start_mountain }
import ./season_trips { first_trip }

with scenarios

const file = "saves/mountain.save"
const warning = "Not saved: the save file has changed"

fn open_window(folder: Str) -> HostProcess {
  program = start_command("--save {folder} --seed 14", has_terminal: true)
  press(program, "", "Mountain")
  program
}

fn after_the_trip(folder: Str) -> HostProcess {
  program = open_window(folder)
  press(program, first_trip, "Purse 15")
  scenarios.wait(10s)  // The night is played out on the screen.
  program
}

fn check_next_run(folder: Str, phrases: [Str]) {
  program = open_window(folder)
  for phrase in phrases { expect screen(program).contains(phrase) }
  expect quit(program) == 0
}

fn check_quit_is_refused(program: HostProcess) {
  expect quit(program) == 1
  expect program.terminal_output().contains("weren't saved: the save file has changed\r\n")
}

fn move_out() {
  main_host().run_function(() => io.rename("saves/mountain.save", "kept"))
}

fn move_back() {
  main_host().run_function(() => io.rename("kept", "saves/mountain.save"))
}

test "a save that's put back during play is left alone, until it's moved out again" {
  scenarios.run(main.main, autostart: false, () => {
    expect quit(after_the_trip("saves")) == 0
    kept = read_file_bytes(file)
    move_out()
    program = open_window("saves")
    move_back()
    press(program, "\r", "Pick 19")
    expect screen(program).contains(warning)

    if each(true, false) {
      check_quit_is_refused(program)
      expect read_file_bytes(file) == kept
      check_next_run("saves", ["Purse 15", "Ways in 8"])
    } else {
      move_out()
      press(program, ".", "7 turns to spare")
      expect not screen(program).contains("Not saved") and quit(program) == 0
      check_next_run("saves", ["Purse 0", "Pick 19", "7 turns to spare"])
    }
  })
}

fn link_games_to_trial() {
  main_host()
    .run_function(() => file_details.make_symlink("trial/mountain.save", "games/mountain.save"))
}

test "a window doesn't wipe out the trip that another has saved through a link" {
  scenarios.run(main.main, autostart: false, () => {
    first = open_window("games/trial")
    link_games_to_trial()
    expect quit(after_the_trip("games")) == 0

    press(first, "\r", warning)
    check_quit_is_refused(first)
    for folder in ["games", "games/trial"] { check_next_run(folder, ["Purse 15", "Ways in 8"]) }
  })
}

test "quitting saves the game again if its file has been deleted" {
  scenarios.run(main.main, autostart: false, () => {
    program = after_the_trip("saves")
    remove_file(file)
    expect quit(program) == 0
    check_next_run("saves", ["Purse 15", "Ways in 8"])
  })
}

test "quitting says so if the file has been cut short, and leaves it alone" {
  scenarios.run(main.main, autostart: false, () => {
    program = after_the_trip("saves")
    whole = read_file_bytes(file) else panic("the game is saved")
    write_file(file, whole[..100])
    check_quit_is_refused(program)
    expect read_file_bytes(file) == copy whole[..100]
  })
}

test "an exact copy of the save file is as good as the file itself" {
  scenarios.run(main.main, autostart: false, () => {
    program = after_the_trip("saves")
    main_host().run_function(() => io.copy_file("saves/mountain.save", "kept"))
    move_back()
    press(program, "\r", "Pick 19")
    expect not screen(program).contains("Not saved") and quit(program) == 0
    check_next_run("saves", ["Purse 15", "Pick 19", "38 turns to spare"])
  })
}
