// These tests run copies of the real program on a simulated machine, and then do their worst to it.
import io
import server/scenarios { HostProcess, main_host, read_file_bytes }
import ./game { Game }
import ./helpers/machine { interrupt_anywhere, press, quit, saved_game, screen, start_window }
import ./helpers/mountain_14 { first_trip }
import ./main
import ./save

with scenarios

test "whatever was on the screen outlasts a power cut" {
  scenarios.run(main.main, autostart: false, () => {
    first = start_window(1)
    press(first, "\rs", "Pick 18")
    press(first, "gy", "for trip 2")
    press(first, "\r", "Pick 19")
    main_host().power_loss()
    main_host().start()

    second = start_window(1)
    press(second, "", "Pick 19")
    expect screen(second) == screen(first)
  })
}

test "a purchase outlasts a kill with the store still open" {
  scenarios.run(main.main, autostart: false, () => {
    first = start_window(14)
    press(first, first_trip, "Purse 15")
    press(first, "b122234", "You buy 1 iron clamp")
    first.signal(:kill)
    _ = first.wait_for_exit(5s)

    second = start_window(14)
    press(second, "", "Pack: 5 swings, 3 props, 1 clamp, 1 iron clamp")
    expect screen(second).contains("Purse 1   Haul 15")
  })
}

test "an iron clamp has just its one night, with a new run before and after it" {
  scenarios.run(main.main, autostart: false, () => {
    first = start_window(14)
    press(first, first_trip + "b122234", "You buy 1 iron clamp")
    press(first, "\x1b", "At camp")
    expect quit(first) == 0

    second = start_window(14)
    press(second, "d\rsasaasi", "Iron 0")
    expect quit(second) == 0

    third = start_window(14)
    press(third, "wddwdww", "for trip 3")
    scenarios.wait(10s)  // The night is played out on the screen.
    shown = screen(third)
    morning = shown.lines()[..22].join("\n")
    expect morning.contains("╳Ø╳") and morning.contains("Ways in 8") and quit(third) == 0

    fourth = start_window(14)
    press(fourth, "", "Pack: 5 swings, 3 props, 1 clamp")
    expect screen(fourth).starts_with(morning)
    press(fourth, "d\r", "Way out: no hurry")
    press(fourth, "ppppw", "Ways in 7")
    expect not screen(fourth).contains("Ø")
  })
}

// On mountain 14, the last of these keys cuts off the way out.
const slip = "\rsapassssssaa"

test "taking back a turn outlasts a kill" {
  scenarios.run(main.main, autostart: false, () => {
    first = start_window(14)
    press(first, slip, "Pick 8")
    press(first, "u", "taken back")
    first.signal(:kill)
    _ = first.wait_for_exit(5s)

    second = start_window(14)
    press(second, "", "Pick 9")
    expect screen(second).contains("Sack 12") and screen(second).contains("1 turn to spare")
    expect screen(second).lines()[..22] == screen(first).lines()[..22]
  })
}

test "a turn from an earlier run can't be taken back" {
  scenarios.run(main.main, autostart: false, () => {
    first = start_window(14)
    press(first, slip, "Pick 8")
    expect quit(first) == 0
    before = saved_game()

    second = start_window(14)
    press(second, "u", "nothing to take back")
    expect screen(second).contains("Pick 8") and saved_game() == before
  })
}

test "a second copy can't play the same mountain until the first has gone" {
  scenarios.run(main.main, autostart: false, () => {
    first = start_window(1)
    press(first, "\r", "Pick 19")
    second = start_window(1)
    expect second.wait_for_exit(5s) == 1 and screen(second).contains("open in another window")

    press(first, "p", "Props 2")
    first.signal(:kill)
    _ = first.wait_for_exit(5s)
    press(start_window(1), "", "Props 2")
  })
}

test "a kill, a power cut or a failing disk during a save leaves a whole game" {
  scenarios.run(main.main, autostart: false, () => {
    first = start_window(1)
    press(first, "\r", "Pick 19")
    first.type_text("q")
    expect first.wait_for_exit(5s) == 0
    before = saved_game()
    var after = copy before
    _ = after.act(:give_up)

    simulate(() => {
      second = start_window(1)
      second.type_text("gyq")
      if second.wait_for_exit(1m) is none { second.signal(:kill) }
    })

    expect saved_game() == before or saved_game() == after
  })
}

fn remove_folder() { main_host().run_function(() => io.remove_tree("saves")) }

test "a window whose folder was deleted doesn't save over the game that's there now" {
  scenarios.run(main.main, autostart: false, () => {
    first = start_window(1)
    press(first, "\r", "Pick 19")
    remove_folder()
    second = start_window(2)
    press(second, "\r", "Pick 19")

    press(first, ".", "Not saved: another game has the folder")
    press(second, "p", "Props 2")
    expect not screen(second).contains("Not saved")
    last_screen = screen(second)
    expect quit(second) == 0

    press(first, ".p", "Props 2")
    expect screen(first).contains("Not saved: another game has the folder")
    expect quit(first) == 1
    expect first.terminal_output().contains("weren't saved: another game has the folder")

    third = start_window(3)
    press(third, "", "Props 2")
    expect saved_game().seed == 2 and screen(third) == last_screen
  })
}

test "a window takes over an empty folder that has replaced its own" {
  scenarios.run(main.main, autostart: false, () => {
    first = start_window(1)
    press(first, "\r", "Pick 19")
    var expected = saved_game()
    remove_folder()
    main_host().run_function(() => io.make_folders("saves"))

    first.type_text(".")
    scenarios.wait(1s)
    _ = expected.act(:wait)
    expect saved_game() == expected and not screen(first).contains("Not saved")

    second = start_window(2)
    expect second.wait_for_exit(5s) == 1
    expect screen(second).contains("this mountain is open in another window")

    last_screen = screen(first)
    expect quit(first) == 0
    third = start_window(3)
    press(third, "", "Pick 19")
    expect screen(third) == last_screen
  })
}

type Window = Int where 0 <= it < 3

// What a player can do with a few windows and a shell. A window that's open makes a move, and one
// that isn't is started. `swap` exchanges the names saves and spare, either of which may be free.
type Step = play(Window) | quit(Window) | remove | make | swap
type Steps = List<Step> where it.size <= 24

// A window is known by its number, a game by its mountain's seed, and a folder by its position in
// `Model.folders`.
data ModelFolder { game: u32? = none, owner: Window? = none }
data ModelWindow { program: HostProcess, game: u32 }

type Model {
  folders: List<ModelFolder> = [],
  saves: Size? = none,
  spare: Size? = none,
  windows: Map<Window, ModelWindow> = Map(),
}

fn Model.make_folder(edit self) -> Size {
  if @saves is some(folder) { return folder }
  @saves = @folders.size
  @folders.push(ModelFolder {})
  @folders.size - 1
}

fn Model.release(edit self, window: Window) {
  for edit folder in @folders {
    if folder.owner == window { folder.owner = none }
  }
}

// A window saves in a folder that's its own, or that has no game and no owner, and in no other.
// Returns why its game isn't saved, if it isn't.
fn Model.save(edit self, window: Window) -> Text? {
  at = @saves else return "no such file or folder"
  if @folders[at].owner != window and @folders[at] != ModelFolder {} {
    return "another game has the folder"
  }

  @release(window)
  @folders[at] = ModelFolder { game: @windows[window].game, owner: window }
  none
}

fn Model.start(edit self, window: Window, seed: u32) {
  program = start_window(seed)
  at = @make_folder()
  if @folders[at].owner is not none {
    expect program.wait_for_exit(5s) == 1 and screen(program).contains("open in another window")
    return
  }

  press(program, "", "for trip 1")
  current = @folders[at].game else seed
  @folders[at] = ModelFolder { game: current, owner: window }
  @windows[window] = ModelWindow { program, game: current }
}

// The move is to leave for the next mountain, which is always possible and shows in the seed.
fn Model.move(edit self, window: Window) {
  program = @windows[window].program
  program.type_text("ny")
  scenarios.wait(1s)
  @windows[window].game += 1
  if @save(window) is some(reason) {
    expect screen(program).contains("Not saved: {reason}")
  } else {
    expect not screen(program).contains("Not saved")
  }
}

fn Model.quit(edit self, window: Window) {
  program = @windows.get(window)?.program else return
  if @save(window) is some(reason) {
    expect quit(program) == 1 and program.terminal_output().contains("{reason}\r\n")
  } else {
    expect quit(program) == 0
  }

  @release(window)
  @windows.swap_remove(window)
}

fn Model.run(edit self, step: Step, seed: u32) {
  match step {
    :play(window) => if @windows.has(window) { @move(window) } else { @start(window, seed) }
    :quit(window) => @quit(window)
    :remove => {
      remove_folder()
      @saves = none
    }
    :make => {
      main_host().run_function(() => io.make_folders("saves"))
      _ = @make_folder()
    }
    :swap => {
      main_host().run_function(() => {
        if @saves is not none { io.rename("saves", "moving") }
        if @spare is not none { io.rename("spare", "saves") }
        if @saves is not none { io.rename("moving", "spare") }
      })

      swap(edit @saves, edit @spare)
    }
  }
}

fn Model.check_folder(self, name: Str, folder: Size?) {
  expect main_host().edit_disk(disk => disk.is_folder(name)) == (folder is not none)
  found = read_file_bytes("{name}/mountain.save").map(contents => save.decode(contents)?.seed)
  expect (found else none) == (if folder is some(at) { @folders[at].game } else { none })
}

test "whatever is done to the folder, each game is saved over by its own window and no other" (
  steps: Steps,
) {
  scenarios.run(main.main, autostart: false, () => {
    var model = Model {}
    model.start(0, 0)
    for nth, step in steps {
      model.run(step, u32(100 * (nth + 1)))
      model.check_folder("saves", model.saves)
      model.check_folder("spare", model.spare)
    }
  })
}

test "a game that arrives at any point in a save isn't saved over" {
  set_time_limit(120s)
  scenarios.run(main.main, autostart: false, () => {
    other = start_window(2)
    expect quit(other) == 0
    main_host().run_function(() => io.rename("saves", "other"))
    first = start_window(1)
    press(first, "\r", "Pick 19")

    // The save is either an ordinary one, or one that takes over an empty folder.
    if each(false, true) {
      remove_folder()
      main_host().run_function(() => io.make_folders("saves"))
    }

    has_arrived = interrupt_anywhere(first, ".", () => main_host().run_function(() => {
      io.rename("saves", "old")
      io.rename("other", "saves")
    }))

    press(first, "p", "Props 2")
    expect saved_game().seed == (if has_arrived { 2 } else { 1 })
  })
}

// Lets another program lock the folder, and leave a game there, before each file operation in turn.
test "an empty folder is taken over only if no game gets there first" {
  scenarios.run(main.main, autostart: false, () => {
    first = start_window(1)
    press(first, "\r", "Pick 19")
    remove_folder()
    main_host().run_function(() => io.make_folders("saves"))

    _ = interrupt_anywhere(first, ".", () => main_host().run_function(() => {
      with save.Held = save.Holder.new() {
        save.lock("saves") catch io.Error { reason: :busy, .. } { return }
        save.write("saves", Game.new(2))
        io.save("second was here", "")
      }
    }))

    is_taken = read_file_bytes("second was here") is not none
    expect saved_game().seed == (if is_taken { 2 } else { 1 })
    expect quit(first) == (if is_taken { 1 } else { 0 })
  })
}

test "a window that has lost its folder never locks out the game that's there now" {
  scenarios.run(main.main, autostart: false, () => {
    first = start_window(1)
    press(first, "\r", "Pick 19")
    remove_folder()
    second = start_window(2)
    expect quit(second) == 0

    _ = interrupt_anywhere(first, ".", () => main_host().run_function(() => {
      with save.Held = save.Holder.new() { save.lock("saves") }
    }))
  })
}
