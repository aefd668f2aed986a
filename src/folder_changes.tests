// These tests remove or replace the save folder behind the real program's back, on a simulated
// machine.
import io
import server/scenarios { HostProcess, main_host, read_file_bytes }
import ./folder_lock { FolderLock, LockedFolder }
import ./game { Game }
import ./helpers/machine { interrupt_anywhere, press, quit, saved_game, screen, start_window }
import ./main
import ./own_bytes { KnownBytes, OwnBytes }
import ./save

with scenarios

fn remove_folder() { main_host().run_function(() => io.remove_tree("saves")) }

test "a window whose folder was deleted doesn't save over the game that's there now" {
  scenarios.run(main.main, autostart: false, () => {
    first = start_window(1)
    press(first, "\r", "Pick 19")
    remove_folder()
    second = start_window(2)
    press(second, "\r", "Pick 19")

    press(first, ".", "Not saved: another game has the folder")
    press(second, "p", "Props 2")
    expect not screen(second).contains("Not saved")
    last_screen = screen(second)
    expect quit(second) == 0

    press(first, ".p", "Props 2")
    expect screen(first).contains("Not saved: another game has the folder")
    expect quit(first) == 1
    expect first.terminal_output().contains("weren't saved: another game has the folder")

    third = start_window(3)
    press(third, "", "Props 2")
    expect saved_game().seed == 2 and screen(third) == last_screen
  })
}

test "a window takes over an empty folder that has replaced its own" {
  scenarios.run(main.main, autostart: false, () => {
    first = start_window(1)
    press(first, "\r", "Pick 19")
    var expected = saved_game()
    remove_folder()
    main_host().run_function(() => io.make_folders("saves"))

    first.type_text(".")
    scenarios.wait(1s)
    _ = expected.act(:wait)
    expect saved_game() == expected and not screen(first).contains("Not saved")

    second = start_window(2)
    expect second.wait_for_exit(5s) == 1
    expect screen(second).contains("this mountain is open in another window")

    last_screen = screen(first)
    expect quit(first) == 0
    third = start_window(3)
    press(third, "", "Pick 19")
    expect screen(third) == last_screen
  })
}

type WindowNumber = Int where 0 <= it < 3

// What a player can do with a few windows and a shell. A window that's open makes a move, and one
// that isn't is started. `swap` exchanges the names saves and spare, either of which may be free.
type FolderStep = play(WindowNumber) | quit(WindowNumber) | remove | make | swap
type FolderSteps = List<FolderStep> where it.size <= 24

// A window is known by its number, a game by its mountain's seed, and a folder by its position in
// `FolderModel.folders`.
data ModelFolder { game: u32? = none, owner: WindowNumber? = none }
data FolderUser { program: HostProcess, game: u32 }

type FolderModel {
  folders: List<ModelFolder> = [],
  saves: Size? = none,
  spare: Size? = none,
  windows: Map<WindowNumber, FolderUser> = Map(),
}

fn FolderModel.make_folder(edit self) -> Size {
  if @saves is some(folder) { return folder }
  @saves = @folders.size
  @folders.push(ModelFolder {})
  @folders.size - 1
}

fn FolderModel.release(edit self, window: WindowNumber) {
  for edit folder in @folders {
    if folder.owner == window { folder.owner = none }
  }
}

// A window saves in a folder that's its own, or that has no game and no owner, and in no other.
// Returns why its game isn't saved, if it isn't.
fn FolderModel.save(edit self, window: WindowNumber) -> Text? {
  at = @saves else return "no such file or folder"
  if @folders[at].owner != window and @folders[at] != ModelFolder {} {
    return "another game has the folder"
  }

  @release(window)
  @folders[at] = ModelFolder { game: @windows[window].game, owner: window }
  none
}

fn FolderModel.start(edit self, window: WindowNumber, seed: u32) {
  program = start_window(seed)
  at = @make_folder()
  if @folders[at].owner is not none {
    expect program.wait_for_exit(5s) == 1 and screen(program).contains("open in another window")
    return
  }

  press(program, "", "for trip 1")
  current = @folders[at].game else seed
  @folders[at] = ModelFolder { game: current, owner: window }
  @windows[window] = FolderUser { program, game: current }
}

// The move is to leave for the next mountain, which is always possible and shows in the seed.
fn FolderModel.move(edit self, window: WindowNumber) {
  program = @windows[window].program
  program.type_text("ny")
  scenarios.wait(1s)
  @windows[window].game += 1
  if @save(window) is some(reason) {
    expect screen(program).contains("Not saved: {reason}")
  } else {
    expect not screen(program).contains("Not saved")
  }
}

fn FolderModel.quit(edit self, window: WindowNumber) {
  program = @windows.get(window)?.program else return
  if @save(window) is some(reason) {
    expect quit(program) == 1 and program.terminal_output().contains("{reason}\r\n")
  } else {
    expect quit(program) == 0
  }

  @release(window)
  @windows.swap_remove(window)
}

fn FolderModel.run(edit self, step: FolderStep, seed: u32) {
  match step {
    :play(window) => if @windows.has(window) { @move(window) } else { @start(window, seed) }
    :quit(window) => @quit(window)
    :remove => {
      remove_folder()
      @saves = none
    }
    :make => {
      main_host().run_function(() => io.make_folders("saves"))
      _ = @make_folder()
    }
    :swap => {
      main_host().run_function(() => {
        if @saves is not none { io.rename("saves", "moving") }
        if @spare is not none { io.rename("spare", "saves") }
        if @saves is not none { io.rename("moving", "spare") }
      })

      swap(edit @saves, edit @spare)
    }
  }
}

fn FolderModel.check_folder(self, name: Str, folder: Size?) {
  expect main_host().edit_disk(disk => disk.is_folder(name)) == (folder is not none)
  found = read_file_bytes("{name}/mountain.save").map(contents => save.decode(contents)?.seed)
  expect (found else none) == (if folder is some(at) { @folders[at].game } else { none })
}

test "whatever is done to the folder, each game is saved over by its own window and no other" (
  steps: FolderSteps,
) {
  scenarios.run(main.main, autostart: false, () => {
    var model = FolderModel {}
    model.start(0, 0)
    for nth, step in steps {
      model.run(step, u32(100 * (nth + 1)))
      model.check_folder("saves", model.saves)
      model.check_folder("spare", model.spare)
    }
  })
}

test "a game that arrives at any point in a save isn't saved over" {
  set_time_limit(120s)
  scenarios.run(main.main, autostart: false, () => {
    other = start_window(2)
    expect quit(other) == 0
    main_host().run_function(() => io.rename("saves", "other"))
    first = start_window(1)
    press(first, "\r", "Pick 19")

    // The save is either an ordinary one, or one that takes over an empty folder.
    if each(false, true) {
      remove_folder()
      main_host().run_function(() => io.make_folders("saves"))
    }

    has_arrived = interrupt_anywhere(first, ".", () => main_host().run_function(() => {
      io.rename("saves", "old")
      io.rename("other", "saves")
    }))

    press(first, "p", "Props 2")
    expect saved_game().seed == (if has_arrived { 2 } else { 1 })
  })
}

// Lets another program lock the folder, and leave a game there, before each file operation in turn.
test "an empty folder is taken over only if no game gets there first" {
  scenarios.run(main.main, autostart: false, () => {
    first = start_window(1)
    press(first, "\r", "Pick 19")
    remove_folder()
    main_host().run_function(() => io.make_folders("saves"))

    _ = interrupt_anywhere(first, ".", () => main_host().run_function(() => {
      with FolderLock = LockedFolder.new(), OwnBytes = KnownBytes.new() {
        save.lock("saves") catch io.Error { reason: :busy, .. } { return }
        save.write("saves", Game.new(2))
        io.save("second was here", "")
      }
    }))

    is_taken = read_file_bytes("second was here") is not none
    expect saved_game().seed == (if is_taken { 2 } else { 1 })
    expect quit(first) == (if is_taken { 1 } else { 0 })
  })
}

test "a window that has lost its folder never locks out the game that's there now" {
  scenarios.run(main.main, autostart: false, () => {
    first = start_window(1)
    press(first, "\r", "Pick 19")
    remove_folder()
    second = start_window(2)
    expect quit(second) == 0

    _ = interrupt_anywhere(first, ".", () => main_host().run_function(() => {
      with FolderLock = LockedFolder.new() { save.lock("saves") }
    }))
  })
}
