// These tests change the save file behind the real program's back, on a simulated machine.
import bytes
import file_details
import io
import server/scenarios { HostProcess, main_host, read_file_bytes, remove_file, write_file }
import ./folder_lock { FolderLock, LockedFolder }
import ./game { Game }
import ./helpers/machine {
  interrupt_anywhere, interrupt_at, max_operations, press, quit, saved_game, screen, start_window,
}
import ./helpers/mountain_14 { first_trip }
import ./main
import ./own_bytes { KnownBytes, OwnBytes }
import ./save

with scenarios

const file = "saves/mountain.save"
const warning = "Not saved: the save file has changed"

// Waits for the first screen, by which time the game has been saved.
fn open_window(folder: Str) -> HostProcess {
  program = start_window(14, folder)
  press(program, "", "Mountain")
  program
}

fn after_the_trip(folder: Str) -> HostProcess {
  program = open_window(folder)
  press(program, first_trip, "Purse 15")
  scenarios.wait(10s)  // The night is played out on the screen.
  program
}

fn check_next_run(folder: Str, phrases: [Str]) {
  program = open_window(folder)
  for phrase in phrases { expect screen(program).contains(phrase) }
  expect quit(program) == 0
}

fn check_quit_is_refused(program: HostProcess) {
  expect quit(program) == 1
  expect program.terminal_output().contains("weren't saved: the save file has changed\r\n")
}

fn move_out() {
  main_host().run_function(() => io.rename("saves/mountain.save", "kept"))
}

fn move_back() {
  main_host().run_function(() => io.rename("kept", "saves/mountain.save"))
}

test "a save that's put back during play is left alone, until it's moved out again" {
  scenarios.run(main.main, autostart: false, () => {
    expect quit(after_the_trip("saves")) == 0
    kept = read_file_bytes(file)
    move_out()
    program = open_window("saves")
    move_back()
    press(program, "\r", "Pick 19")
    expect screen(program).contains(warning)

    if each(true, false) {
      check_quit_is_refused(program)
      expect read_file_bytes(file) == kept
      check_next_run("saves", ["Purse 15", "Ways in 8"])
    } else {
      move_out()
      press(program, ".", "7 turns to spare")
      expect not screen(program).contains("Not saved") and quit(program) == 0
      check_next_run("saves", ["Purse 0", "Pick 19", "7 turns to spare"])
    }
  })
}

fn link_games_to_trial() {
  main_host()
    .run_function(() => file_details.make_symlink("trial/mountain.save", "games/mountain.save"))
}

test "a window doesn't wipe out the trip that another has saved through a link" {
  scenarios.run(main.main, autostart: false, () => {
    first = open_window("games/trial")
    link_games_to_trial()
    expect quit(after_the_trip("games")) == 0

    press(first, "\r", warning)
    check_quit_is_refused(first)
    for folder in ["games", "games/trial"] { check_next_run(folder, ["Purse 15", "Ways in 8"]) }
  })
}

test "quitting saves the game again if its file has been deleted" {
  scenarios.run(main.main, autostart: false, () => {
    program = after_the_trip("saves")
    remove_file(file)
    expect quit(program) == 0
    check_next_run("saves", ["Purse 15", "Ways in 8"])
  })
}

test "quitting says so if the file has been cut short, and leaves it alone" {
  scenarios.run(main.main, autostart: false, () => {
    program = after_the_trip("saves")
    whole = read_file_bytes(file) else panic("the game is saved")
    write_file(file, whole[..100])
    check_quit_is_refused(program)
    expect read_file_bytes(file) == copy whole[..100]
  })
}

test "an exact copy of the save file is as good as the file itself" {
  scenarios.run(main.main, autostart: false, () => {
    program = after_the_trip("saves")
    main_host().run_function(() => io.copy_file("saves/mountain.save", "kept"))
    move_back()
    press(program, "\r", "Pick 19")
    expect not screen(program).contains("Not saved") and quit(program) == 0
    check_next_run("saves", ["Purse 15", "Pick 19", "38 turns to spare"])
  })
}

// There are two windows, which reach one file. The outer one gets there through a link.
table Side | folder: Str {
  inner    | "games/trial"
  outer    | "games"
}

const shared_file = "games/trial/mountain.save"

// Earlier builds saved the game by itself, so this window would write other bytes for it.
const earlier_builds_save: List<u8> = bytes.encode(Game.new(7))

// These keys play no turn, and the game has no use for the first.
const idle_keys = ["x", "u", "nn", "??"]

// What a player can do with two windows and a shell. A window that's open makes a move, and one
// that isn't is started.
type FileStep =
  | play(Side)
  | idle(Side, u8)
  | quit(Side)
  | delete
  | cut_short(u8)
  | back_up
  | restore

type FileSteps = List<FileStep> where it.size <= 24

// A game is known by its mountain's seed. `own` is what the window last read or wrote.
data FileUser { program: HostProcess, game: u32, own: List<u8>? }

type FileModel { windows: Map<Side, FileUser> = Map(), backup: List<u8> }

// Returns why the window can't keep its game in a file that holds this, if it can't.
fn refusal(window: Side, own: List<u8>?, found: List<u8>?) -> Text? {
  // A link has to lead to a file that's already there.
  if found is none {
    return if window is :outer { "no such file or folder" } else { none }
  }

  if found == own { none } else { "the save file has changed" }
}

// Checks what a window did to a file that held `before`, and returns why it couldn't save.
fn FileModel.check_file(edit self, window: Side, before: List<u8>?) -> Text? {
  edit open = @windows[window]
  after = read_file_bytes(shared_file)
  reason = refusal(window, open.own, before)
  if reason is none {
    expect after is some(contents) and save.decode(contents)?.seed == open.game
    open.own = after
  } else {
    expect after == before
  }

  reason
}

fn FileModel.press(edit self, window: Side, keys: Str, before: List<u8>?) {
  program = @windows[window].program
  program.type_text(keys)
  scenarios.wait(1s)
  if @check_file(window, before) is some(reason) {
    expect screen(program).contains("Not saved: {reason}")
  } else {
    expect not screen(program).contains("Not saved")
  }
}

fn FileModel.start(edit self, window: Side, seed: u32, before: List<u8>?) {
  program = start_window(seed, window.folder)
  var current = seed
  if before is some(contents) {
    current = save.decode(contents)?.seed else {
      expect program.wait_for_exit(5s) == 1 and read_file_bytes(shared_file) == before
      return
    }
  }

  @windows[window] = FileUser { program, game: current, own: before }
  @press(window, "", before)
}

fn FileModel.run(edit self, step: FileStep, seed: u32) {
  before = read_file_bytes(shared_file)
  match step {
    :play(window) if not @windows.has(window) => @start(window, seed, before)
    :idle(window, _) | :quit(window) if not @windows.has(window) => {}
    :play(window) => {
      // Leaving for the next mountain is always possible, and shows in the seed.
      @windows[window].game += 1
      @press(window, "ny", before)
    }
    :idle(window, choice) => @press(window, idle_keys[choice % idle_keys.size], before)
    :quit(window) => {
      program = @windows[window].program
      exit_code = quit(program)
      if @check_file(window, before) is some(reason) {
        expect exit_code == 1 and program.terminal_output().contains("{reason}\r\n")
      } else {
        expect exit_code == 0
      }

      @windows.swap_remove(window)
    }
    :delete => if before is not none { remove_file(shared_file) }
    :cut_short(size) => write_file(shared_file, (before else []).first_items(size))
    :back_up => if before is some(contents) { @backup = contents }
    :restore => write_file(shared_file, @backup)
  }
}

test "whatever is done to the file, a window saves over only its own, and says if it can't" (
  steps: FileSteps,
) {
  scenarios.run(main.main, autostart: false, () => {
    var model = FileModel { backup: earlier_builds_save }
    model.run(:play(:inner), 0)
    link_games_to_trial()
    model.run(:play(:outer), 0)
    for nth, step in steps { model.run(step, u32(100 * (nth + 1))) }
  })
}

test "a file that's put back during a save is kept, unless it comes just before the rename" {
  var losses = 0
  for operation in 1..=max_operations {
    scenarios.run(main.main, autostart: false, () => {
      program = open_window("saves")
      has_arrived =
        interrupt_at(operation, program, "\r", () => write_file(file, earlier_builds_save))
      if has_arrived and read_file_bytes(file) != earlier_builds_save { losses += 1 }
    })
  }

  // It takes `io.update` this many operations to get from its last look to the rename.
  expect losses <= 5
}

test "a file that's put back while a save waits for a slow disk is kept" {
  scenarios.run(main.main, autostart: false, () => {
    program = open_window("saves")
    scenarios.set_disk_fault(:slow(10s))
    program.type_text("\r")
    scenarios.wait(1s)
    write_file(file, earlier_builds_save)
    scenarios.set_disk_fault(:ok)
    scenarios.wait(1m)
    expect screen(program).contains(warning) and read_file_bytes(file) == earlier_builds_save
  })
}

test "a copy of the folder that takes its place at any point in a save isn't written to" {
  scenarios.run(main.main, autostart: false, () => {
    program = open_window("saves")
    before = read_file_bytes(file) else panic("the game is saved")
    write_file("copy/mountain.save", before)

    has_arrived = interrupt_anywhere(program, "\r", () => main_host().run_function(() => {
      io.rename("saves", "old")
      io.rename("copy", "saves")
    }))

    expect quit(program) == (if has_arrived { 1 } else { 0 })
    expect (read_file_bytes(file) == before) == has_arrived
  })
}

test "when two windows save one file at the same time, just one of them succeeds" {
  scenarios.run(main.main, autostart: false, () => {
    first = open_window("games/trial")
    link_games_to_trial()

    // The second has read the file by the time that it tries to save a game of its own.
    _ = interrupt_anywhere(first, "\r", () => main_host().run_function(() => {
      with FolderLock = LockedFolder.new(), OwnBytes = KnownBytes.new() {
        save.lock("games")
        _ = save.read("games")
        save.write("games", Game.new(2)) catch _ { return }
        io.save("second has saved", "")
      }
    }))

    has_saved = read_file_bytes("second has saved") is not none
    expect quit(first) == (if has_saved { 1 } else { 0 })
    expect saved_game(shared_file).seed == (if has_saved { 2 } else { 14 })
  })
}
