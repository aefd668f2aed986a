// These tests run the real main on a fake terminal. Time is simulated, so waiting takes no time.
import sockets { FakeSignals }
import system { FakeDisk, FakeEnv, FakeLog, FakeStdin, FakeStdout }
import unix { FakeTerminal }
import ./ground
import ./helpers/sketch { game_on }

with Env = FakeEnv { vars: Map(), arguments: ["--save", "saves", "--seed", "1"] },
  Fs, Disk, FileInfo, FileControl = FakeDisk.new(),
  Log = FakeLog.new(),
  FolderLock = LockedFolder.new(),
  OwnBytes = KnownBytes.new(),
  Signals = FakeSignals.new(),
  Stdin = FakeStdin { input: [], stays_open: true },
  Stdout, Console = FakeStdout.new(),
  Terminal = FakeTerminal.new()

test "q quits, and the terminal is put back" {
  // If the q were lost, the program would rightly keep running.
  run_as_written()
  Stdin.after(2s, "q")
  expect main() == 0 and Terminal.mode is :normal
  expect Stdout.out.contains("Mountain")
}

test "Ctrl-C isn't a success" {
  run_as_written()
  Stdin.after(1s, "\x03")
  expect main() == 130
}

test "the terminal is put back after SIGTERM" {
  run_as_written()  // If the signal were lost, the program would rightly keep running.
  Signals.after(1s, :term)
  _ = main()
  expect Terminal.mode is :normal and Signals.exit_signal == :term
}

test "it says so if there's no terminal" {
  Terminal.attached = false
  expect main() == 1 and Log.lines.any(line => line.contains("can't use the terminal"))
}

test "a trip carries on where it was left, and its scars are there on a later run" {
  run_as_written()
  var expected = Game.new(1)
  way = ground.ways_in(expected.terrain)[4]
  _ = expected.act(:enter(way))
  _ = expected.act(:prop)
  Stdin.after(1s, "\rpq")
  expect main() == 0 and save.read("saves") == expected

  _ = expected.act(:give_up)
  Stdin.after(1s, "gyq")
  expect main() == 0 and save.read("saves") == expected and expected.terrain[way] is :scar

  Stdin.after(1s, "q")
  expect main() == 0 and save.read("saves") == expected
}

// Saves a game in which one way in has scarred over.
fn save_scarred_game(folder: Path) -> Game {
  var scarred = Game.new(7)
  _ = scarred.act(:enter(ground.ways_in(scarred.terrain)[4]))
  _ = scarred.act(:give_up)
  expect scarred.terrain.has(:scar)
  with FolderLock = LockedFolder.new(), OwnBytes = KnownBytes.new() {
    save.lock(folder)
    save.write(folder, scarred)
  }

  scarred
}

test "a seed doesn't replace a saved mountain" {
  run_as_written()
  scarred = save_scarred_game("saves")
  Stdin.after(1s, "q")
  expect main() == 0 and save.read("saves") == scarred
}

test "a save that can't be opened is reported and left alone" {
  run_as_written()
  scarred = save_scarred_game("saves")
  Fs.denied = ["saves/mountain.save"]
  expect main() == 1 and Log.lines.any(line => line.contains("can't read the saved game"))
  Fs.denied = []
  expect save.read("saves") == scarred
}

test "a damaged save is reported and left alone" {
  run_as_written()
  io.make_folders("saves")
  io.save("saves/mountain.save", "not a mountain")
  expect main() == 1 and Log.lines.any(line => line.contains("is damaged"))
  expect io.read_text("saves/mountain.save") == "not a mountain"
}

test "a full disk shows a warning, and isn't a success" {
  run_as_written()
  io.make_folders("saves")
  Fs.free_bytes = 0
  Stdin.after(1s, "\r")
  Stdin.after(2s, "q")
  expect main() == 1 and Stdout.out.contains("saved:")
  expect Log.lines.any(line => line.contains("weren't saved"))
}

// A save can fail after it has replaced the file. In a dry tunnel, a step back then restores the
// very game that was saved before, which mustn't pass for the one on the disk.
test "after a save has failed, the next one always writes" {
  save.lock("saves")
  var inner = game_on(" ..#H")
  _ = inner.act(:enter(1))
  _ = inner.act(:step(:right))
  var state = App.new(inner)
  save.write("saves", state.game)

  state.act(:step(:left))
  if each(true, false) {
    Fs.syncs_before_failure = 1  // The file's sync works, and the folder's doesn't.
    autosave("saves", edit state)
    Fs.syncs_before_failure = none
    expect state.warning is not none
    expect save.decode(io.read("saves/mountain.save")) == state.game
  } else {
    simulate(() => autosave("saves", edit state))
  }

  state.act(:step(:right))
  expect state.game == inner
  save.write("saves", state.game)
  expect save.read("saves") == inner
}

test "once there's room on the disk, the turn is saved and the warning goes" {
  save.lock("saves")
  var state = App.new(Game.new(1))
  Fs.free_bytes = 0
  autosave("saves", edit state)
  expect state.warning is not none

  Fs.free_bytes = 1_000_000
  autosave("saves", edit state)
  expect state.warning is none and save.read("saves") == state.game
}

test "the game is kept under XDG_DATA_HOME if that's set, and otherwise under HOME" {
  run_as_written()
  Env.arguments = []
  Env.vars["HOME"] = "home"
  Stdin.after(1s, "q")
  expect main() == 0 and Fs.files.has("home/.local/share/mountain-that-heals/mountain.save")

  Env.vars["XDG_DATA_HOME"] = "data"
  Stdin.after(1s, "q")
  expect main() == 0 and Fs.files.has("data/mountain-that-heals/mountain.save")
}

test "without XDG_DATA_HOME, the game is kept under LOCALAPPDATA and not under HOME" {
  run_as_written()
  Env.arguments = []
  (Env.vars["LOCALAPPDATA"], Env.vars["HOME"]) = ("local", "home")
  Stdin.after(1s, "q")
  expect main() == 0 and Fs.files.keys() == ["local/mountain-that-heals/mountain.save"]
  expect not io.exists("home")
}

test "with nowhere to keep the game, it asks for --save" {
  run_as_written()
  Env.arguments = []
  expect main() == 1
  expect Log.lines == ["mountain: HOME: it isn't set, so name a folder with --save"]
}

test "the largest seed is accepted" {
  run_as_written()
  Env.arguments = ["--save", "saves", "--seed", "4294967295"]
  Stdin.after(1s, "q")
  expect main() == 0 and save.read("saves") == Game.new(4294967295)
}

test "a seed that's too large is refused before any folder is made" {
  run_as_written()
  Env.arguments = ["--save", "saves", "--seed", "4294967296"]
  expect main() == 2 and not io.exists("saves")
  expect Log.lines.any(line => line.contains("--seed must be from 0 to 4294967295"))
}
