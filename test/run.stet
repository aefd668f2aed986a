// Types into the built program, PROGRAM, on a terminal of its own, and checks what it draws.
//
// It plays several times, to see that a real disk keeps the game, and that a real file or folder is
// told from one that has replaced it, even where the disk reuses a folder's number.
import exec
import io
import settings
import tasks
import extra/tui

const folder = ".local/share/mountain-that-heals"
const file = ".local/share/mountain-that-heals/mountain.save"

// A running copy of the program. `screen` is a terminal emulator.
type Window { child: exec.Child, screen: tui.Pane }

fn Window.new() -> Window {
  program = settings.program("PROGRAM") else panic("PROGRAM isn't set")
  options = exec.Start {
    input: :terminal,
    output: :terminal,
    error: :terminal,
    rows: 24,
    columns: 80,
    input_permit: exec.any_input(),
    // The script starts in an empty folder, which stands in for the player's home.
    inherits: false,
    settings: [
      exec.EnvVar { name: "HOME", value: "." },
      exec.EnvVar { name: "TERM", value: "xterm" },
    ],
  }

  :started(child) = exec.start(program, options) else panic("it didn't start")
  Window { child, screen: tui.Pane.new(80, 24, 0) }
}

// Types the keys, and plays the program's output on the screen until that shows `text`.
fn Window.press(edit self, keys: Str, text: Str) {
  terminal = Exec.stream(@child, :input) else panic("it has no terminal")
  terminal.add(keys.bytes)
  while not @screen.frame(0).text().contains(text) {
    output = tasks.limit_waits(10s, () => terminal.next()) catch _ { none }
    _ = @screen.push(output else panic("it didn't show {text}, but {@screen.frame(0).text()}"))
  }
}

fn Window.quit(edit self, expected_code: Int) {
  terminal = Exec.stream(@child, :input) else panic("it has no terminal")
  terminal.add("q".bytes)

  // Read to the end, since it can't end while the terminal's buffer is full.
  while tasks.limit_waits(10s, () => terminal.next()) is not none {}
  if not (exec.wait_for_end(@child) is :exited(code) and code == expected_code) {
    panic("it didn't exit with {expected_code}")
  }
}

// Runs the program once. Each step is some keys, and the text that they should bring up.
fn play(steps: [(Str, Str)]) {
  var window = Window.new()
  window.press("", "The Mountain That Heals")
  for (keys, expected) in steps { window.press(keys, expected) }
  window.quit(0)
}

fn lose_the_folder() {
  var first = Window.new()
  first.press("", "for trip 2")
  io.remove_tree(folder)
  io.make_folders(folder)
  first.press("\r", "Pick 19")
  var refused = Window.new()
  refused.press("", "open in another window")

  io.rename(folder, "moved")
  first.press(".", "Not saved: no such file or folder")
  play([("", "for trip 1")])
  first.press(".", "Not saved: another game has the folder")
  first.quit(1)
  play([("", "for trip 1")])
}

fn lose_the_file() {
  io.rename(file, "kept")
  var first = Window.new()
  first.press("", "for trip 1")
  io.rename("kept", file)
  first.press("\r", "Not saved: the save file has changed")
  first.quit(1)

  var second = Window.new()
  second.press("", "for trip 2")
  io.remove(file)
  second.quit(0)
  play([("", "for trip 2")])
}

fn main() {
  play([("", "for trip 1"), ("\r", "Pick 19"), ("p", "Props 2")])
  play([("u", "nothing to take back"), ("p", "Props 1"), ("u", "Props 2")])
  play([("", "Props 2"), ("gy", "for trip 2")])
  play([("", "for trip 2")])
  lose_the_file()
  lose_the_folder()
  play([("b1", "can't pay"), ("\x1bny", "Mountain 2 of 5"), ("nynyny", "Ways in 3")])
  play([("", "Mountain 5 of 5"), ("n", "End the season?"), ("y", "you scored 0")])
  play([("", "Best season 0")])
}
