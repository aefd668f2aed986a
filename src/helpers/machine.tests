// Runs copies of the real program on a simulated machine, for tests that are inside
// `scenarios.run`.
import sim
import extra/tui
import server/scenarios { HostProcess, becomes_true, read_file_bytes, start_command }
import ../game { Game }
import ../save

// This is more than any save takes, as `interrupt_at` checks.
pub const max_operations = 80

pub fn start_window(seed: u32, folder: Str = "saves") -> HostProcess {
  start_command("--save {folder} --seed {seed}", has_terminal: true)
}

pub fn screen(program: HostProcess) -> Text {
  var pane = tui.Pane.new(80, 24, 0)
  _ = pane.push(program.terminal_output().bytes)
  pane.frame(0).text()
}

// Types the keys, and waits for the screen to show the text.
pub fn press(program: HostProcess, keys: Str, expected: Str) {
  program.type_text(keys)
  expect becomes_true(5s, () => screen(program).contains(expected))
}

// Returns the exit code.
pub fn quit(program: HostProcess) -> Int? {
  program.type_text("q")
  program.wait_for_exit(5s)
}

pub fn saved_game(file: Str = "saves/mountain.save") -> Game {
  contents = read_file_bytes(file) else panic("there's no saved game")
  save.decode(contents) else panic("the saved game is damaged")
}

// Types the keys and pauses the window before one of its file operations. Returns false if it has
// too few of them, and so `meanwhile` wasn't called.
pub fn interrupt_at(
  operation: Int,
  program: HostProcess,
  keys: Str,
  meanwhile: concurrent fn(),
) -> Bool {
  (_, interruption) = sim.pause_at_file_operation(
    operation,
    1m,
    () => {
      program.type_text(keys)
      scenarios.wait(2m)
    },
    _ => meanwhile(),
  )
  if operation == max_operations { expect interruption is none }  // So none was left out.
  interruption is not none
}

// Does the same, and runs the test once for each file operation.
pub fn interrupt_anywhere(program: HostProcess, keys: Str, meanwhile: concurrent fn()) -> Bool {
  interrupt_at(each(1..=max_operations), program, keys, meanwhile)
}
