// mountain [--save FOLDER] [--seed N]
//
// Plays The Mountain That Heals on the terminal, and saves the game after every turn.
import cli
import io
import screen_io { ScreenIo }
import terminal
import extra/term_ui as ui
import ./app { App }
import ./folder_lock { FolderLock, LockedFolder }
import ./game { Game }
import ./own_bytes { KnownBytes, OwnBytes }
import ./save
import ./view

// Nothing is written until the folder has been locked, and any game that's in it has been read.
claim before save.write(_, _) { save.lock returned _ and save.read returned _ }
claim never uses files except [files.read, save.lock, save.write]

// Dig for amber inside a living mountain.
data Options {
  save: cli.File?,  // keep the game in this folder
  seed: u32?,       // if there's no saved game, grow the mountain from this number
}

Options is cli.Cli { save as "--save FOLDER", seed as "--seed N" }

// How long the program has to finish after a signal such as SIGTERM.
const time_to_stop = 5s

type Failure { message: LogLine }

// This runs before each pass of the view, so a turn is on the disk before it's on the screen, and
// any key finds out if the save has gone or changed. After a failure, play goes on under a warning,
// and the next key tries again.
fn autosave(folder: Path, edit state: App) {
  state.warning = none
  save.write(folder, state.game) catch e {
    // An io.Error's own text would include the path.
    reason = if e is io.Error(problem) { "{problem.reason}" } else { "{e}" }
    state.warning = "Not saved: {reason}"
  }
}

// Takes over the terminal, runs the view until it ends, and then puts the terminal back.
fn run_on_screen(folder: Path, edit state: App) -> ui.Ending {
  // Replacing the whole App would get round its claim about scars.
  claim never uses App.new except [App.confirm]

  (ending, received) = terminal.full_screen(time_to_stop, screen => with ScreenIo = screen.io() {
    options = ui.Options { uses_mouse: false, uses_alt: false }
    ui.run(edit state, options, (edit draft, edit provider) => with ui.View = edit provider {
      autosave(folder, edit draft)
      view.show(edit draft)
    })
  }) catch e {
    fail Failure { message: "can't use the terminal: {e}" }
  }

  // If a signal stopped the program, it exits by that signal once main has returned.
  if received is some(signal) { Signals.exit_with_signal(signal) }
  ending
}

fn play(options: Options) -> ui.Ending {
  // If there's a saved game, play carries on from it, whatever the options say.
  claim before run_on_screen(_, start) {
    last save.read returned found and (found is none or found == start.game)
  }

  // Reading the file again would make whatever it then held this window's to save over.
  claim save.read.calls.size <= 1

  // However the screen closes, there's one more try at saving, and it's a failure if that fails.
  claim after run_on_screen(_, _) returned _ { save.write called }
  claim if succeeds {
    after run_on_screen(_, played) returned _ { save.write(current: played.game) returned _ }
  }

  folder =
    options.save?.path() else (save.default_folder() catch e { fail Failure { message: "{e}" } })
  save.lock(folder) catch e {
    if e.reason is :busy {
      fail Failure { message: "this mountain is open in another window" }
    }

    fail Failure { message: "can't use the save folder: {e}" }
  }

  saved = save.read(folder) catch e {
    match e {
      io.Error(problem) => fail Failure { message: "can't read the saved game: {problem}" }
      save.Unreadable(_) => fail Failure {
        message: "mountain.save in {folder.display()} is damaged. Move it away to start again",
      }
    }
  }

  current = saved else Game.new(options.seed else u32(Random.below(1_000_000)))
  var state = App.new(current)
  ending = run_on_screen(folder, edit state)
  as_cleanup(() => save.write(folder, state.game)) catch e {
    fail Failure { message: "your last turns weren't saved: {e}" }
  }

  ending
}

pub fn main() -> u8 {
  options = cli.read<Options>("mountain") catch e { return cli.report(e) }
  ending = with FolderLock = LockedFolder.new(), OwnBytes = KnownBytes.new() {
    play(options) catch failure { return io.report(1, "mountain: {failure.message}") }
  }

  match ending {
    :quit => 0
    :interrupted => 130  // as a shell reports Ctrl-C
  }
}
