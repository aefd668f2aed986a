// Keeps the game in a folder between runs.
import bytes { Bytes }
import crc
import io
import settings
import ./game { Game }

// What comes back is exactly what was saved, down to every scar.
claim every saved: Game { decode(encode(saved)) == saved }

pub data Unreadable {}

// What the file holds. Damage often leaves a legal game, which only the checksum can tell apart.
data SaveFile { game_bytes: List<u8>, checksum: u32 }
SaveFile is Bytes { is_saved = true }

fn encode(current: Game) -> List<u8> {
  game_bytes = bytes.encode(current)
  bytes.encode(SaveFile { checksum: crc.crc32(0, game_bytes), game_bytes })
}

// Returns none if the file is damaged.
pub fn decode(contents: [u8]) -> Game? {
  // Earlier builds saved the game by itself.
  file = bytes.try_decode<SaveFile>(contents) else return bytes.try_decode<Game>(contents)
  if crc.crc32(0, file.game_bytes) != file.checksum { return none }
  bytes.try_decode<Game>(file.game_bytes)
}

pub fn default_folder() -> Path {
  settings.path("XDG_DATA_HOME/mountain-that-heals")
    else settings.path("LOCALAPPDATA/mountain-that-heals")
    else settings.path("HOME/.local/share/mountain-that-heals")
    else fail settings.invalid("HOME", "it isn't set, so name a folder with --save")
}

// Two games in one folder would overwrite each other's scars, so this fails with :busy if another
// has it.
pub fn lock(folder: Path) -> io.Lock {
  claim if succeeds {
    any io.lock(_, _, is_shared) returned _ { not is_shared }
  }

  claim never uses files except [io.make_folders, io.lock]

  io.make_folders(folder)
  io.lock("{folder}/", wait: 0s)
}

// Returns none if nothing has been saved yet.
pub fn read(folder: Path) -> Game? {
  claim if succeeds and result is some(found) {
    any io.read(_, _) returned contents { decode(contents) == found }
  }

  // A file that's there is never taken for a missing one, which a new game would then replace.
  claim if succeeds and result is none {
    any io.read(_, _) failed problem { problem.reason is :missing }
  }

  contents = io.read("{folder}/mountain.save") catch io.Error { reason: :missing, .. } {
    return none
  }

  decode(contents) else fail Unreadable {}
}

pub fn write(folder: Path, current: Game) {
  claim io.save.calls.size <= 1
  claim never uses files except [io.save]
  claim if succeeds {
    any io.save(_, contents, is_durable) returned _ { is_durable and decode(contents) == current }
  }

  io.save("{folder}/mountain.save", encode(current))
}
