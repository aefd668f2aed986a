// Keeps the game in a folder between runs.
import bytes { Bytes }
import crc
import file_details
import io
import settings
import ./folder_lock { FolderLock }
import ./game { Game }
import ./own_bytes { OwnBytes }

// What comes back is exactly what was saved, down to every scar.
claim every saved: Game { decode(encode(saved)) == saved }

const file_name = "mountain.save"

// How long to wait for another window that's saving the same file, through a link.
const time_for_a_turn = 2s

pub data Unreadable {}

// The folder has a saved game, or another copy of the game is using it.
pub data Taken {}

pub Taken is Shown {
  fn text(self) -> LogLine { "another game has the folder" }
}

// The save file holds something other than what this window last read or wrote.
pub data Changed {}

pub Changed is Shown {
  fn text(self) -> LogLine { "the save file has changed" }
}

// What the file holds. Damage often leaves a legal game, which only the checksum can tell apart.
data SaveFile { game_bytes: List<u8>, checksum: u32 }
SaveFile is Bytes { is_saved = true }

fn encode(current: Game) -> List<u8> {
  game_bytes = bytes.encode(current)
  bytes.encode(SaveFile { checksum: crc.crc32(0, game_bytes), game_bytes })
}

// Returns none if the file is damaged.
pub fn decode(contents: [u8]) -> Game? {
  // Earlier builds saved the game by itself.
  file = bytes.try_decode<SaveFile>(contents) else return bytes.try_decode<Game>(contents)
  if crc.crc32(0, file.game_bytes) != file.checksum { return none }
  bytes.try_decode<Game>(file.game_bytes)
}

pub fn default_folder() -> Path {
  settings.path("XDG_DATA_HOME/mountain-that-heals")
    else settings.path("LOCALAPPDATA/mountain-that-heals")
    else settings.path("HOME/.local/share/mountain-that-heals")
    else fail settings.invalid("HOME", "it isn't set, so name a folder with --save")
}

fn identity(folder: io.Folder) -> io.Stat { folder.stat() else fail folder.error("", :missing) }

// Two games in one folder would overwrite each other's scars, so this fails with :busy if another
// has it.
pub fn lock(path: Path) {
  claim if succeeds {
    (any io.Folder.lock(_, _, is_shared) returned _ { not is_shared }) and FolderLock.hold called
  }

  claim never uses files except [files.read, io.Folder.open_or_create, io.Folder.lock]

  folder = io.Folder.open_or_create(path)
  FolderLock.hold(folder.lock(wait: 0s), identity(folder))
}

// Returns none if nothing has been saved yet.
pub fn read(folder: Path) -> Game? {
  claim if succeeds and result is some(found) {
    any io.read(_, _) returned contents { decode(contents) == found }
  }

  // A file that's there is never taken for a missing one, which a new game would then replace.
  claim if succeeds and result is none {
    any io.read(_, _) failed problem { problem.reason is :missing }
  }

  claim before OwnBytes.note_read(contents) { last io.read returned found and found == contents }

  contents = io.read("{folder}/{file_name}") catch io.Error { reason: :missing, .. } { return none }

  found = decode(contents) else fail Unreadable {}
  OwnBytes.note_read(contents)
  found
}

// Sees to it that the save file holds this game, and writes only if it has to. It leaves alone
// another game's folder, and a file that isn't this window's own.
pub fn write(path: Path, current: Game) {
  claim before save_over(_, _, _) { last FolderLock.is_on returned true or take_over returned _ }
  claim before save_over(_, own, _) { last read_own returned found and found == own }
  claim io.update.calls.size <= 1
  claim never uses io.update except [save_over]
  claim never uses files except [
    files.read,
    io.Folder.open_to_edit,
    io.Folder.lock,
    io.sync_parent,
    io.update,
  ]

  // Either the game has just been written, or the file has just been found to hold it.
  claim if succeeds {
    (any save_over(_, _, contents) returned _ { decode(contents) == current })
      or (save_over never called
        and any read_own(_, _) returned some(contents) { decode(contents) == current })
  }

  // 1. Check the folder. If it isn't the one that's locked, lock it, or fail with Taken.
  folder = io.Folder.open_to_edit(path) catch e { fail io.error("{path}/{file_name}", e.reason) }
  if not FolderLock.is_on(identity(folder)) { take_over(path, folder) }

  // 2. Check the file. Unless it's missing or this window's own, fail with Changed.
  own = read_own(path, folder)

  // 3. Stop if the file holds this game already, and no failed save has left that in doubt.
  if own is some(contents) and not OwnBytes.is_in_doubt() and decode(contents) == current { return }

  // 4. Make both checks once more, and replace the file, whose new bytes are this window's own.
  save_over(path, own, encode(current))
}

// Locks a folder that has replaced the game's own, unless another game has it.
fn take_over(path: Path, folder: io.Folder) {
  claim before FolderLock.hold(_, _) {
    (any io.Folder.lock(_, _, is_shared) returned _ { not is_shared })
      and after io.Folder.lock(_, _, _) returned _ { io.Folder.exists(_, file_name) returned false }
  }

  claim if succeeds { FolderLock.hold called }

  // Locking it even for a moment would turn away a copy that's starting, so look first.
  if folder.exists(file_name) { fail Taken {} }
  taken = folder.lock(wait: 0s) catch io.Error { reason: :busy, .. } { fail Taken {} }
  if folder.exists(file_name) { fail Taken {} }

  // Whoever made the folder may not have made it safe from a power cut.
  io.sync_parent(path)
  FolderLock.hold(taken, identity(folder))
}

// Returns what the save file holds, or none if it's missing. Fails with Changed unless that's this
// window's own.
fn read_own(path: Path, folder: io.Folder) -> List<u8>? {
  claim if succeeds and result is some(own) {
    (any io.Folder.read(_, _, _) returned contents { contents == own })
      and OwnBytes.has(own) returned true
      and OwnBytes.note_read(own) called
  }

  // Bytes that weren't this window's never become so by being read.
  claim before OwnBytes.note_read(noted) { OwnBytes.has(noted) returned true }

  claim if succeeds and result is none {
    any io.Folder.read(_, _, _) failed problem { problem.reason is :missing }
  }

  // The file may be a link to another in the folder, which an open folder doesn't follow.
  name = file_details.resolve_inside_text(path, file_name, :follow)
  contents = folder.read(name, OwnBytes.max_size()) catch e {
    match e.reason {
      :missing => return none
      :too_large | :changed | :is_folder | :not_file => fail Changed {}
      else => fail e
    }
  }

  if not OwnBytes.has(contents) { fail Changed {} }

  // If a save that failed left these, they have to stay on record when the next attempt is noted.
  OwnBytes.note_read(contents)
  contents
}

// Saves these contents, if the folder is still the locked one, and the file is missing or still
// holds `own`.
fn save_over(path: Path, own: List<u8>?, contents: [u8]) {
  claim if succeeds { io.update returned _ }
  claim before OwnBytes.note_attempt(attempted) { attempted == contents }
  claim before OwnBytes.note_written(written) { written == contents and io.update returned _ }

  file = file_details.resolve_inside(path, file_name, :follow)
  OwnBytes.note_attempt(contents)

  // An update takes turns with other windows, and looks at the file again just before replacing it.
  io.update(file, wait: time_for_a_turn, found => {
    claim if succeeds { result == contents and (found is none or found == own) }

    // It has opened the folder for itself, so that may not be the one that was checked.
    if io.stat(path) is some(folder) and folder.kind is :folder and not FolderLock.is_on(folder) {
      fail Taken {}
    }

    if found is some(held) and own != copy held { fail Changed {} }
    copy contents
  })

  OwnBytes.note_written(contents)
}
