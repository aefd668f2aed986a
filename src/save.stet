// Keeps the game in a folder between runs.
import bytes { Bytes }
import crc
import file_details
import io
import settings
import ./game { Game }

// What comes back is exactly what was saved, down to every scar.
claim every saved: Game { decode(encode(saved)) == saved }

const file_name = "mountain.save"

pub data Unreadable {}

// The folder has a saved game, or another copy of the game is using it.
pub data Taken {}

pub Taken is Shown {
  fn text(self) -> LogLine { "another game has the folder" }
}

// What the file holds. Damage often leaves a legal game, which only the checksum can tell apart.
data SaveFile { game_bytes: List<u8>, checksum: u32 }
SaveFile is Bytes { is_saved = true }

fn encode(current: Game) -> List<u8> {
  game_bytes = bytes.encode(current)
  bytes.encode(SaveFile { checksum: crc.crc32(0, game_bytes), game_bytes })
}

// Returns none if the file is damaged.
pub fn decode(contents: [u8]) -> Game? {
  // Earlier builds saved the game by itself.
  file = bytes.try_decode<SaveFile>(contents) else return bytes.try_decode<Game>(contents)
  if crc.crc32(0, file.game_bytes) != file.checksum { return none }
  bytes.try_decode<Game>(file.game_bytes)
}

pub fn default_folder() -> Path {
  settings.path("XDG_DATA_HOME/mountain-that-heals")
    else settings.path("LOCALAPPDATA/mountain-that-heals")
    else settings.path("HOME/.local/share/mountain-that-heals")
    else fail settings.invalid("HOME", "it isn't set, so name a folder with --save")
}

// A lock stays with its folder, which can be removed or renamed while another takes its path. So
// this says which folder is locked. It's a port because the view's state is copied, and a lock
// can't be.
pub shared port Held = Holder { keep, is_folder }

// While the lock is open, no new folder can have the same identity.
pub type Holder { held: (io.Lock, io.Stat)? = none }

pub fn Holder.new() -> Holder { Holder {} }

// This lets go of any earlier lock.
fn Holder.keep(edit self, take taken: io.Lock, folder: io.Stat) { @held = (taken, folder) }

fn Holder.is_folder(self, found: io.Stat) -> Bool {
  @held is some((_, folder)) and folder.is_same_file(found)
}

fn identity(folder: io.Folder) -> io.Stat { folder.stat() else fail folder.error("", :missing) }

// Two games in one folder would overwrite each other's scars, so this fails with :busy if another
// has it.
pub fn lock(path: Path) {
  claim if succeeds {
    (any io.Folder.lock(_, _, is_shared) returned _ { not is_shared }) and Held.keep called
  }

  claim never uses files except [files.read, io.Folder.open_or_create, io.Folder.lock]

  folder = io.Folder.open_or_create(path)
  Held.keep(folder.lock(wait: 0s), identity(folder))
}

// Whether the path now leads to a folder other than the one that's locked.
pub fn is_replaced(path: Path) -> Bool {
  io.stat(path) is some(found) and found.kind is :folder and not Held.is_folder(found)
}

// Locks a folder that has replaced the game's own, unless another game has it.
fn take_over(path: Path, folder: io.Folder) {
  claim before Held.keep(_, _) {
    (any io.Folder.lock(_, _, is_shared) returned _ { not is_shared })
      and after io.Folder.lock(_, _, _) returned _ { io.Folder.exists(_, file_name) returned false }
  }

  claim if succeeds { Held.keep called }

  // Locking it even for a moment would turn away a copy that's starting, so look first.
  if folder.exists(file_name) { fail Taken {} }
  taken = folder.lock(wait: 0s) catch io.Error { reason: :busy, .. } { fail Taken {} }
  if folder.exists(file_name) { fail Taken {} }

  // Whoever made the folder may not have made it safe from a power cut.
  io.sync_parent(path)
  Held.keep(taken, identity(folder))
}

// Returns none if nothing has been saved yet.
pub fn read(folder: Path) -> Game? {
  claim if succeeds and result is some(found) {
    any io.read(_, _) returned contents { decode(contents) == found }
  }

  // A file that's there is never taken for a missing one, which a new game would then replace.
  claim if succeeds and result is none {
    any io.read(_, _) failed problem { problem.reason is :missing }
  }

  contents = io.read("{folder}/{file_name}") catch io.Error { reason: :missing, .. } { return none }

  decode(contents) else fail Unreadable {}
}

// Fails with Taken, and writes nothing, if another game has the folder that's now at this path.
pub fn write(path: Path, current: Game) {
  claim before io.Folder.save(_, _, _, _, _) {
    last Held.is_folder returned true or take_over returned _
  }

  claim io.Folder.save.calls.size <= 1
  claim never uses files except [
    files.read,
    io.Folder.open_to_edit,
    io.Folder.lock,
    io.sync_parent,
    io.Folder.save,
  ]
  claim if succeeds {
    any io.Folder.save(_, _, contents, _, is_durable) returned _ {
      is_durable and decode(contents) == current
    }
  }

  // The folder is opened just once, so the one that's checked is the one that's written to.
  folder = io.Folder.open_to_edit(path) catch e { fail io.error("{path}/{file_name}", e.reason) }
  if not Held.is_folder(identity(folder)) { take_over(path, folder) }

  // The file may be a link to another in the folder, which an open folder doesn't follow.
  folder.save(file_details.resolve_inside_text(path, file_name, :follow), encode(current))
}
