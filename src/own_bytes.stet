// Which contents of the save file are this window's own, and so may be saved over. The folder's
// lock doesn't protect the file.

// It's a port because the view's state is put back after a panic, which a save can't be.
pub shared port OwnBytes = KnownBytes {
  note_read,
  note_attempt,
  note_written,
  has,
  max_size,
  is_in_doubt,
}

pub type KnownBytes {
  latest: List<u8>? = none,  // what this window last read or wrote
  // A save that fails may still have replaced the file, so this is what it would have written.
  attempted: List<u8>? = none,
}

pub fn KnownBytes.new() -> KnownBytes { KnownBytes {} }

// Reading doesn't settle a save that failed, so any doubt stays.
fn KnownBytes.note_read(edit self, contents: [u8]) {
  claim identical(self, KnownBytes { ..old self, latest: copy contents })

  @latest = copy contents
}

fn KnownBytes.note_attempt(edit self, contents: [u8]) { @attempted = copy contents }

fn KnownBytes.note_written(edit self, contents: [u8]) {
  (@latest, @attempted) = (copy contents, none)
}

fn KnownBytes.has(self, found: [u8]) -> Bool {
  claim result == (@latest == copy found or @attempted == copy found)

  (@latest is some(contents) and contents == found)
    or (@attempted is some(contents) and contents == found)
}

// A file that's any longer isn't this window's.
fn KnownBytes.max_size(self) -> Size { max(@latest?.size else 0, @attempted?.size else 0) }

// After a save has failed, what the file holds may not outlast a power cut.
fn KnownBytes.is_in_doubt(self) -> Bool { @attempted is not none }
