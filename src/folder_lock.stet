// Which save folder this window has locked. A lock stays with its folder, which can be removed or
// renamed while another takes its path.
import io

// It's a port because the view's state is copied, and put back after a panic, which a lock can't
// be.
pub shared port FolderLock = LockedFolder { hold, is_on }

pub type LockedFolder {
  // While the lock is open, no new folder can have the same identity.
  held: (io.Lock, io.Stat)? = none,
}

pub fn LockedFolder.new() -> LockedFolder { LockedFolder {} }

// This lets go of any earlier lock.
fn LockedFolder.hold(edit self, take taken: io.Lock, folder: io.Stat) { @held = (taken, folder) }

fn LockedFolder.is_on(self, found: io.Stat) -> Bool {
  @held is some((_, folder)) and folder.is_same_file(found)
}
