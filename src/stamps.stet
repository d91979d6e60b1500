// Tells whether a file is still as it was when it was copied.
import io
import system { FileTime }
import tasks
import unix { Metadata }
import ./contents { Digest }
import ./lookup { leads_to, look }
import ./problems { Trouble }
import ./slots { Slot }

// What tells one state of a file from another. It leaves out the change time, which our own renames
// move, and the device number, which can be different after a restart.
pub data Version { inode: Int, size: Int, modified: FileTime, mode: Int, user: Int, group: Int }

// Only a regular file has a digest.
pub data Stamp { version: Version, links: Int, digest: Digest? = none }

pub fn Stamp.of(file: Metadata, digest: Digest?) -> Stamp {
  Metadata { inode, size, modified, mode, user, group, links, .. } = file
  Stamp { version: Version { inode, size, modified, mode, user, group }, links, digest }
}

pub fn Stamp.has_version(self, file: Metadata) -> Bool { Stamp.of(file, none).version == @version }
fn Stamp.fits(self, file: Metadata) -> Bool { @has_version(file) and file.links <= @links }

// Whether one of the user's names leads to the file.
pub fn Stamp.is_in_use(self, root: io.Folder, among: [Slot]) -> Bool {
  among.any(slot => leads_to(root, slot.name, @version.inode))
}

// Whether the file is still as it was stamped, with no new name and no writer.
pub fn Stamp.is_intact(self, root: io.Folder, among: [Slot]) -> Bool {
  for slot in among {
    for path in [slot.spare(), slot.name] {
      file = look(root, path) else continue
      if file.inode != @version.inode { continue }

      // The writer is asked for first, since one that has gone by then has left its mark.
      if root.is_open_for_writing(path) == true { return false }
      if not @fits(file) or not @has_digest(root, path) { return false }

      // The metadata has the last word, since reading a large file gives time for another change.
      return look(root, path) is some(now) and @fits(now)
    }
  }

  false
}

pub fn Stamp.has_digest(self, root: io.Folder, path: Str) -> Bool {
  digest = @digest else return true

  // Ctrl-C waits for this, since the move can't be settled without it.
  found = tasks.uncanceled(forever, () => Digest.of(root.open(path))) catch cause {
    if cause is io.Error(failure) and Trouble.of(failure) is :failed(_) { fail failure }
    return false
  }

  found == digest
}
