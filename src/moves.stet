// A move takes one show's names from a file to its copy. This tells how far one has got.
import io
import unix { Metadata }
import ./lookup { leads_to, look }
import ./moved_folders
import ./names
import ./problems { Problem, Trouble }
import ./slots { Slot }
import ./stamps { Stamp }

// The stamps are from when the two files were known to be alike.
pub data Move { original: Stamp, duplicate: Stamp, slots: List<Slot> }

pub fn Move.problem(self, trouble: Trouble) -> Problem {
  Problem { paths: @slots.map(slot => slot.name), trouble }
}

// Returns none if the file is neither the original nor the copy.
pub fn Move.stamp_for(self, file: Metadata) -> Stamp? {
  if file.kind is :folder { return none }
  for stamp in [@original, @duplicate] {
    if stamp.version.inode == file.inode { return stamp }
  }

  none
}

pub fn has_turned(root: io.Folder, slot: Slot, from: Stamp, to: Stamp) -> Bool {
  leads_to(root, slot.spare(), from.version.inode) or leads_to(root, slot.name, to.version.inode)
}

pub fn Move.has_begun(self, root: io.Folder) -> Bool {
  @slots.any(slot => has_turned(root, slot, @original, @duplicate))
}

pub fn Move.is_half_done(self, root: io.Folder) -> Bool {
  has_begun = @has_begun(root)
  is_unfinished = @slots.any(slot => has_turned(root, slot, @duplicate, @original))
  has_begun and is_unfinished
}

// Whether some of its names have gone with their spares, so that nothing tells how far it got.
pub fn Move.may_be_apart(self, root: io.Folder, lost_folders: Set<Text>) -> Bool {
  if @slots.size < 2 { return false }
  if @slots.any(slot => lost_folders.has(names.folder_of(slot.name))) { return true }

  // A name that's there without its spare shows that the move was settled, and being cleared up.
  bare = @slots.filter(
    slot => look(root, slot.spare()) is none and not moved_folders.has_left_its_path(root, slot)
  )
  not bare.is_empty() and bare.all(slot => look(root, slot.name) is none)
}

// Whether some of its names have the original, and others the copy.
pub fn Move.is_apart(self, root: io.Folder) -> Bool {
  @slots.size > 1 and @original.is_in_use(root, @slots) and @duplicate.is_in_use(root, @slots)
}

// Finishes or undoes each exchange that stopped between its steps.
pub fn Move.mend(self, root: io.Folder) {
  for slot in @slots { slot.mend(root, file => @stamp_for(file) is not none) }
}
