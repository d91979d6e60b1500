// The record of the spares that exist, from which the next run can settle an interrupted one.
import bytes { Bytes }
import file_details
import file_trees
import io
import unix { Metadata }
import ./lookup
import ./moves { Move }
import ./scope { Scope }
import ./slots { Slot }

pub const file_name = ".unpick-journal"

pub data Journal {
  drafts: List<Slot> = [],  // Their copies may be unfinished, and no name has been switched.
  moves: List<Move> = [],  // Their copies are durable, and any of the names may have been switched.
  scope: Scope = :every_show,  // The shows that the moves were planned for.
}

pub Journal is Bytes { is_saved = true }

pub fn Journal.slots(self) -> List<Slot> { @drafts + @moves.flat_map(move => move.slots) }

// The journal with the names that its slots have now.
pub fn Journal.with_slots(self, renamed: [Slot]) -> Journal {
  now = Map.of(renamed, slot => (slot.tag, slot))
  var journal = self
  for edit slot in journal.drafts { slot = now[slot.tag] }
  for edit move in journal.moves {
    for edit slot in move.slots { slot = now[slot.tag] }
  }

  journal
}

pub data Damaged { path: Text, owner: Int }

pub Damaged is Shown {
  fn text(self) -> LogLine {
    "{@path} is damaged, so no run can be finished from it. It belongs to user {@owner}, and you may remove it unless a newer unpick wrote it. Any names that its run left half switched will stay unlinked"
  }
}

pub data Untrusted { path: Text, owner: Int }

pub Untrusted is Shown {
  fn text(self) -> LogLine {
    "{@path} belongs to user {@owner}, so that user has to finish its run, or root has to take it over. You may remove it if that user began no run here"
  }
}

pub fn exists(root: io.Folder) -> Bool { root.exists(file_name) }

// It's private, because it may name what's in private folders.
pub fn save(root: io.Folder, journal: Journal) {
  root.save(file_name, bytes.encode(journal), mode: 0o600)
}

pub fn remove(root: io.Folder) { root.remove(file_name) }

// Returns none if there's no journal.
pub fn load(root: io.Folder) -> Journal? {
  claim never uses files except [files.read]

  // The owner is checked twice: someone else's may not open, or may take its place meanwhile.
  found = try lookup.look(root, file_name)
  check_owner(root, found)
  damaged = Damaged { path: root.name_of(file_name), owner: found.user }
  if found.kind is not :file { fail damaged }

  file = root.open(file_name)
  check_owner(root, file_details.metadata_of(file))
  bytes.try_decode<Journal>(file.read_all()) else fail damaged
}

// Whoever can write a journal can have its reader switch and remove files.
fn check_owner(root: io.Folder, found: Metadata) {
  if found.user != 0 and found.user != Process.user() {
    fail Untrusted { path: root.name_of(file_name), owner: found.user }
  }
}

pub fn has_unfinished_save(root: io.Folder) -> Bool { not unfinished_saves(root).is_empty() }

pub fn remove_unfinished_saves(root: io.Folder) {
  for name in unfinished_saves(root) { root.remove(name) }
}

// A crash during `save` leaves its temporary file. The next save would remove that, but there's no
// next save if nothing is left to separate.
fn unfinished_saves(root: io.Folder) -> List<Text> {
  root.list_names()
    .filter(name => name.starts_with(".{file_name}.") and file_trees.is_unfinished(name))
}
