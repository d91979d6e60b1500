// The record of the spares that exist, from which the next run can settle an interrupted one.
import bytes { Bytes }
import file_details
import file_trees
import io
import unix { Metadata }
import ./boundaries { Boundaries }
import ./clearing
import ./lookup
import ./moved_folders
import ./moves { Move }
import ./names
import ./nesting
import ./parting
import ./problems { Problem, Trouble }
import ./resuming
import ./scope { Scope }
import ./slots { Slot, folders_of }
import ./survey { LinkedFile }

pub const file_name = ".unpick-journal"

pub data Journal {
  drafts: List<Slot> = [],  // Their copies may be unfinished, and no name has been switched.
  moves: List<Move> = [],  // Their copies are durable, and any of the names may have been switched.
  scope: Scope = :every_show,  // The shows that the moves were planned for.
}

pub Journal is Bytes { is_saved = true }

pub data Damaged { path: Text, owner: Int }

pub Damaged is Shown {
  fn text(self) -> LogLine {
    "{@path} is damaged, so no run can be finished from it. It belongs to user {@owner}, and you may remove it unless a newer unpick wrote it. Any names that its run left half switched will stay unlinked"
  }
}

pub data Untrusted { path: Text, owner: Int }

pub Untrusted is Shown {
  fn text(self) -> LogLine {
    "{@path} belongs to user {@owner}, so that user has to finish its run, or root has to take it over. You may remove it if that user began no run here"
  }
}

pub data OutOfScope { path: Text }

pub OutOfScope is Shown {
  fn text(self) -> LogLine {
    "an interrupted run was switching {@path}, which isn't in a chosen show, so first repeat that run with the same options"
  }
}

pub fn exists(root: io.Folder) -> Bool { root.exists(file_name) }

// It's private, because it may name what's in private folders.
pub fn save(root: io.Folder, journal: Journal) {
  root.save(file_name, bytes.encode(journal), mode: 0o600)
}

pub fn remove(root: io.Folder) { root.remove(file_name) }

// Returns none if there's no journal.
fn load(root: io.Folder) -> Journal? {
  claim never uses files except [files.read]

  // The owner is checked twice: someone else's may not open, or may take its place meanwhile.
  found = try lookup.look(root, file_name)
  check_owner(root, found)
  damaged = Damaged { path: root.name_of(file_name), owner: found.user }
  if found.kind is not :file { fail damaged }

  file = root.open(file_name)
  check_owner(root, file_details.metadata_of(file))
  bytes.try_decode<Journal>(file.read_all()) else fail damaged
}

// Whoever can write a journal can have its reader switch and remove files.
fn check_owner(root: io.Folder, found: Metadata) {
  if found.user != 0 and found.user != Process.user() {
    fail Untrusted { path: root.name_of(file_name), owner: found.user }
  }
}

// Settles an earlier run, reports any names that have come apart since then, and clears up.
pub fn recover(
  root: io.Folder,
  boundaries: Boundaries,
  scope: Scope,
  has_list: Bool,
  nobody_working: Bool,
  edit warnings: List<Problem>,
) {
  found = take_up(root) else return
  journal = found.with_slots(moved_folders.follow_names(root, found.slots(), boundaries))
  nesting.check_no_list_below(root, boundaries, folders_of(journal.slots()))

  // The same run has to be able to finish, even if its names have left the chosen shows since.
  if scope is :only(_) and scope != journal.scope {
    check_in_scope(root, boundaries, scope, journal.moves)
  }

  if has_list and not journal.moves.is_empty() {
    // The list may have changed since the run was interrupted.
    var spares = Set<Text>()
    files = survey.linked_files(root, boundaries, edit spares)
    settle(
      root,
      journal,
      nobody_working,
      edit warnings,
      move => is_called_for(move, boundaries, files, spares),
    )
  } else {
    settle(root, journal, nobody_working, edit warnings, _ => true)
  }

  for paths in parting.parted_names(root, boundaries, journal.moves) {
    problems.warn(edit warnings, Problem { paths, trouble: :diverged })
  }

  clearing.finish(root, journal, edit warnings)
}

// Fails if settling would switch a name outside the chosen shows.
fn check_in_scope(root: io.Folder, boundaries: Boundaries, scope: Scope, moves: [Move]) {
  for move in moves {
    outside = move.slots.first_where(slot => {
      not (boundaries.area_of(names.folder_of(slot.name)) is some(area) and scope.covers(area))
    }) else continue

    if resuming.may_switch(root, move) { fail OutOfScope { path: root.name_of(outside.name) } }
  }
}

// Whether the move takes all of one show's names and no others, from a file that isn't common.
fn is_called_for(
  move: Move,
  boundaries: Boundaries,
  files: [LinkedFile],
  spares: Set<Text>,
) -> Bool {
  areas = Set.of(move.slots.map(slot => boundaries.area_of(names.folder_of(slot.name))))
  [some(show)] = areas.keys() else return false
  if show.is_common { return false }

  // Another disk may have the same inode numbers.
  moved = Set.of(move.slots.map(slot => slot.name) + move.slots.map(slot => slot.spare()))
  original = files.first_where(file => {
    file.metadata.inode == move.original.version.inode
      and file.names.any(name => moved.has(name.path))
  }) else return true  // It has no links left to cut.

  original.names
    .filter(name => not spares.has(name.path))
    .all(name => not name.area.is_common and (name.area != show or moved.has(name.path)))
}

// Settles a batch of this run that has just failed, and clears up.
pub fn abandon(root: io.Folder, nobody_working: Bool, edit warnings: List<Problem>) {
  journal = take_up(root) else return
  settle(root, journal, nobody_working, edit warnings, _ => true)
  clearing.finish(root, journal, edit warnings)
}

// Returns the journal that has to be settled, if there is one, with its folders as they are now.
fn take_up(root: io.Folder) -> Journal? {
  recorded = load(root) else {
    root.sync()  // The run that removed it may have been killed before that was durable.
    return if unfinished_saves(root).is_empty() { none } else { Journal {} }
  }

  refreshed = moved_folders.refresh_inodes(root, recorded.slots())
  recorded.with_slots(moved_folders.follow(root, refreshed))
}

// Finishes or undoes each move that was left half done.
fn settle(
  root: io.Folder,
  journal: Journal,
  nobody_working: Bool,
  edit warnings: List<Problem>,
  may_finish: fn(Move) -> Bool,
) {
  for name in unfinished_saves(root) { root.remove(name) }

  // These all come first, since an exchange that's half done adds a name to another move's
  // original.
  for move in journal.moves { move.mend(root) }
  for move in journal.moves {
    resuming.resume(root, move, nobody_working, may_finish) catch Trouble(trouble) {
      // After any other trouble the names are back on the original, where a survey will find them.
      if trouble is not :diverged | :may_be_apart | :may_lack_edit { continue }
      problems.warn(edit warnings, move.problem(trouble))
    }
  }

  // This comes last, since a folder may leave meanwhile.
  lost = moved_folders.lost(root, journal.slots())
  for move in journal.moves.filter(move => move.may_be_apart(root, lost)) {
    problems.warn(edit warnings, move.problem(:may_be_apart))
  }
}

// A crash during `save` leaves its temporary file. The next save would remove that, but there's no
// next save if nothing is left to separate.
fn unfinished_saves(root: io.Folder) -> List<Text> {
  root.list_names()
    .filter(name => name.starts_with(".{file_name}.") and file_trees.is_unfinished(name))
}

pub fn Journal.slots(self) -> List<Slot> { @drafts + @moves.flat_map(move => move.slots) }

pub fn Journal.with_slots(self, renamed: [Slot]) -> Journal {
  now = Map.of(renamed, slot => (slot.tag, slot))
  var journal = self
  for edit slot in journal.drafts { slot = now[slot.tag] }
  for edit move in journal.moves {
    for edit slot in move.slots { slot = now[slot.tag] }
  }

  journal
}
