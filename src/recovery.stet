// Decides what becomes of the work in a journal, after a crash or after a batch has failed.
import io
import ./boundaries { Boundaries }
import ./caution { Caution }
import ./clearing
import ./journal { Journal }
import ./moved_folders
import ./moves { Move }
import ./names
import ./nesting
import ./parting
import ./problems { Problem, Trouble }
import ./resuming
import ./scope { Scope }
import ./slots { folders_of }
import ./survey { LinkedFile }

pub data OutOfScope { path: Text }

pub OutOfScope is Shown {
  fn text(self) -> LogLine {
    "an interrupted run was switching {@path}, which isn't in a chosen show, so first repeat that run with the same options"
  }
}

// Settles an earlier run, reports any names that have come apart since then, and clears up.
pub fn recover(
  root: io.Folder,
  boundaries: Boundaries,
  scope: Scope,
  has_list: Bool,
  caution: Caution,
  edit warnings: List<Problem>,
) {
  found = take_up(root) else return
  recorded = found.with_slots(moved_folders.follow_names(root, found.slots(), boundaries))
  nesting.check_no_list_below(root, boundaries, folders_of(recorded.slots()))

  // The same run has to be able to finish, even if its names have left the chosen shows since.
  if scope is :only(_) and scope != recorded.scope {
    check_in_scope(root, boundaries, scope, recorded.moves)
  }

  if has_list and not recorded.moves.is_empty() {
    // The list may have changed since the run was interrupted.
    var spares = Set<Text>()
    files = survey.linked_files(root, boundaries, edit spares)
    settle(
      root,
      recorded,
      caution,
      edit warnings,
      move => is_called_for(move, boundaries, files, spares),
    )
  } else {
    settle(root, recorded, caution, edit warnings, _ => true)
  }

  for paths in parting.parted_names(root, boundaries, recorded.moves) {
    problems.warn(edit warnings, Problem { paths, trouble: :diverged })
  }

  clearing.finish(root, recorded, edit warnings)
}

// Fails if settling would switch a name outside the chosen shows.
fn check_in_scope(root: io.Folder, boundaries: Boundaries, scope: Scope, moves: [Move]) {
  for move in moves {
    outside = move.slots.first_where(slot => {
      not (boundaries.area_of(names.folder_of(slot.name)) is some(area) and scope.covers(area))
    }) else continue

    if resuming.may_switch(root, move) { fail OutOfScope { path: root.name_of(outside.name) } }
  }
}

// Whether the move takes all of one show's names and no others, from a file that isn't common.
fn is_called_for(
  move: Move,
  boundaries: Boundaries,
  files: [LinkedFile],
  spares: Set<Text>,
) -> Bool {
  areas = Set.of(move.slots.map(slot => boundaries.area_of(names.folder_of(slot.name))))
  [some(show)] = areas.keys() else return false
  if show.is_common { return false }

  // Another disk may have the same inode numbers.
  moved = Set.of(move.slots.map(slot => slot.name) + move.slots.map(slot => slot.spare()))
  original = files.first_where(file => {
    file.metadata.inode == move.original.version.inode
      and file.names.any(name => moved.has(name.path))
  }) else return true  // It has no links left to cut.

  original.names
    .filter(name => not spares.has(name.path))
    .all(name => not name.area.is_common and (name.area != show or moved.has(name.path)))
}

// Settles a batch of this run that has just failed, and clears up.
pub fn abandon(root: io.Folder, caution: Caution, edit warnings: List<Problem>) {
  recorded = take_up(root) else return
  settle(root, recorded, caution, edit warnings, _ => true)
  clearing.finish(root, recorded, edit warnings)
}

// Returns the journal that has to be settled, if there is one, with its folders as they are now.
fn take_up(root: io.Folder) -> Journal? {
  recorded = journal.load(root) else {
    root.sync()  // The run that removed it may have been killed before that was durable.
    return if journal.has_unfinished_save(root) { Journal {} } else { none }
  }

  refreshed = moved_folders.refresh_inodes(root, recorded.slots())
  recorded.with_slots(moved_folders.follow(root, refreshed))
}

// Finishes or undoes each move that was left half done.
fn settle(
  root: io.Folder,
  recorded: Journal,
  caution: Caution,
  edit warnings: List<Problem>,
  may_finish: fn(Move) -> Bool,
) {
  journal.remove_unfinished_saves(root)

  // These all come first, since an exchange that's half done adds a name to another move's
  // original.
  for move in recorded.moves { move.mend(root) }
  for move in recorded.moves {
    resuming.resume(root, move, caution, may_finish) catch Trouble(trouble) {
      // After any other trouble the names are back on the original, where a survey will find them.
      if trouble is not :diverged | :may_be_apart | :may_lack_edit { continue }
      problems.warn(edit warnings, move.problem(trouble))
    }
  }

  // This comes last, since a folder may leave meanwhile.
  lost = moved_folders.lost(root, recorded.slots())
  for move in recorded.moves.filter(move => move.may_be_apart(root, lost)) {
    problems.warn(edit warnings, move.problem(:may_be_apart))
  }
}
