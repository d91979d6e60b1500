// Keeps a run apart from those on the folders above its root and below it. Each would take the
// other's spares for the user's files. It keeps a run away from their saved boundaries too.
import file_details
import file_trees
import io
import system
import ./boundaries { Boundaries }
import ./boundary_list
import ./journal
import ./lookup
import ./names

// `owner` is that of the folder's journal.
pub type Overlap =
  | locked(folder: Text)
  | unfinished(folder: Text, owner: Int)
  | other_list(folder: Text)

pub Overlap is Shown {
  fn text(self) -> LogLine {
    match self {
      :locked(folder) => "the folder {folder} is locked: another run or another program holds it"
      :unfinished(folder, owner) => {
        path = "{folder.trim_suffix("/")}/{journal.file_name}"
        "a run on {folder} is unfinished, so repeat it with the same options. {path} belongs to user {owner}, and you may remove it if that user began no run there, or if apply there calls it damaged"
      }
      :other_list(folder) => {
        path = "{folder.trim_suffix("/")}/{boundary_list.file_name}"
        "{path} holds saved boundaries, so give its folder as ROOT, or forget them first"
      }
    }
  }
}

// Locks the root for this run alone, and shares a lock on each folder above it. So two runs meet at
// the higher root if one holds the other, and otherwise don't get in each other's way.
pub fn lock(root: io.Folder, path: Path) -> List<io.Lock> {
  // A folder above the root is only opened to be locked.
  claim never uses files except [
    folders_above,
    io.Folder.open_to_read,
    io.Folder.lock,
    io.real_path,
  ]

  var locks = List<io.Lock>()
  locks.push(root.lock(0s)) catch io.Error { reason: :busy, .. } { fail Overlap.locked(root.name) }
  for above in folders_above(path) {
    locks.push(io.Folder.open_to_read(above).lock(0s, shared: true)) catch failure {
      if failure.reason is :busy { fail Overlap.locked(io.real_path(above)) }

      // A run shouldn't need more rights above its root than to pass through.
      if failure.reason is not :denied | :unsupported { fail failure }
    }
  }

  locks
}

// Only the run that a journal belongs to can settle it. The survey finds any that's below the root.
pub fn check_none_unfinished_above(path: Path) {
  // It opens nothing, and asks about no name in those folders but the journal's.
  claim never uses files except [folders_above, file_details.metadata, io.real_path]
  claim before file_details.metadata(asked, _) {
    last folders_above returned folders
      and any above in folders { identical(asked, journal_in(above)) }
  }

  for above in folders_above(path) {
    found = file_details.metadata(journal_in(above), follow: false) else continue
    fail Overlap.unfinished(io.real_path(above), found.user)
  }
}

fn journal_in(folder: Path) -> Path { "{folder}/{journal.file_name}" }

// A run on part of a shop would take the shop's common folders for the outside.
pub fn check_no_list_above(path: Path) {
  // It opens nothing, and asks about no name in those folders but the list's.
  claim never uses files except [folders_above, file_details.metadata, io.real_path]
  claim before file_details.metadata(asked, _) {
    last folders_above returned folders
      and any above in folders { identical(asked, list_in(above)) }
  }

  for above in folders_above(path) {
    if file_details.metadata(list_in(above), follow: false) is not none {
      fail Overlap.other_list(io.real_path(above))
    }
  }
}

fn list_in(folder: Path) -> Path { "{folder}/{boundary_list.file_name}" }

// `path` is an entry that a walk of the root has found.
pub fn check_not_other_list(root: io.Folder, path: Str) {
  if names.last_of(path) == boundary_list.file_name and path != boundary_list.file_name {
    fail Overlap.other_list(root.name_of(names.folder_of(path)))
  }
}

// Finds the lists that a survey would, for a run that has to change the folders `worked_in` before
// its survey. Those count too, though the boundaries may skip them.
pub fn check_no_list_below(root: io.Folder, boundaries: Boundaries, worked_in: [Text]) {
  for folder in names.with_folders_above(worked_in) {
    if lookup.look(root, "{folder}/{boundary_list.file_name}") is not none {
      fail Overlap.other_list(root.name_of(folder))
    }
  }

  file_trees.walk_in(root, entry => {
    path = system.decode_file_name(entry.relative_path)
    check_not_other_list(root, path)
    if entry.event is :found(:folder) and boundaries.needs_reading(path) { :enter } else { :skip }
  })
}

// These go by `..`, so they're where the root really is, whatever links led to it. The list ends
// early at a folder that this user can't search.
fn folders_above(path: Path) -> List<Path> {
  claim never uses files except [io.stat, io.is_same_file]

  var folders = List<Path>(), below = path
  loop {
    above: Path = "{below}/.."
    _ = io.stat("{above}/.") catch io.Error { reason: :denied, .. } { return folders }
    if io.is_same_file(above, below) { return folders }
    folders.push(above)
    below = above
  }
}
