// Keeps a run apart from those on the folders above its root and below it. Each would take the
// other's spares for the user's files. It keeps a run away from their saved boundaries too.
import file_details
import file_trees { WalkEntry }
import io
import system
import ./boundaries { Boundaries }
import ./boundary_list
import ./journal
import ./lookup
import ./names

// A file whose folder has to be the root of any run in it or around it.
pub table Marker | file_name: Str {
  list           | boundary_list.file_name  // Another run would miss the shop's common folders.
  journal        | journal.file_name        // Only the run that it belongs to can settle it.
}

fn Marker.path_in(self, folder: Path) -> Path { "{folder}/{@file_name}" }

fn Marker.is_below_root(self, path: Str) -> Bool {
  names.last_of(path) == @file_name and path != @file_name
}

// `owner` is that of the folder's journal.
pub type Overlap =
  | locked(folder: Text)
  | unfinished(folder: Text, owner: Int)
  | other_list(folder: Text)

pub Overlap is Shown {
  fn text(self) -> LogLine {
    match self {
      :locked(folder) => "the folder {folder} is locked: another run or another program holds it"
      :unfinished(folder, owner) => {
        path = "{folder.trim_suffix("/")}/{journal.file_name}"
        "a run on {folder} is unfinished, so repeat it with the same options. {path} belongs to user {owner}, and you may remove it if that user began no run there, or if apply there calls it damaged"
      }
      :other_list(folder) => {
        path = "{folder.trim_suffix("/")}/{boundary_list.file_name}"
        "{path} holds saved boundaries, so give its folder as ROOT, or forget them first"
      }
    }
  }
}

// Locks the root for this run alone, and shares a lock on each folder above it. So two runs meet at
// the higher root if one holds the other, and otherwise don't get in each other's way.
pub fn lock(root: io.Folder, path: Path) -> List<io.Lock> {
  // A folder above the root is only opened to be locked.
  claim never uses files except [
    folders_above,
    io.Folder.open_to_read,
    io.Folder.lock,
    io.real_path,
  ]

  var locks = List<io.Lock>()
  locks.push(root.lock(0s)) catch io.Error { reason: :busy, .. } { fail Overlap.locked(root.name) }
  for above in folders_above(path) {
    locks.push(io.Folder.open_to_read(above).lock(0s, shared: true)) catch failure {
      if failure.reason is :busy { fail Overlap.locked(io.real_path(above)) }

      // A run shouldn't need more rights above its root than to pass through.
      if failure.reason is not :denied | :unsupported { fail failure }
    }
  }

  locks
}

pub fn check_none_above(path: Path, marker: Marker) {
  // It opens nothing, and asks about no name in those folders but the marker's.
  claim never uses files except [folders_above, file_details.metadata, io.real_path]
  claim before file_details.metadata(asked, _) {
    last folders_above returned folders
      and any above in folders { identical(asked, marker.path_in(above)) }
  }

  for above in folders_above(path) {
    found = file_details.metadata(marker.path_in(above), follow: false) else continue
    folder = io.real_path(above)
    fail match marker {
      :list => Overlap.other_list(folder)
      :journal => Overlap.unfinished(folder, found.user)
    }
  }
}

// Fails if a walk of the root has come to another folder's list or journal, at `path`.
pub fn check_entry(root: io.Folder, entry: WalkEntry, path: Str) {
  check_not_list(root, path)
  if entry.event is :found(kind) and kind is not :folder and Marker.journal.is_below_root(path) {
    found = file_trees.metadata_of(entry) else return
    fail Overlap.unfinished(root.name_of(names.folder_of(path)), found.user)
  }
}

fn check_not_list(root: io.Folder, path: Str) {
  if Marker.list.is_below_root(path) {
    fail Overlap.other_list(root.name_of(names.folder_of(path)))
  }
}

// Finds the lists that a survey would, for a run that has to change the folders `worked_in` before
// its survey. Those count too, though the boundaries may skip them.
pub fn check_no_list_below(root: io.Folder, boundaries: Boundaries, worked_in: [Text]) {
  for folder in names.with_folders_above(worked_in) {
    if lookup.look(root, "{folder}/{boundary_list.file_name}") is not none {
      fail Overlap.other_list(root.name_of(folder))
    }
  }

  file_trees.walk_in(root, entry => {
    path = system.decode_file_name(entry.relative_path)
    check_not_list(root, path)
    if entry.event is :found(:folder) and boundaries.needs_reading(path) { :enter } else { :skip }
  })
}

// These go by `..`, so they're where the root really is, whatever links led to it. The list ends
// early at a folder that this user can't search.
fn folders_above(path: Path) -> List<Path> {
  claim never uses files except [io.stat, io.is_same_file]

  var folders = List<Path>(), below = path
  loop {
    above: Path = "{below}/.."
    _ = io.stat("{above}/.") catch io.Error { reason: :denied, .. } { return folders }
    if io.is_same_file(above, below) { return folders }
    folders.push(above)
    below = above
  }
}
