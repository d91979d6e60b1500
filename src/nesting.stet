// Keeps a run apart from those on the folders above its root and below it. Each would take the
// other's spares for the user's files.
import file_details
import io
import ./journal

// `owner` is that of the folder's journal.
pub type Overlap = locked(folder: Text) | unfinished(folder: Text, owner: Int)

pub Overlap is Shown {
  fn text(self) -> LogLine {
    match self {
      :locked(folder) => "the folder {folder} is locked: another run or another program holds it"
      :unfinished(folder, owner) => {
        path = "{folder.trim_suffix("/")}/{journal.file_name}"
        "a run on {folder} is unfinished, so repeat it with the same options. {path} belongs to user {owner}, and you may remove it if that user began no run there, or if apply there calls it damaged"
      }
    }
  }
}

// Locks the root for this run alone, and shares a lock on each folder above it. So two runs meet at
// the higher root if one holds the other, and otherwise don't get in each other's way.
pub fn lock(root: io.Folder, path: Path) -> List<io.Lock> {
  // A folder above the root is only opened to be locked.
  claim never uses files except [
    folders_above,
    io.Folder.open_to_read,
    io.Folder.lock,
    io.real_path,
  ]

  var locks = List<io.Lock>()
  locks.push(root.lock(0s)) catch io.Error { reason: :busy, .. } { fail Overlap.locked(root.name) }
  for above in folders_above(path) {
    locks.push(io.Folder.open_to_read(above).lock(0s, shared: true)) catch failure {
      if failure.reason is :busy { fail Overlap.locked(io.real_path(above)) }

      // A run shouldn't need more rights above its root than to pass through.
      if failure.reason is not :denied | :unsupported { fail failure }
    }
  }

  locks
}

// Only the run that a journal belongs to can settle it. The survey finds any that's below the root.
pub fn check_none_unfinished_above(path: Path) {
  // It opens nothing, and asks about no name in those folders but the journal's.
  claim never uses files except [folders_above, file_details.metadata, io.real_path]
  claim before file_details.metadata(asked, _) {
    last folders_above returned folders
      and any above in folders { identical(asked, journal_in(above)) }
  }

  for above in folders_above(path) {
    found = file_details.metadata(journal_in(above), follow: false) else continue
    fail Overlap.unfinished(io.real_path(above), found.user)
  }
}

fn journal_in(folder: Path) -> Path { "{folder}/{journal.file_name}" }

// These go by `..`, so they're where the root really is, whatever links led to it. The list ends
// early at a folder that this user can't search.
fn folders_above(path: Path) -> List<Path> {
  claim never uses files except [io.stat, io.is_same_file]

  var folders = List<Path>(), below = path
  loop {
    above: Path = "{below}/.."
    _ = io.stat("{above}/.") catch io.Error { reason: :denied, .. } { return folders }
    if io.is_same_file(above, below) { return folders }
    folders.push(above)
    below = above
  }
}
