// Keeps a run apart from those on the folders above its root and below it. Each would take the
// other's spares for the user's files.
import io
import ./journal

pub type Overlap = at_work(Text) | unfinished(Text)

pub Overlap is Shown {
  fn text(self) -> LogLine {
    match self {
      :at_work(folder) => "another run is at work in, above or below {folder}"
      :unfinished(folder) => "a run on {folder} is unfinished (it left .unpick-journal), so repeat it with the same options"
    }
  }
}

// Locks the root for this run alone, and shares a lock on each folder above it. So two runs meet at
// the higher root if one holds the other, and otherwise don't get in each other's way.
pub fn lock(root: io.Folder, path: Path) -> List<io.Lock> {
  var locks = List<io.Lock>()
  {
    locks.push(root.lock(0s))
    for above in folders_above(path) {
      // A run shouldn't need more rights above its root than to pass through.
      locks.push(io.Folder.open_to_read(above).lock(0s, shared: true)) catch io.Error {
        reason: :denied | :unsupported,
        ..,
      } {}
    }
  } catch io.Error { reason: :busy, .. } {
    fail Overlap.at_work(root.name)
  }

  locks
}

// Only the run that a journal belongs to can settle it. The survey finds any that's below the root.
pub fn check_none_unfinished_above(path: Path) {
  for above in folders_above(path) {
    if io.exists("{above}/{journal.file_name}") { fail Overlap.unfinished(io.real_path(above)) }
  }
}

// These go by `..`, so they're where the root really is, whatever links led to it. The list ends
// early at a folder that this user can't search.
fn folders_above(path: Path) -> List<Path> {
  var folders = List<Path>(), below = path
  loop {
    above: Path = "{below}/.."
    _ = io.stat("{above}/.") catch io.Error { reason: :denied, .. } { return folders }
    if io.is_same_file(above, below) { return folders }
    folders.push(above)
    below = above
  }
}
