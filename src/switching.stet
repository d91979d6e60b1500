// Switches one show's names from a file to its copy, all or none, while people may be using them.
import file_details
import io
import system { FileTime }
import ./caution { Caution, Unsafe }
import ./moved_folders
import ./moves { Move }
import ./problems { Trouble }
import ./turning { Course, Standing, turn_all }

// After a Trouble the move is settled: the names are back on the original, unless it's `diverged`
// or `may_be_apart`. After another failure they may be half switched, so the spares have to stay
// for `resuming`.
pub fn switch(root: io.Folder, move: Move, caution: Caution) {
  advance(root, move, caution) catch cause {
    followed = Move { ..move, slots: moved_folders.follow(root, move.slots) }
    was_undone = undo(root, followed, caution)
    if followed.may_be_apart(root, moved_folders.lost(root, followed.slots)) {
      fail Trouble.may_be_apart
    }

    match cause {
      Trouble(trouble) => fail if was_undone { trouble } else { Trouble.diverged }
      io.Error(failure) => if was_undone { fail Trouble.of(failure) } else { fail failure }
      Unsafe(refusal) => if was_undone { fail refusal.hazard.trouble } else { fail refusal }
    }
  }
}

fn advance(root: io.Folder, move: Move, caution: Caution) {
  if not move.original.is_intact(root, move.slots) { fail Trouble.changed }

  standing: Standing = if move.duplicate.is_in_use(root, move.slots) { :in_use } else { :hidden }
  if standing is :hidden and not move.duplicate.is_intact(root, move.slots) { fail Trouble.changed }

  forward = Course { from: move.original, to: move.duplicate, standing }
  if not turn_all(root, move.slots, forward, caution) { fail Trouble.changed }

  // An edit that came through one of these names a moment ago would be missing from the copy.
  if not move.original.is_intact(root, move.slots) { fail Trouble.changed }
}

// Returns whether every name is back. It leaves them if that would drop an edit of the copy.
pub fn undo(root: io.Folder, move: Move, caution: Caution) -> Bool {
  move.mend(root)
  if not move.has_begun(root) { return true }

  back = Course { from: move.duplicate, to: move.original, standing: :in_use }
  move.duplicate.is_intact(root, move.slots) and turn_all(root, move.slots, back, caution)
}

// Checking a copy moves its access time, so call this once it's switched in. It leaves one that has
// been edited, since the modification time is set along with it.
pub fn restore_access_time(root: io.Folder, move: Move, accessed: FileTime) {
  if move.duplicate.digest is none { return }  // Only a regular file is read.
  {
    file = root.open(move.slots[0].name)
    now = file_details.metadata_of(file)
    if move.duplicate.has_version(now) and now.accessed != accessed {
      file_details.set_metadata(file, modified: now.modified, accessed: accessed)
    }
  } catch failure {
    if Trouble.of(failure) is :failed(_) and failure.reason is not :denied { fail failure }
  }
}
