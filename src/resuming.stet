// Settles one move that a crash or a failure interrupted.
import io
import ./caution { Caution }
import ./lookup { leads_to, look }
import ./moves { Move }
import ./problems { Trouble }
import ./slots { Slot }
import ./stamps { Stamp }
import ./switching

// Settles a move that was interrupted, once its slots are mended. One that hadn't begun is left for
// a new survey. One that's half done is taken back, unless it `may_finish`.
//
// A spare that's neither the original nor the copy may be a save that `switching` was about to give
// back. But it may be anyone's file, so it stays where it is.
pub fn resume(root: io.Folder, move: Move, caution: Caution, may_finish: fn(Move) -> Bool) {
  if move.is_half_done(root) {
    // A new file can have the inode number of one that has gone since the crash.
    if not [move.original, move.duplicate].all(stamp => is_known(root, move.slots, stamp)) {
      fail Trouble.diverged
    }

    if may_finish(move) { return switching.switch(root, move, caution) }
    return take_back(root, move, caution)
  }

  // The crash may have come before the switch looked for a last edit. Nothing tells such an edit
  // from one that another show has made since, so undoing the move could leak that one.
  has_spare = move.slots.any(slot => leads_to(root, slot.spare(), move.original.version.inode))
  if has_spare and not move.original.is_intact(root, move.slots) { fail Trouble.may_lack_edit }
}

// Whether settling a move that was interrupted may give one of its names another file.
pub fn may_switch(root: io.Folder, move: Move) -> Bool {
  move.slots.any(slot => slot.needs_mending(root)) or move.is_half_done(root)
}

// Whether the file is as it was stamped, or one of the user's names vouches for it as it is now.
fn is_known(root: io.Folder, among: [Slot], stamp: Stamp) -> Bool {
  stamp.is_in_use(root, among) or stamp.is_intact(root, among)
}

// Undoes a move only if all of the copy's names can go back, so that it unlinks no two names.
fn take_back(root: io.Folder, move: Move, caution: Caution) {
  (original, duplicate) = (move.original.version.inode, move.duplicate.version.inode)
  within_reach = move.slots
    .map(slot => if leads_to(root, slot.spare(), original) { slot.name } else { slot.spare() })
    .filter_map(path => look(root, path))
    .filter(file => file.inode == duplicate)
  if within_reach.first()?.links != within_reach.size { fail Trouble.diverged }

  // A name that has been removed or saved over can't go back, and needn't.
  _ = switching.undo(root, move, caution)
  if move.slots.any(slot => leads_to(root, slot.name, duplicate)) { fail Trouble.diverged }
}
