// Switches one show's names from a file to its copy, all or none, while people may be using them.
import file_details
import io
import system { FileTime }
import ./caution { Caution, Unsafe }
import ./lookup { leads_to, look }
import ./moved_folders
import ./moves { Move, has_turned }
import ./problems { Trouble }
import ./slots { Slot }
import ./stamps { Stamp }

// An exchange gives its two files their new change times one after the other, well within this.
const longest_exchange = 1ms

// After a Trouble the move is settled: the names are back on the original, unless it's `diverged`
// or `may_be_apart`. After another failure they may be half switched, so the spares have to stay
// for `resuming`.
pub fn switch(root: io.Folder, move: Move, caution: Caution) {
  advance(root, move, caution) catch cause {
    followed = Move { ..move, slots: moved_folders.follow(root, move.slots) }
    was_undone = undo(root, followed, caution)
    if followed.may_be_apart(root, moved_folders.lost(root, followed.slots)) {
      fail Trouble.may_be_apart
    }

    match cause {
      Trouble(trouble) => fail if was_undone { trouble } else { Trouble.diverged }
      io.Error(failure) => if was_undone { fail Trouble.of(failure) } else { fail failure }
      Unsafe(refusal) => if was_undone { fail refusal.hazard.trouble } else { fail refusal }
    }
  }
}

// Checking a copy moves its access time, so call this once it's switched in. It leaves one that has
// been edited, since the modification time is set along with it.
pub fn restore_access_time(root: io.Folder, move: Move, accessed: FileTime) {
  if move.duplicate.digest is none { return }  // Only a regular file is read.
  {
    file = root.open(move.slots[0].name)
    now = file_details.metadata_of(file)
    if move.duplicate.has_version(now) and now.accessed != accessed {
      file_details.set_metadata(file, modified: now.modified, accessed: accessed)
    }
  } catch failure {
    if Trouble.of(failure) is :failed(_) and failure.reason is not :denied { fail failure }
  }
}

fn advance(root: io.Folder, move: Move, caution: Caution) {
  if not move.original.is_intact(root, move.slots) { fail Trouble.changed }

  // Until one of the user's names leads to the copy, a change to it is no edit of theirs.
  is_fresh = not move.duplicate.is_in_use(root, move.slots)
  if is_fresh and not move.duplicate.is_intact(root, move.slots) { fail Trouble.changed }
  if not turn_all(root, move.slots, move.original, move.duplicate, caution, is_fresh) {
    fail Trouble.changed
  }

  // An edit that came through one of these names a moment ago would be missing from the copy.
  if not move.original.is_intact(root, move.slots) { fail Trouble.changed }
}

// Returns whether every name is back. It leaves them if that would drop an edit of the copy.
pub fn undo(root: io.Folder, move: Move, caution: Caution) -> Bool {
  move.mend(root)
  if not move.slots.any(slot => has_turned(root, slot, move.original, move.duplicate)) {
    return true
  }

  move.duplicate.is_intact(root, move.slots)
    and turn_all(root, move.slots, move.duplicate, move.original, caution)
}

// Turns every name that it can, and returns whether that was all of them. It turns none if one
// couldn't follow, since that would unlink them. If `is_fresh`, the first has to get `to`
// unchanged.
fn turn_all(
  root: io.Folder,
  all: [Slot],
  from: Stamp,
  to: Stamp,
  caution: Caution,
  is_fresh: Bool = false,
) -> Bool {
  waiting = all.filter(slot => leads_to(root, slot.name, from.version.inode))
  if not waiting.all(slot => slot.offers(root, to.version.inode)) { return false }
  if waiting.first() is some(slot)
      and caution.is_blind_to_writers(root, slot.name)
      and look(root, slot.name)?.kind == :file {
    fail Unsafe { path: root.name_of(slot.name), hazard: :unseen_writers }
  }

  var turned = 0
  for slot in all {
    if turn(root, slot, from, to, caution, is_fresh and turned == 0) { turned += 1 }
  }

  turned == all.size
}

// Either name's file can change between the last look and the exchange, so this looks again. The
// exchange sets the change times of both files, so a later time on one of them shows a later
// change.
fn turn(
  root: io.Folder,
  slot: Slot,
  from: Stamp,
  to: Stamp,
  caution: Caution,
  is_fresh: Bool,
) -> Bool {
  is_ready =
    leads_to(root, slot.spare(), to.version.inode) and leads_to(root, slot.name, from.version.inode)
  if not is_ready { return has_turned(root, slot, from, to) }

  slot.exchange(root, caution)
  displaced = look(root, slot.spare()) else return false
  given = look(root, slot.name) else return displaced.inode == from.version.inode
  if displaced.inode != from.version.inode {
    // If an editor saved a new file under the name just before the exchange, give that back.
    was_displaced = displaced.changed.moment() - given.changed.moment() < longest_exchange
    if was_displaced and given.inode == to.version.inode { slot.exchange(root, caution) }
    return false
  }

  if not caution.checks_given_file or given.changed > displaced.changed { return true }

  // A new link doesn't count. It may be the user's, and going back would leave it on the copy.
  is_right = given.inode == to.version.inode
    and (not is_fresh or (to.has_version(given) and to.has_digest(root, slot.name)))

  // A change that came while it was being read is the user's.
  if is_right or look(root, slot.name)?.changed != given.changed { return true }
  slot.exchange(root, caution)
  fail Trouble.changed
}
