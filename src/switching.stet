// Switches one show's names from a file to its copy, all or none, while people may be using them.
import file_details
import io
import system { FileTime }
import tasks
import unix { Metadata }
import ./contents { Digest }
import ./lookup { leads_to, look }
import ./moved_folders
import ./names
import ./problems { Problem, Trouble }
import ./slots { CannotExchange, Slot }

// An exchange gives its two files their new change times one after the other, well within this.
const longest_exchange = 1ms

// What tells one state of a file from another. It leaves out the change time, which our own renames
// move, and the device number, which can be different after a restart.
pub data Version { inode: Int, size: Int, modified: FileTime, mode: Int, user: Int, group: Int }

// Only a regular file has a digest.
pub data Stamp { version: Version, links: Int, digest: Digest? = none }

pub fn Stamp.of(file: Metadata, digest: Digest?) -> Stamp {
  Metadata { inode, size, modified, mode, user, group, links, .. } = file
  Stamp { version: Version { inode, size, modified, mode, user, group }, links, digest }
}

fn Stamp.has_version(self, file: Metadata) -> Bool { Stamp.of(file, none).version == @version }
fn Stamp.fits(self, file: Metadata) -> Bool { @has_version(file) and file.links <= @links }

// The stamps are from when the two files were known to be alike.
pub data Move { original: Stamp, duplicate: Stamp, slots: List<Slot> }

// The system can't tell whether the file is open for writing, and people may be working.
pub data CannotTell { path: Text }

// The user only sees this for a move that's half done. For any other, it becomes a Trouble.
pub CannotTell is Shown {
  fn text(self) -> LogLine {
    "settling the interrupted run would switch {@path}, and nothing tells if that's open for writing, so its journal is kept: when nobody is working, repeat it with --nobody-working"
  }
}

// After a Trouble the move is settled: the names are back on the original, unless it's `diverged`
// or `may_be_apart`. After another failure they may be half switched, so the spares have to stay
// for `resume`.
pub fn switch(root: io.Folder, move: Move, nobody_working: Bool) {
  advance(root, move, nobody_working) catch cause {
    followed = Move { ..move, slots: moved_folders.follow(root, move.slots) }
    was_undone = undo(root, followed, nobody_working)
    if followed.may_be_apart(root, moved_folders.lost(root, followed.slots)) {
      fail Trouble.may_be_apart
    }

    match cause {
      Trouble(trouble) => fail if was_undone { trouble } else { Trouble.diverged }
      io.Error(failure) => if was_undone { fail Trouble.of(failure) } else { fail failure }
      CannotExchange(refusal) => if was_undone { fail Trouble.no_exchange } else { fail refusal }
      CannotTell(refusal) => if was_undone { fail Trouble.may_be_written } else { fail refusal }
    }
  }
}

// Checking a copy moves its access time, so call this once it's switched in. It leaves one that has
// been edited, since the modification time is set along with it.
pub fn restore_access_time(root: io.Folder, move: Move, accessed: FileTime) {
  if move.duplicate.digest is none { return }  // Only a regular file is read.
  {
    file = root.open(move.slots[0].name)
    now = file_details.metadata_of(file)
    if move.duplicate.has_version(now) and now.accessed != accessed {
      file_details.set_metadata(file, modified: now.modified, accessed: accessed)
    }
  } catch failure {
    if Trouble.of(failure) is :failed(_) and failure.reason is not :denied { fail failure }
  }
}

// Settles a move that was interrupted, once its slots are mended. One that hadn't begun is left for
// a new survey. One that's half done is taken back, unless it `may_finish`.
//
// A spare that's neither the original nor the copy may be a save that `turn` was about to give
// back. But it may be anyone's file, so it stays where it is.
pub fn resume(root: io.Folder, move: Move, nobody_working: Bool, may_finish: fn(Move) -> Bool) {
  if is_half_done(root, move) {
    // A new file can have the inode number of one that has gone since the crash.
    if not [move.original, move.duplicate].all(stamp => is_known(root, move.slots, stamp)) {
      fail Trouble.diverged
    }

    if may_finish(move) { return switch(root, move, nobody_working) }
    return take_back(root, move, nobody_working)
  }

  // The crash may have come before `advance` looked for a last edit. Nothing tells such an edit
  // from one that another show has made since, so undoing the move could leak that one.
  has_spare = move.slots.any(slot => leads_to(root, slot.spare(), move.original.version.inode))
  if has_spare and not is_intact(root, move.slots, move.original) { fail Trouble.may_lack_edit }
}

// Whether settling a move that was interrupted may give one of its names another file.
pub fn may_switch_on_resume(root: io.Folder, move: Move) -> Bool {
  move.slots.any(slot => slot.needs_mending(root)) or is_half_done(root, move)
}

// Whether some of its names have gone with their spares, so that nothing tells how far it got.
pub fn Move.may_be_apart(self, root: io.Folder, lost_folders: Set<Text>) -> Bool {
  if @slots.size < 2 { return false }
  if @slots.any(slot => lost_folders.has(names.folder_of(slot.name))) { return true }

  // A name that's there without its spare shows that the move was settled, and being cleared up.
  bare = @slots.filter(
    slot => look(root, slot.spare()) is none and not moved_folders.has_left_its_path(root, slot)
  )
  not bare.is_empty() and bare.all(slot => look(root, slot.name) is none)
}

// Whether some of its names have the original, and others the copy.
pub fn Move.is_apart(self, root: io.Folder) -> Bool {
  @slots.size > 1 and is_in_use(root, @slots, @original) and is_in_use(root, @slots, @duplicate)
}

// Finishes or undoes each exchange that stopped between its steps.
pub fn Move.mend(self, root: io.Folder) {
  for slot in @slots { slot.mend(root, file => @stamp_for(file) is not none) }
}

// Whether the file is as it was stamped, or one of the user's names vouches for it as it is now.
fn is_known(root: io.Folder, among: [Slot], stamp: Stamp) -> Bool {
  is_in_use(root, among, stamp) or is_intact(root, among, stamp)
}

fn is_in_use(root: io.Folder, among: [Slot], stamp: Stamp) -> Bool {
  among.any(slot => leads_to(root, slot.name, stamp.version.inode))
}

fn is_half_done(root: io.Folder, move: Move) -> Bool {
  has_begun = move.slots.any(slot => has_turned(root, slot, move.original, move.duplicate))
  is_unfinished = move.slots.any(slot => has_turned(root, slot, move.duplicate, move.original))
  has_begun and is_unfinished
}

// Undoes a move only if all of the copy's names can go back, so that it unlinks no two names.
fn take_back(root: io.Folder, move: Move, nobody_working: Bool) {
  (original, duplicate) = (move.original.version.inode, move.duplicate.version.inode)
  within_reach = move.slots
    .map(slot => if leads_to(root, slot.spare(), original) { slot.name } else { slot.spare() })
    .filter_map(path => look(root, path))
    .filter(file => file.inode == duplicate)
  if within_reach.first()?.links != within_reach.size { fail Trouble.diverged }

  // A name that has been removed or saved over can't go back, and needn't.
  _ = undo(root, move, nobody_working)
  if move.slots.any(slot => leads_to(root, slot.name, duplicate)) { fail Trouble.diverged }
}

// Removes a settled move's spares, and reports those that it keeps because they may hold an edit.
pub fn remove_spares(root: io.Folder, move: Move) -> List<Problem> {
  var kept = List<Problem>()
  for slot in move.slots {
    for path in [slot.aside(), slot.spare()] {
      file = look(root, path) else continue
      if move.stamp_for(file) is some(stamp)
          and (file.links > 1 or is_intact(root, [slot], stamp)) {
        root.remove(path, durable: false)
      } else if look(root, path) is not none {  // Its folder may just have moved.
        kept.push(Problem { paths: [path], trouble: :stranded(slot.name) })
      }
    }
  }

  kept
}

pub fn Move.problem(self, trouble: Trouble) -> Problem {
  Problem { paths: @slots.map(slot => slot.name), trouble }
}

// Returns none if the file is neither the original nor the copy.
fn Move.stamp_for(self, file: Metadata) -> Stamp? {
  if file.kind is :folder { return none }
  for stamp in [@original, @duplicate] {
    if stamp.version.inode == file.inode { return stamp }
  }

  none
}

fn advance(root: io.Folder, move: Move, nobody_working: Bool) {
  if not is_intact(root, move.slots, move.original) { fail Trouble.changed }

  // Until one of the user's names leads to the copy, a change to it is no edit of theirs.
  is_fresh = not is_in_use(root, move.slots, move.duplicate)
  if is_fresh and not is_intact(root, move.slots, move.duplicate) { fail Trouble.changed }
  if not turn_all(root, move.slots, move.original, move.duplicate, nobody_working, is_fresh) {
    fail Trouble.changed
  }

  // An edit that came through one of these names a moment ago would be missing from the copy.
  if not is_intact(root, move.slots, move.original) { fail Trouble.changed }
}

// Returns whether every name is back. It leaves them if that would drop an edit of the copy.
fn undo(root: io.Folder, move: Move, nobody_working: Bool) -> Bool {
  move.mend(root)
  if not move.slots.any(slot => has_turned(root, slot, move.original, move.duplicate)) {
    return true
  }

  is_intact(root, move.slots, move.duplicate)
    and turn_all(root, move.slots, move.duplicate, move.original, nobody_working)
}

// Whether the file is still as it was stamped, with no new name and no writer.
fn is_intact(root: io.Folder, among: [Slot], stamp: Stamp) -> Bool {
  for slot in among {
    for path in [slot.spare(), slot.name] {
      file = look(root, path) else continue
      if file.inode != stamp.version.inode { continue }

      // The writer is asked for first, since one that has gone by then has left its mark.
      if root.is_open_for_writing(path) == true { return false }
      if not stamp.fits(file) or not has_digest(root, path, stamp) { return false }

      // The metadata has the last word, since reading a large file gives time for another change.
      return look(root, path) is some(now) and stamp.fits(now)
    }
  }

  false
}

fn has_digest(root: io.Folder, path: Str, stamp: Stamp) -> Bool {
  digest = stamp.digest else return true

  // Ctrl-C waits for this, since the move can't be settled without it.
  found = tasks.uncanceled(forever, () => Digest.of(root.open(path))) catch cause {
    if cause is io.Error(failure) and Trouble.of(failure) is :failed(_) { fail failure }
    return false
  }

  found == digest
}

fn has_turned(root: io.Folder, slot: Slot, from: Stamp, to: Stamp) -> Bool {
  leads_to(root, slot.spare(), from.version.inode) or leads_to(root, slot.name, to.version.inode)
}

// Turns every name that it can, and returns whether that was all of them. It turns none if one
// couldn't follow, since that would unlink them. If `is_fresh`, the first has to get `to`
// unchanged.
fn turn_all(
  root: io.Folder,
  all: [Slot],
  from: Stamp,
  to: Stamp,
  nobody_working: Bool,
  is_fresh: Bool = false,
) -> Bool {
  waiting = all.filter(slot => leads_to(root, slot.name, from.version.inode))
  if not waiting.all(slot => slot.offers(root, to.version.inode)) { return false }
  if not nobody_working and waiting.first() is some(slot) { check_can_tell(root, slot.name) }

  var turned = 0
  for slot in all {
    if turn(root, slot, from, to, nobody_working, is_fresh and turned == 0) { turned += 1 }
  }

  turned == all.size
}

// A writer that nobody can see would stay on the file that its name has left.
fn check_can_tell(root: io.Folder, path: Str) {
  if root.is_open_for_writing(path) is none and look(root, path)?.kind == :file {
    fail CannotTell { path: root.name_of(path) }
  }
}

// Either name's file can change between the last look and the exchange, so this looks again. The
// exchange sets the change times of both files, so a later time on one of them shows a later
// change.
fn turn(
  root: io.Folder,
  slot: Slot,
  from: Stamp,
  to: Stamp,
  nobody_working: Bool,
  is_fresh: Bool,
) -> Bool {
  is_ready =
    leads_to(root, slot.spare(), to.version.inode) and leads_to(root, slot.name, from.version.inode)
  if not is_ready { return has_turned(root, slot, from, to) }

  slot.exchange(root, nobody_working)
  displaced = look(root, slot.spare()) else return false
  given = look(root, slot.name) else return displaced.inode == from.version.inode
  if displaced.inode != from.version.inode {
    // If an editor saved a new file under the name just before the exchange, give that back.
    was_displaced = displaced.changed.moment() - given.changed.moment() < longest_exchange
    if was_displaced and given.inode == to.version.inode { slot.exchange(root, nobody_working) }
    return false
  }

  // An exchange in several steps sets the times apart, so they'd tell nothing.
  if nobody_working or given.changed > displaced.changed { return true }

  // A new link doesn't count. It may be the user's, and going back would leave it on the copy.
  is_right = given.inode == to.version.inode
    and (not is_fresh or (to.has_version(given) and has_digest(root, slot.name, to)))

  // A change that came while it was being read is the user's.
  if is_right or look(root, slot.name)?.changed != given.changed { return true }
  slot.exchange(root, nobody_working)
  fail Trouble.changed
}
