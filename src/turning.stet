// Turns a move's names from one of its two files to the other, and judges what each exchange met.
import io
import unix { Metadata }
import ./caution { Caution, Unsafe }
import ./lookup { leads_to, look }
import ./moves { has_turned }
import ./problems { Trouble }
import ./slots { Slot }
import ./stamps { Stamp }

// An exchange gives its two files their new change times one after the other, well within this.
const longest_exchange = 1ms

// `standing` is that of the file `to`.
pub data Course { from: Stamp, to: Stamp, standing: Standing }

pub type Standing =
  | hidden  // None of the user's names has led to it, so a change to it is no edit of theirs.
  | in_use  // A change to it is theirs, and has to be kept.

type Outcome =
  | turned
  | missed          // The name or its spare has gone, or has another file.
  | displaced_save  // An editor saved a new file under the name just before the exchange.
  | gave_spoiled    // The spare's file was replaced or spoiled just before the exchange.

// Turns every name that it can, and returns whether that was all of them. It turns none if one
// couldn't follow, since that would unlink them.
pub fn turn_all(root: io.Folder, all: [Slot], course: Course, caution: Caution) -> Bool {
  waiting = all.filter(slot => leads_to(root, slot.name, course.from.version.inode))
  if not waiting.all(slot => slot.offers(root, course.to.version.inode)) { return false }
  if waiting.first() is some(slot)
      and caution.is_blind_to_writers(root, slot.name)
      and look(root, slot.name)?.kind == :file {
    fail Unsafe { path: root.name_of(slot.name), hazard: :unseen_writers }
  }

  var standing = course.standing, is_complete = true
  for slot in all {
    match turn(root, slot, Course { ..course, standing }, caution) {
      :turned => standing = :in_use
      :missed | :displaced_save => is_complete = false
      :gave_spoiled => fail Trouble.changed
    }
  }

  is_complete
}

// Exchanges one name, and exchanges it back if that did harm.
fn turn(root: io.Folder, slot: Slot, course: Course, caution: Caution) -> Outcome {
  is_ready = leads_to(root, slot.spare(), course.to.version.inode)
    and leads_to(root, slot.name, course.from.version.inode)
  if not is_ready {
    return if has_turned(root, slot, course.from, course.to) { :turned } else { :missed }
  }

  slot.exchange(root, caution)
  outcome = judge_exchange(root, slot, course, caution)
  if outcome is :displaced_save | :gave_spoiled { slot.exchange(root, caution) }
  outcome
}

// Either name's file can change between the last look and the exchange, so this looks again. The
// exchange sets the change times of both files, so a later time on one of them shows a later
// change.
fn judge_exchange(root: io.Folder, slot: Slot, course: Course, caution: Caution) -> Outcome {
  displaced = look(root, slot.spare()) else return :missed
  took_right_file = displaced.inode == course.from.version.inode
  given = look(root, slot.name) else return if took_right_file { :turned } else { :missed }
  if not took_right_file {
    return if is_displaced_save(displaced, given, course) { :displaced_save } else { :missed }
  }

  if not caution.checks_given_file or given.changed > displaced.changed { return :turned }
  if was_spoiled(root, slot.name, given, course) { :gave_spoiled } else { :turned }
}

// Whether the exchange took this unknown file from the name. One that came later is a stranger.
fn is_displaced_save(displaced: Metadata, given: Metadata, course: Course) -> Bool {
  displaced.changed.moment() - given.changed.moment() < longest_exchange
    and given.inode == course.to.version.inode
}

// Whether `given`, which the exchange has just put at `name`, was wrong before it got there.
fn was_spoiled(root: io.Folder, name: Str, given: Metadata, course: Course) -> Bool {
  // A new link doesn't count. It may be the user's, and going back would leave it on the copy.
  is_right = given.inode == course.to.version.inode and match course.standing {
    :hidden => course.to.has_version(given) and course.to.has_digest(root, name)
    :in_use => true
  }

  // A change that came while it was being read is the user's.
  not is_right and look(root, name)?.changed == given.changed
}
