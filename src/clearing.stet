// Removes a run's hidden files, once nothing needs them.
import io
import ./copying
import ./journal { Journal }
import ./lookup { look }
import ./moved_folders
import ./moves { Move }
import ./problems { Problem }
import ./slots { Slot }
import ./syncing

// Removes the journal's hidden files, and then the journal. Every move has to be settled first.
pub fn finish(root: io.Folder, recorded: Journal, edit warnings: List<Problem>) {
  cleared = wherever_they_move(root, recorded.slots(), found => {
    now = recorded.with_slots(found)
    for slot in now.drafts { copying.remove_copy(root, slot.spare()) }
    for move in now.moves {
      // Settling it may have missed its names, if their folder moved just then.
      if move.is_apart(root) { problems.warn(edit warnings, move.problem(:diverged)) }
      for kept in remove_spares(root, move) { problems.warn(edit warnings, kept) }
    }
  })

  report_lost_folders(root, cleared, edit warnings)
  journal.remove(root)
}

// Removes copies that no name will be switched to, however far they got.
pub fn discard_drafts(root: io.Folder, drafts: [Slot], edit warnings: List<Problem>) {
  cleared = wherever_they_move(root, drafts, found => {
    for slot in found { copying.remove_copy(root, slot.spare()) }
  })

  report_lost_folders(root, cleared, edit warnings)
}

// Has `remove` clear the slots durably, and again each time that someone has moved one of their
// folders meanwhile. Returns them as they were last named.
fn wherever_they_move(
  root: io.Folder,
  take slots: List<Slot>,
  remove: fn([Slot]) fails io.Error,
) -> List<Slot> {
  loop {
    // Otherwise a power cut could undo a switch, and yet keep the removal of its spare.
    syncing.sync_folders(root, slots)
    remove(slots)
    syncing.sync_folders(root, slots)

    followed = moved_folders.follow(root, slots)
    if followed == slots { return slots }
    slots = followed
  }
}

// Nothing tells a folder that has left the root from one that was removed, so either is reported.
fn report_lost_folders(root: io.Folder, slots: [Slot], edit warnings: List<Problem>) {
  for folder in moved_folders.lost(root, slots) {
    problems.warn(edit warnings, Problem { paths: [folder], trouble: :lost_folder })
  }
}

// Removes a settled move's spares, and returns those that it keeps because they may hold an edit.
fn remove_spares(root: io.Folder, move: Move) -> List<Problem> {
  var kept = List<Problem>()
  for slot in move.slots {
    for path in [slot.aside(), slot.spare()] {
      file = look(root, path) else continue
      if move.stamp_for(file) is some(stamp) and (file.links > 1 or stamp.is_intact(root, [slot])) {
        root.remove(path, durable: false)
      } else if look(root, path) is not none {  // Its folder may just have moved.
        kept.push(Problem { paths: [path], trouble: :stranded(slot.name) })
      }
    }
  }

  kept
}
