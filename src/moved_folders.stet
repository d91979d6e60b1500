// Finds the slots whose folders people have moved. Use these in this order:
// - `refresh_inodes`, once, on slots that were read from a journal.
// - `follow`, whenever a folder may have been renamed, during a run or after a crash.
// - `follow_names`, only after a crash, when people have had time to move a folder's contents.
// - `lost`, last, for the folders that still can't be found and have to be reported.
import file_trees
import io
import system
import ./boundaries { Boundaries }
import ./hidden_names
import ./lookup { leads_to, look }
import ./names
import ./slots { Slot, folders_of }

// Returns the slots with the inodes that their folders have now, where a spare shows that it's the
// same folder. They all change if the whole shop is cloned, or moved to another disk.
pub fn refresh_inodes(root: io.Folder, take slots: List<Slot>) -> List<Slot> {
  in_place = folders_of(slots.filter(slot => look(root, slot.spare()) is not none))
  inodes = Map.of(in_place, folder => (folder, look(root, folder)?.inode))
  for edit slot in slots {
    if inodes.get(names.folder_of(slot.name)) is some(some(inode)) { slot.folder_inode = inode }
  }

  slots
}

// Returns the slots as they're named now. If someone has moved a slot's folder, it's found again by
// a temporary file. A clone of that folder has the same file, but another inode.
pub fn follow(root: io.Folder, take slots: List<Slot>) -> List<Slot> {
  find_again(root, slots, (slot, folder) => {
    slot.folder_inode is none or slot.folder_inode == look(root, folder)?.inode
  })
}

// Returns the slots as they're named now, where a name has gone to another folder along with its
// spare. In another show, that's a clone.
pub fn follow_names(root: io.Folder, take slots: List<Slot>, boundaries: Boundaries) -> List<Slot> {
  find_again(root, slots, (slot, folder) => {
    boundaries.area_of(folder) == boundaries.area_of(names.folder_of(slot.name))
  })
}

// The slots' folders that are nowhere in the root. One that has only moved may have no temporary
// file, so it's known by its inode, and by one of its names since a new folder can have that inode.
pub fn lost(root: io.Folder, slots: [Slot]) -> Set<Text> {
  var missing = Map<Int, List<Slot>>()
  for (_, recorded), of_one_folder in slots.group_by(
    slot => (copy names.folder_of(slot.name), slot.folder_inode)
  ) {
    if recorded is some(inode) and has_left_its_path(root, of_one_folder[0]) {
      missing.get_or_insert(inode, []).extend(of_one_folder)
    }
  }

  if missing.is_empty() { return Set() }
  file_trees.walk_in(root, entry => {
    :found(:folder) = entry.event else return :skip
    inode = file_trees.metadata_of(entry)?.inode else return :skip
    sought = missing.get(inode) else return :enter
    folder = system.decode_file_name(entry.relative_path)
    if sought.any(slot => look(root, "{folder}/{names.last_of(slot.name)}") is not none) {
      _ = missing.swap_remove(inode)
    }

    if missing.is_empty() { :stop } else { :enter }
  })

  Set.of(missing.values().flat_map(of_one_inode => folders_of(of_one_inode)))
}

// Whether the slot's folder has gone from its path, which another may have now. It may only have
// moved.
pub fn has_left_its_path(root: io.Folder, slot: Slot) -> Bool {
  slot.folder_inode is some(inode) and not leads_to(root, names.folder_of(slot.name), inode)
}

// Puts each slot that may have moved in the first folder that has a temporary file of its, and that
// it `may_be_in`.
fn find_again(
  root: io.Folder,
  take slots: List<Slot>,
  may_be_in: fn(Slot, Str) -> Bool fails io.Error,
) -> List<Slot> {
  var missing = Map<Text, Int>()
  for index, slot in slots {
    if may_have_moved(root, slot) { missing[slot.spare_name()] = index }
  }

  if missing.is_empty() { return slots }
  file_trees.walk_in(root, entry => {
    path = system.decode_file_name(entry.relative_path)
    spare_name = hidden_names.spare_of(names.last_of(path))
    if missing.get(spare_name) is some(index) and may_be_in(slots[index], names.folder_of(path)) {
      _ = missing.swap_remove(spare_name)
      slots[index].name = names.beside(path, names.last_of(slots[index].name))
      slots[index].folder_inode = look(root, names.folder_of(path))?.inode
    }

    if missing.is_empty() { :stop } else { :enter }
  })

  slots
}

// A spare that's missing may just have been removed, or not made yet.
fn may_have_moved(root: io.Folder, slot: Slot) -> Bool {
  look(root, slot.spare()) is none
    and (look(root, slot.name) is none or has_left_its_path(root, slot))
}
