// A name is switched by exchanging it with a hidden spare name beside it. Before that the spare
// leads to the copy, and afterward to the original, so the switch can be undone.
import file_details
import file_trees
import io
import system
import unix { Metadata }
import ./hidden_names
import ./lookup { leads_to, look }
import ./names

type Tag = Int where it >= 0

// The tag is random, so that the spare can't be the name of anyone's file.
pub data Slot { name: Text, tag: Tag, folder_inode: Int? = none }

pub fn Slot.new(root: io.Folder, name: Str) -> Slot {
  Slot {
    name,
    tag: Random.below(Int.max_value()),
    folder_inode: look(root, names.folder_of(name))?.inode,
  }
}

pub fn Slot.spare_name(self) -> Text { hidden_names.spare(@tag) }
pub fn Slot.spare(self) -> Text { names.beside(@name, @spare_name()) }
pub fn Slot.aside(self) -> Text { hidden_names.aside(@spare()) }

// The disk can't exchange two names in one step, and people may be working. Nothing was changed.
pub data CannotExchange { path: Text }

// The user only sees this for a move that's half done. For any other, it becomes a Trouble.
pub CannotExchange is Shown {
  fn text(self) -> LogLine {
    "settling the interrupted run would switch {@path}, on a disk that can't exchange two names, so its journal is kept: when nobody is working, repeat it with --nobody-working"
  }
}

// After a failure, call `mend` before you look at the slot again.
pub fn Slot.exchange(self, root: io.Folder, nobody_working: Bool) {
  // The folder is opened just once, in case another takes its place meanwhile.
  root.with_parent(@name, (folder, name) => {
    here = Slot { ..self, name }
    if folder.swap(here.spare(), name, durable: false) { return }

    // Some disks, such as NFS, can't do it in one step. The name is still there throughout, but
    // a save, a removal or a rename that came between these steps would be undone.
    if not nobody_working { fail CannotExchange { path: root.name_of(@name) } }
    if look(folder, here.spare()) is none { fail folder.error(here.spare(), :missing) }
    file_details.make_hard_link_in(folder, name, here.aside())
    folder.rename(here.spare(), name)
    folder.rename(here.aside(), here.spare())
  })
}

pub fn Slot.needs_mending(self, root: io.Folder) -> Bool { look(root, @aside()) is not none }

// Whether an exchange would give the name this file.
pub fn Slot.offers(self, root: io.Folder, inode: Int) -> Bool {
  leads_to(root, @spare(), inode) and not @needs_mending(root)
}

// Finishes or undoes an exchange that stopped between its steps. It leaves a file that isn't one of
// ours, or has no other name.
pub fn Slot.mend(self, root: io.Folder, is_ours: fn(Metadata) -> Bool) {
  file = look(root, @aside()) else return
  if not is_ours(file) { return }
  if look(root, @spare()) is none { return root.rename(@aside(), @spare()) }
  if file.links > 1 { root.remove(@aside()) }
}

// Whether its folder has gone from its path, which another may have now.
pub fn Slot.has_lost_folder(self, root: io.Folder) -> Bool {
  @folder_inode is some(inode) and not leads_to(root, names.folder_of(@name), inode)
}

// A spare that's missing may just have been removed, or not made yet.
fn Slot.may_have_moved(self, root: io.Folder) -> Bool {
  look(root, @spare()) is none and (look(root, @name) is none or @has_lost_folder(root))
}

// Returns the slots as they're named now. If someone has moved a slot's folder, it's found again by
// a temporary file. A clone of that folder has the same file, but another inode.
pub fn follow_moves(root: io.Folder, take slots: List<Slot>) -> List<Slot> {
  find_again(root, slots, (slot, folder) => {
    slot.folder_inode is none or slot.folder_inode == look(root, folder)?.inode
  })
}

// Puts each lost slot in the first folder that has a temporary file of its, and that it
// `may_be_in`.
pub fn find_again(
  root: io.Folder,
  take slots: List<Slot>,
  may_be_in: fn(Slot, Str) -> Bool fails io.Error,
) -> List<Slot> {
  var lost = Map<Text, Int>()
  for index, slot in slots {
    if slot.may_have_moved(root) { lost[slot.spare_name()] = index }
  }

  if lost.is_empty() { return slots }
  file_trees.walk_in(root, entry => {
    path = system.decode_file_name(entry.relative_path)
    spare_name = hidden_names.spare_of(names.last_of(path))
    if lost.get(spare_name) is some(index) and may_be_in(slots[index], names.folder_of(path)) {
      _ = lost.swap_remove(spare_name)
      slots[index].name = names.beside(path, names.last_of(slots[index].name))
      slots[index].folder_inode = look(root, names.folder_of(path))?.inode
    }

    if lost.is_empty() { :stop } else { :enter }
  })

  slots
}

// Returns the slots with the inodes that their folders have now, where a spare shows that it's the
// same folder. They all change if the whole shop is cloned, or moved to another disk.
pub fn renumbered(root: io.Folder, take slots: List<Slot>) -> List<Slot> {
  in_place = folders_of(slots.filter(slot => look(root, slot.spare()) is not none))
  inodes = Map.of(in_place, folder => (folder, look(root, folder)?.inode))
  for edit slot in slots {
    if inodes.get(names.folder_of(slot.name)) is some(some(inode)) { slot.folder_inode = inode }
  }

  slots
}

// The slots' folders that are nowhere in the root. One that has only moved may have no temporary
// file, so it's known by its inode, and by one of its names since a new folder can have that inode.
pub fn lost_folders(root: io.Folder, slots: [Slot]) -> Set<Text> {
  var lost = Map<Int, List<Slot>>()
  for (_, recorded), of_one_folder in slots.group_by(
    slot => (copy names.folder_of(slot.name), slot.folder_inode)
  ) {
    if recorded is some(inode) and of_one_folder[0].has_lost_folder(root) {
      lost.get_or_insert(inode, []).extend(of_one_folder)
    }
  }

  if lost.is_empty() { return Set() }
  file_trees.walk_in(root, entry => {
    :found(:folder) = entry.event else return :skip
    inode = file_trees.metadata_of(entry)?.inode else return :skip
    sought = lost.get(inode) else return :enter
    folder = system.decode_file_name(entry.relative_path)
    if sought.any(slot => look(root, "{folder}/{names.last_of(slot.name)}") is not none) {
      _ = lost.swap_remove(inode)
    }

    if lost.is_empty() { :stop } else { :enter }
  })

  Set.of(lost.values().flat_map(of_one_inode => folders_of(of_one_inode)))
}

pub fn folders_of(all: [Slot]) -> List<Text> {
  var folders = Set<Text>()
  for slot in all { folders.add(names.folder_of(slot.name)) }
  folders.keys()
}
