// A name is switched by exchanging it with a hidden spare name beside it. Before that the spare
// leads to the copy, and afterward to the original, so the switch can be undone.
import file_details
import io
import unix { Metadata }
import ./caution { Caution, Unsafe }
import ./hidden_names
import ./lookup { leads_to, look }
import ./names

type Tag = Int where it >= 0

pub data Slot {
  name: Text,
  tag: Tag,  // It's random, so that the spare can't be the name of anyone's file.
  // This tells the name's folder from a clone, or from a new one at its path. It's none in an early
  // version's journal, or if the folder had already gone. While it's none, the folder is followed
  // by its temporary files alone, and doesn't count as lost.
  folder_inode: Int? = none,
}

pub fn Slot.new(root: io.Folder, name: Str) -> Slot {
  Slot {
    name,
    tag: Random.below(Int.max_value()),
    folder_inode: look(root, names.folder_of(name))?.inode,
  }
}

pub fn Slot.spare_name(self) -> Text { hidden_names.spare(@tag) }
pub fn Slot.spare(self) -> Text { names.beside(@name, @spare_name()) }
pub fn Slot.aside(self) -> Text { hidden_names.aside(@spare()) }

// After a failure, call `mend` before you look at the slot again.
pub fn Slot.exchange(self, root: io.Folder, caution: Caution) {
  // The folder is opened just once, in case another takes its place meanwhile.
  root.with_parent(@name, (folder, name) => {
    here = Slot { ..self, name }
    if folder.swap(here.spare(), name, durable: false) { return }

    // Some disks, such as NFS, can't do it in one step. The name is still there throughout, but
    // a save, a removal or a rename that came between these steps would be undone.
    if caution.needs_one_step {
      fail Unsafe { path: root.name_of(@name), hazard: :several_steps }
    }

    if look(folder, here.spare()) is none { fail folder.error(here.spare(), :missing) }
    file_details.make_hard_link_in(folder, name, here.aside())
    folder.rename(here.spare(), name)
    folder.rename(here.aside(), here.spare())
  })
}

pub fn Slot.needs_mending(self, root: io.Folder) -> Bool { look(root, @aside()) is not none }

// Whether an exchange would give the name this file.
pub fn Slot.offers(self, root: io.Folder, inode: Int) -> Bool {
  leads_to(root, @spare(), inode) and not @needs_mending(root)
}

// Finishes or undoes an exchange that stopped between its steps. It leaves a file that isn't one of
// ours, or has no other name.
pub fn Slot.mend(self, root: io.Folder, is_ours: fn(Metadata) -> Bool) {
  file = look(root, @aside()) else return
  if not is_ours(file) { return }
  if look(root, @spare()) is none { return root.rename(@aside(), @spare()) }
  if file.links > 1 { root.remove(@aside()) }
}

pub fn folders_of(all: [Slot]) -> List<Text> {
  var folders = Set<Text>()
  for slot in all { folders.add(names.folder_of(slot.name)) }
  folders.keys()
}
