// Helpers that build and inspect a tree in the folder `shop`, on a fake disk.
import file_details
import io
import unix { Metadata }
import ./boundaries { Boundaries }
import ./contents { Digest }
import ./journal { Journal }
import ./moves { Move }
import ./names
import ./slots { Slot }
import ./stamps { Stamp }

pub fn root() -> io.Folder { io.Folder.open_or_create("shop") }

// Each folder directly in the root is a show.
pub fn top_level_shows() -> Boundaries { Boundaries { show_parents: Set.of([""]) } }

// Makes one file with all of these names, which have spaces between them.
pub fn add_file(paths: Str, contents: [u8], mode: Int = 0o644) {
  shop = root()
  all = paths.words().list()
  for path in all {
    if path.contains("/") { shop.make_folders(names.folder_of(path)) }
  }

  shop.save(all[0], contents)
  file_details.set_metadata(shop, all[0], mode: mode)
  for path in all[1..] { file_details.make_hard_link_in(shop, all[0], path) }
  shop.sync_tree()
}

pub fn metadata(path: Str) -> Metadata {
  file_details.metadata_in(root(), path) else panic("{path} is missing")
}

// Every file in the tree, as its names and then its contents: "a/cape b/cape=silk".
pub fn files() -> List<Text> {
  shop = root()
  entries = shop.walk(enter: _ => true).filter(entry => entry.stat.kind is :file)
  entries.group_by(entry => entry.stat.inode).map((_, group) => {
    "{group.map(entry => entry.name).join(" ")}={shop.read(group[0].name).utf8_lossy()}"
  })
}

// Changes the first bytes of a file in place, so that all of its names see the edit.
pub fn overwrite(path: Str, text: Str) {
  file = root().open_to_write(path, create: false)
  file.write_at(0, text)
  file.sync()
}

// Puts the modification time back afterward, as `cp -p` and some editors do.
pub fn overwrite_keeping_time(path: Str, text: Str) {
  modified = metadata(path).modified
  overwrite(path, text)
  file_details.set_metadata(root(), path, modified: modified)
  root().sync(path)
}

// Gives the file an extended attribute.
pub fn label(path: Str) {
  file = root().open_to_write(path, create: false)
  expect FileControl.set_attribute(file.handle, "user.label", "fitted") is :done
  file.sync()
}

pub fn has_label(path: Str) -> Bool {
  FileInfo.get_attribute(root().open(path).handle, "user.label") is :ok(_)
}

pub const x = Slot { name: "b/x", tag: 1 }
pub const y = Slot { name: "b/y", tag: 2 }

pub fn stamp_of(path: Str) -> Stamp { Stamp.of(metadata(path), Digest.of(root().open(path))) }

// A move of these slots from a/x, whose copy is ready.
pub fn stage(slots: [Slot]) -> Move {
  add_file(slots.map(slot => slot.spare()).join(" "), root().read("a/x"))
  Move { original: stamp_of("a/x"), duplicate: stamp_of(slots[0].spare()), slots }
}

// Makes the file "a/x b/x b/y", and stages a move of show b's two names.
pub fn staged() -> Move {
  add_file("a/x b/x b/y", "wool")
  stage([x, y])
}

// Leaves the tree as a kill would, once `count` of the move's names had been switched.
pub fn kill_after(count: Int, move: Move) {
  journal.save(root(), Journal { moves: [move] })
  for slot in move.slots[..count] { slot.exchange(root(), caution: :full) }
}

pub fn chmod(path: Str, mode: Int) {
  file_details.set_metadata(root(), path, mode: mode)
  root().sync(path)
}
