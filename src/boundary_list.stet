// The file in which a shop keeps its boundaries. It has their size and their hash, and then their
// bytes, since damage could otherwise turn one folder's name into another's.
import bytes
import file_details
import io
import xxh
import ./boundaries { Boundaries }
import ./lookup

pub const file_name = ".unpick-boundaries"

const header_bytes = 16
const draft_extension = ".saving~"

pub data DamagedList { path: Text }

pub DamagedList is Shown {
  fn text(self) -> LogLine {
    "{@path} is damaged or isn't a plain file, so restore it, or remove it and remember the boundaries again"
  }
}

pub fn load(root: io.Folder) -> Boundaries? {
  // Whatever has the list's name is never taken for no list, or for an empty one.
  claim if succeeds and result is none { lookup.look(path: file_name) returned none }
  claim if succeeds and result is some(list) { not list.is_empty() }

  found = try lookup.look(root, file_name)
  damaged = DamagedList { path: root.name_of(file_name) }
  if found.kind is not :file { fail damaged }

  saved = decode(root.open(file_name)) else fail damaged
  if saved.is_empty() or not saved.declared().all(is_below_root) { fail damaged }
  saved
}

fn is_below_root(folder: Str) -> Bool {
  folder.is_empty() or folder.split('/').all(name => name is not "" | "." | "..")
}

fn encode(list: Boundaries) -> List<u8> {
  body = bytes.encode(list)
  concat([u64(body.size).be_bytes(), xxh.xxh64(body).be_bytes(), body])
}

fn decode(file: io.File) -> Boundaries? {
  header = try file.read_exact(0, header_bytes)
  size = try Size.of(file.size() - header_bytes)
  if header.be64(0) != u64(size) { return none }

  body = try file.read_exact(header_bytes, size)
  if header.be64(8) != xxh.xxh64(body) { return none }
  bytes.try_decode<Boundaries>(body)
}

// Replaces the list durably, or removes it if `list` is empty. The root has to be locked.
pub fn save(root: io.Folder, list: Boundaries) {
  // It touches only the list and its drafts.
  claim never uses files except [
    files.read,
    io.Folder.create_new,
    io.Folder.remove,
    io.Folder.rename,
    io.File.write_at,
    io.File.sync,
    file_details.set_metadata,
  ]
  claim before io.Folder.create_new(_, created, _, _, _) { created.starts_with(file_name) }
  claim before io.Folder.remove(_, removed, durable) { removed.starts_with(file_name) and durable }
  claim before io.Folder.rename(_, from, to, _, _) {
    from.starts_with(file_name) and to == file_name
  }

  claim before io.Folder.rename(_, _, _, durable, _) { durable and io.File.sync returned _ }

  for name in root.list_names() {
    if name.starts_with(file_name) and name.ends_with(draft_extension) { root.remove(name) }
  }

  if list.is_empty() { return root.remove(file_name) }

  // `Folder.save` would follow the umask, and refuse to replace a colleague's list.
  draft = "{file_name}.{Random.below(Int.max_value()).hex(16)}{draft_extension}"
  file = root.create_new(draft, replacing: none, mode: 0o600)
  {
    file.write_at(0, encode(list))
    file_details.set_metadata(file, mode: 0o644)
    file.sync()
    root.rename(draft, file_name)
  } catch failure {
    root.remove(draft) catch _ {}  // The next save tries again.
    fail failure
  }
}
