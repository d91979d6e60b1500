// Makes a faithful copy of one file, and notices if the file changes meanwhile.
import file_details
import io
import unix { Metadata }
import xxh { Xxh64 }
import ./caution { Caution }
import ./contents { Attributes, Digest, attributes_of, hash_attributes }
import ./hidden_names
import ./lookup
import ./problems { Trouble }

const chunk_bytes = 1 << 20
const hole_bytes = 4096
const set_id_bits = 0o6000
const capability_attribute = "security.capability"
const acl_attribute = "system.posix_acl_access"

// The access control list that's the same as mode 600: its version, and then the entries of the
// owner, the group and everyone else. Linux stores such a list by removing the one that was there.
const private_acl: List<u8> = concat([
  [2, 0, 0, 0],
  [0x01, 0, 6, 0, 255, 255, 255, 255],
  [0x04, 0, 0, 0, 255, 255, 255, 255],
  [0x20, 0, 0, 0, 255, 255, 255, 255],
])

// Fails unless `path` is still the file that was surveyed, and nobody is in the middle of an edit.
// This goes by the change time too, which a program can't put back.
pub fn check_unchanged(folder: io.Folder, path: Str, surveyed: Metadata) {
  if folder.is_open_for_writing(path) == true { fail Trouble.being_written }
  now = file_details.metadata_in(folder, path) else fail Trouble.changed
  if not is_unchanged(now, surveyed) { fail Trouble.changed }
}

fn is_unchanged(now: Metadata, surveyed: Metadata) -> Bool {
  // A read may change the access time, and the system's writing back may change the block count.
  Metadata { ..now, accessed: surveyed.accessed, blocks: surveyed.blocks } == surveyed
}

// A link has none. The two can differ if the system gives each new file an attribute.
pub data Digests { original: Digest? = none, duplicate: Digest? = none }

// `file` is the copy as it was when it was checked.
pub data Copy { file: Metadata, digests: Digests }

// Copies `name` to `new_name` in the same folder, without syncing. A failure may leave part of a
// copy, for `remove_copy`.
pub fn make_copy(
  folder: io.Folder,
  name: Str,
  new_name: Str,
  surveyed: Metadata,
  caution: Caution = :full,
) -> Copy {
  // A pipe could be made anew, but its ACL can't be read, and without that its mode allows more.
  if surveyed.kind is not :file | :link { fail Trouble.special_file }

  check_unchanged(folder, name, surveyed)
  var digests = Digests {}
  if surveyed.kind is :file {
    digests = copy_file(folder, name, new_name, surveyed, caution)
  } else {
    copy_link(folder, name, new_name, surveyed)
  }

  made = file_details.metadata_in(folder, new_name) else fail Trouble.changed
  if (made.mode, made.user, made.group) != (surveyed.mode, surveyed.user, surveyed.group) {
    fail Trouble.not_faithful
  }

  if (made.kind, made.size, made.modified) != (surveyed.kind, surveyed.size, surveyed.modified) {
    fail Trouble.changed
  }

  check_unchanged(folder, name, surveyed)
  Copy { file: made, digests }
}

// Removes a copy, however far it got.
pub fn remove_copy(folder: io.Folder, path: Str) {
  // Each is looked for first, since a read-only disk refuses to remove even what isn't there.
  for made in hidden_names.of_copy(path) {
    if lookup.look(folder, made) is not none { folder.remove(made, durable: false) }
  }
}

// Has `make` make a file in a private folder, where nobody else can reach it until it's finished,
// and then gives it `new_name`.
fn in_workroom<T: Owned>(
  folder: io.Folder,
  new_name: Str,
  make: fn(io.Folder) -> T fails Trouble | io.Error,
) -> T {
  workroom_name = hidden_names.workroom(new_name)
  folder.make_folders(workroom_name, mode: 0o700, durable: false)
  workroom = folder.subfolder(workroom_name)
  opened = file_details.metadata_of(workroom)
  if opened.user != Process.user() or (opened.mode & 0o077) != 0 { fail Trouble.not_faithful }

  made = make(workroom)
  workroom.rename(hidden_names.copy_name, new_name, durable: false, into: folder)
  folder.remove(workroom_name, durable: false)
  made
}

// A link can only be given an owner by its name. So it's made where nobody can put another file
// under that name and have root give it away.
fn copy_link(folder: io.Folder, name: Str, new_name: Str, surveyed: Metadata) {
  in_workroom(folder, new_name, workroom => {
    target = file_details.link_target_in(folder, name)
    if FileControl.any_link_in(target, workroom.handle, hidden_names.copy_name) is :failed(reason) {
      fail folder.error(name, reason)
    }

    set_owner(workroom, hidden_names.copy_name, surveyed)
    file_details.set_metadata(
      workroom, hidden_names.copy_name, none, surveyed.modified, surveyed.accessed,
    )
  })
}

// A regular file that's open to be copied.
data Source { file: io.File, surveyed: Metadata, attributes: Attributes, may_be_written: Bool }

fn Source.is_privileged(self) -> Bool {
  (@surveyed.mode & set_id_bits) != 0 or @attributes.has(capability_attribute)
}

fn copy_file(
  folder: io.Folder,
  name: Str,
  new_name: Str,
  surveyed: Metadata,
  caution: Caution,
) -> Digests {
  file = folder.open(name)
  if not is_unchanged(file_details.metadata_of(file), surveyed) { fail Trouble.changed }
  attributes = attributes_of(file)
  may_be_written = caution.is_blind_to_writers(folder, name)
  source = Source { file, surveyed, attributes, may_be_written }
  if not source.is_privileged() { return write_copy(source, folder, new_name) }

  // A write clears privileges, but only those that the file has by then. So its owner mustn't reach
  // the copy any sooner.
  in_workroom(folder, new_name, workroom => write_copy(source, workroom, hidden_names.copy_name))
}

fn write_copy(source: Source, folder: io.Folder, new_name: Str) -> Digests {
  target = folder.create_new(new_name, replacing: none, mode: 0o600)
  set_owner(target, "", source.surveyed)

  // The switch would refuse such a file. This comes after the troubles that no option gets past.
  if source.may_be_written { fail Trouble.may_be_written }

  copy_bytes(source.file, target, source.surveyed)
  written = file_details.metadata_of(target)
  bytes = hash_if_same(source.file, target, source.surveyed.size) else fail Trouble.changed
  if source.is_privileged() {
    grant_privileges(source, target, written, bytes)
  } else {
    copy_metadata(source, target)
  }

  // The system may add attributes of its own, but none of the kinds that users set.
  attributes = attributes_of(target)
  if set_by_users(attributes) != set_by_users(source.attributes) { fail Trouble.not_faithful }

  target.close()
  Digests {
    original: Digest { bytes, attributes: hash_attributes(source.attributes) },
    duplicate: Digest { bytes, attributes: hash_attributes(attributes) },
  }
}

fn set_by_users(take attributes: Attributes) -> Attributes {
  attributes.retain((name, _) => name.starts_with("user.") or name == acl_attribute)
  attributes
}

// This comes after the bytes, since a write clears capabilities and the set-ID bits.
fn copy_metadata(source: Source, target: io.File) {
  copy_attributes(source.attributes, target)
  Metadata { mode, modified, accessed, .. } = source.surveyed
  file_details.set_metadata(target, mode: mode, modified: modified, accessed: accessed)
}

// Privileges only go to the bytes that had them. The run's own user can enter the workroom, even
// from a program that has fewer rights, so they're taken away again if a write has slipped in.
fn grant_privileges(source: Source, target: io.File, written: Metadata, bytes: u64) {
  if not is_unchanged(file_details.metadata_of(source.file), source.surveyed)
      or not is_unchanged(file_details.metadata_of(target), written) {
    fail Trouble.changed
  }

  {
    copy_metadata(source, target)
    if Digest.of(target).bytes != bytes { fail Trouble.changed }
  } catch failure {
    // Setting the owner clears capabilities.
    file_details.set_metadata(target, mode: 0o600, user: source.surveyed.user)
    fail failure
  }
}

fn set_owner(at: any file_details.Opened, path: Str, like: Metadata) {
  file_details.set_metadata(
    at,
    path,
    user: like.user,
    group: like.group,
  ) catch io.Error { reason: :denied, .. } {
    fail Trouble.not_faithful
  }
}

fn copy_bytes(source: io.File, target: io.File, surveyed: Metadata) {
  is_sparse = surveyed.blocks * 512 < surveyed.size
  var buffer = List.filled(min(surveyed.size, chunk_bytes), u8(0))
  for at in 0..surveyed.size by chunk_bytes {
    size = min(surveyed.size - at, chunk_bytes)
    if source.read_at(at, edit buffer[..size]) < size { fail Trouble.changed }
    if is_sparse {
      write_with_holes(target, at, buffer[..size])
    } else {
      target.write_at(at, buffer[..size])
    }
  }

  if is_sparse { target.resize(surveyed.size) }
}

// Writes each run of blocks that aren't all zeros.
fn write_with_holes(target: io.File, at: Int, bytes: [u8]) {
  zeros = [u8(0); hole_bytes]
  var run_start = 0
  for start in 0..bytes.size by hole_bytes {
    end = min(start + hole_bytes, bytes.size)
    if bytes[start..end] != zeros[..end - start] { continue }
    if run_start < start { target.write_at(at + run_start, bytes[run_start..start]) }
    run_start = end
  }

  if run_start < bytes.size { target.write_at(at + run_start, bytes[run_start..]) }
}

// Reading both again catches a write that left the times alone, as one through a mapping can.
fn hash_if_same(source: io.File, target: io.File, size: Int) -> u64? {
  var hash = Xxh64.new()
  var expected = List.filled(min(size, chunk_bytes), u8(0))
  var found = List.filled(expected.size, u8(0))
  for at in 0..size by chunk_bytes {
    count = source.read_at(at, edit expected)
    if target.read_at(at, edit found) != count or expected[..count] != found[..count] {
      return none
    }

    hash.add(expected[..count])
  }

  hash.digest()
}

fn copy_attributes(wanted: Attributes, target: io.File) {
  inherited = attributes_of(target)
  for name, value in wanted {
    if name != acl_attribute and inherited.get(name) != value { set_attribute(target, name, value) }
  }

  // This comes last, since it may take away our right to set the others.
  if wanted.get(acl_attribute) is some(entries) {
    set_attribute(target, acl_attribute, entries)
  } else if inherited.has(acl_attribute) {
    set_attribute(target, acl_attribute, private_acl)
  }
}

fn set_attribute(file: io.File, name: Str, value: [u8]) {
  match FileControl.set_attribute(file.handle, name, value) {
    :done => {}
    :failed(:denied) => fail Trouble.not_faithful
    :failed(reason) => fail file.error(reason)
  }
}
