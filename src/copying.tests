import system { FakeDisk, FileTime }
import ./shop

with Fs, Disk, FileInfo, FileControl = FakeDisk.new(), Process = unix.FakeProcess.new()

test "a copy has the same bytes, mode and time" (contents: List<u8>) {
  mode = each(0o644, 0o400, 0o6755)
  shop.add_file("cape", contents, mode)
  file_details.set_metadata(shop.root(), "cape", modified: FileTime.from_seconds(1000, 7))
  _ = make_copy(shop.root(), "cape", "new", shop.metadata("cape"))

  made = shop.metadata("new")
  expect shop.root().read("new") == contents and made.links == 1
  expect made.mode == mode and made.modified == FileTime.from_seconds(1000, 7)
}

test "a copy has the same owner and attributes" {
  shop.add_file("cape", "cape")
  expect FileControl.set_attribute(shop.root().open_to_write("cape").handle, "user.cloth", "silk")
    is :done
  file_details.chown("shop/cape", 12, 34)
  _ = make_copy(shop.root(), "cape", "new", shop.metadata("cape"))

  expect shop.metadata("new") is Metadata { user: 12, group: 34, .. }
  expect attributes_of(shop.root().open("new")) == attributes_of(shop.root().open("cape"))
  expect attributes_of(shop.root().open("new")).has("user.cloth")
}

test "a file is copied whole where it meets the end of a chunk" {
  contents = List.filled_by(chunk_bytes + each(-1, 0, 1), at => u8(at % 251))
  shop.add_file("cape", contents)
  digests = make_copy(shop.root(), "cape", "new", shop.metadata("cape")).digests
  expect shop.root().read("new") == contents

  digest = Digest.of(shop.root().open("cape"))
  expect digests == Digests { original: digest, duplicate: digest }
}

test "only blocks of zeros are left out" (has_data: [Bool; 5], trimmed: u8) {
  var bytes = List.filled(5 * hole_bytes - Int(trimmed), u8(0))
  for block, is_set in has_data {
    if is_set { bytes[block * hole_bytes + 99] = 1 }
  }

  target = shop.root().create_new("new", replacing: none)
  write_with_holes(target, 0, bytes)
  target.resize(bytes.size)
  expect target.read_all() == bytes
  expect Disk.write_at.calls.sum(call => call.args.data.size)
    <= has_data.count(is_set => is_set) * hole_bytes
}

test "a change since the survey is noticed" {
  shop.add_file("cape", "cape")
  surveyed = shop.metadata("cape")
  match each(0..4) {
    0 => shop.root().open_to_write("cape").write_at(0, "t")
    1 => file_details.chmod("shop/cape", 0o600)
    2 => file_details.make_hard_link("shop/cape", "shop/cloak")
    else => shop.root().save("cape", "cape")
  }

  expect make_copy(shop.root(), "cape", "new", surveyed) fails Trouble.changed
}

test "a file that's open for writing isn't copied" {
  shop.add_file("cape", "cape")
  _writer = shop.root().open_to_write("cape")
  expect make_copy(shop.root(), "cape", "new", shop.metadata("cape")) fails Trouble.being_written
}

test "bytes that differ are noticed" {
  shop.add_file("cape", "cape")
  shop.add_file("other", each("capo", "cap"))
  expect hash_if_same(shop.root().open("cape"), shop.root().open("other"), 4) is none
}

test "a named pipe isn't copied, or tried again if it has changed" {
  root = shop.root()
  file_details.make_pipe("shop/old", 0o640)
  surveyed = shop.metadata("old")
  if each(false, true) { file_details.chmod("shop/old", 0o600) }
  expect make_copy(root, "old", "new", surveyed) fails Trouble.special_file
  expect root.list_names() == ["old"]
}

test "a symbolic link is made anew" {
  root = shop.root()
  file_details.make_symlink_below(root, "old", "nowhere")
  file_details.chown("shop/old", 12, 34)
  before = shop.metadata("old")
  _ = make_copy(root, "old", "new", before)

  made = shop.metadata("new")
  expect Metadata { ..made, inode: before.inode, changed: before.changed } == before
  expect root.list_names() == ["new", "old"]
  expect file_details.link_target_in(root, "new") == "nowhere".bytes
}

test "a private folder is removed, even if an earlier version left it" {
  shop.add_file("new.d/{each(".unpick-copy", "copy")}", "half")
  remove_copy(shop.root(), "new")
  expect shop.root().list_names().is_empty()
}
