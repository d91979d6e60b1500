import system { FakeDisk }
import ./boundaries { Role }
import ./shop

with Fs, Disk, FileInfo, FileControl = FakeDisk.new()

fn with_common(folder: Text) -> Boundaries {
  Boundaries { ..shop.top_level_shows(), roles: Map.of_pairs([(folder, Role.common)]) }
}

test "a list reads back whoever owns it, and all can read it whatever the umask" {
  Fs.default_umask = each(0, 0o077)
  save(shop.root(), with_common("stock"))
  file_details.set_metadata(shop.root(), file_name, user: each(0, 1234))
  expect load(shop.root()) == with_common("stock") and shop.metadata(file_name).mode == 0o644
}

test "saving no boundaries removes the list and its drafts, and nothing else" {
  save(shop.root(), with_common("stock"))
  for name in ["{file_name}.0123456789abcdef.saving~", "{file_name}.new", "notes.saving~"] {
    _ = shop.root().create_new(name, replacing: none)
  }

  save(shop.root(), Boundaries {})
  expect load(shop.root()) is none
  expect shop.root().list_names() == ["{file_name}.new", "notes.saving~"]
}

test "a list is damaged if it's cut short, has grown or has any bit changed" {
  var contents = encode(with_common("stock"))
  at = each(0..contents.size)
  match each(0..3) {
    0 => contents.truncate(at)
    1 => contents.insert(at + 1, 0)
    else => contents[at] ^= u8(1 << each(0..8))
  }

  shop.root().save(file_name, contents)
  expect load(shop.root()) fails DamagedList { path: "shop/.unpick-boundaries" }
}

test "a forged list is damaged if it's empty or could lead outside the root" {
  forged = each(Boundaries {}, with_common(each("..", "/etc", "a/../../b", "./a", "a/")))
  shop.root().save(file_name, encode(forged))
  expect load(shop.root()) fails DamagedList { .. }
}

test "a list has to be a plain file" {
  root = shop.root()
  root.save("real", encode(with_common("stock")))
  match each(0..3) {
    0 => root.make_folders(file_name)
    1 => file_details.make_symlink_below(root, file_name, each("real", "nowhere"))
    else => expect FileControl.make_pipe_in(root.handle, file_name, 0o644) is :done
  }

  expect load(root) fails DamagedList { .. }
}

test "a full disk leaves the old list, and no draft" {
  save(shop.root(), with_common("stock"))
  Fs.free_bytes = each(0, 20)
  expect save(shop.root(), with_common("blocks")) fails io.Error { reason: :full, .. }
  expect load(shop.root()) == with_common("stock") and shop.root().list_names() == [file_name]
}
