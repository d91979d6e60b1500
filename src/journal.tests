// What the next run makes of each journal that a crash can leave, on a fake disk.
import file_details
import system { FakeDisk }
import unix
import ./caution { Unsafe }
import ./problems { Problem }
import ./recovery { OutOfScope, recover }
import ./shop { kill_after, staged, x, y }

with Fs, Disk, FileInfo, FileControl = FakeDisk.new(), Process = unix.FakeProcess.new()

fn recovered(scope: Scope = :every_show) -> List<Problem> {
  var found = List<Problem>()
  recover(shop.root(), shop.top_level_shows(), scope, has_list: false, caution: :full, edit found)
  found
}

test "copies that no name was switched to are removed" {
  move = staged()
  save(shop.root(), each(Journal { drafts: [x, y] }, Journal { moves: [move] }))
  expect recovered().is_empty()
  expect shop.files() == ["a/x b/x b/y=wool"]
}

test "a half-done move is finished, even if the show has been renamed" {
  kill_after(1, staged())
  shop.root().rename("b", "c")
  expect recovered().is_empty()
  expect shop.files() == ["a/x=wool", "c/x c/y=wool"]
}

test "a finished move stands, and is reported if the original has been edited" {
  kill_after(1, staged())
  is_late = each(true, false)
  if not is_late { shop.overwrite("b/y", "silk") }
  y.exchange(shop.root(), caution: :full)
  if is_late { shop.overwrite("a/x", "silk") }

  expect recovered() == [Problem { paths: ["b/x", "b/y"], trouble: :may_lack_edit }]
  expect shop.files() == ["a/x=silk", "b/x b/y=wool"]
}

test "a finished move isn't reported if the original is as it was, or its spares are gone" {
  kill_after(2, staged())
  if each(true, false) {
    for slot in [x, y] { shop.root().remove(slot.spare()) }
    shop.overwrite("a/x", "silk")
  }

  expect recovered().is_empty()
}

test "names that were both edited while they were apart are reported" {
  kill_after(1, staged())
  shop.overwrite("b/x", "silk")
  shop.overwrite("b/y", "lace")
  expect recovered() == [Problem { paths: ["b/x", "b/y"], trouble: :diverged }]
  expect shop.files() == ["a/x b/y=lace", "b/x=silk"]
}

test "a save that the kill stranded is kept and reported, whichever shows are chosen" {
  save(shop.root(), Journal { moves: [Move { ..staged(), slots: [x] }] })
  for path in ["b/y", y.spare()] { shop.root().remove(path) }
  shop.root().save("b/x", "silk")
  x.exchange(shop.root(), caution: :full)

  scope = each(Scope.every_show, Scope.only(Set.of(["a"])), Scope.only(Set.of(["b"])))
  expect recovered(scope) == [Problem { paths: [x.spare()], trouble: :stranded("b/x") }]
  expect shop.files() == ["a/x=wool", "{x.spare()}=silk", "b/x=wool"]
}

test "a half-done move beside a stranded save is only finished in a chosen show" {
  kill_after(0, staged())
  shop.root().save("b/x", "silk")
  x.exchange(shop.root(), caution: :full)

  // On a disk that can't exchange names, the last step of that may still be to come.
  hidden = each(x.spare(), x.aside())
  if hidden != x.spare() { shop.root().rename(x.spare(), hidden) }
  before = shop.files()
  expect recovered(:only(Set.of(["a"]))) fails OutOfScope { path: "shop/b/x" }
  expect shop.files() == before
  expect recovered(:only(Set.of(["b"]))) == [Problem { paths: [hidden], trouble: :stranded("b/x") }]
  expect shop.files() == ["a/x=wool", "{hidden}=silk", "b/x b/y=wool"]
}

test "on a disk that can't exchange names, no name is switched on or switched back" {
  kill_after(1, staged())
  shop.overwrite(each("b/x", "b/y"), "silk")
  Fs.supports_swaps = false
  before = shop.files()
  expect recovered() fails Unsafe { hazard: :several_steps, .. }
  expect shop.files() == before
}

test "a spare that's the last name of an edit is kept" {
  kill_after(0, staged())
  shop.overwrite(x.spare(), "silk")
  expect recovered() == [Problem { paths: [y.spare()], trouble: :stranded("b/y") }]
  expect shop.files() == ["a/x b/x b/y=wool", "{y.spare()}=silk"]
}

test "a journal that was being saved is removed, and nobody else's unfinished save" {
  for name in ["..unpick-journal.6c7df3aec8a24c59.saving~", ".notes.6c7df3aec8a24c59.saving~"] {
    _ = shop.root().create_new(name, replacing: none)
  }

  expect recovered().is_empty()
  expect shop.root().list_names() == [".notes.6c7df3aec8a24c59.saving~"]
}

test "a damaged journal is refused, and kept" {
  shop.root().save(file_name, "nonsense")
  expect recovered() fails Damaged { .. }
  expect exists(shop.root())
}

test "a journal changes the disk only if it's this user's or root's" (drawn: u16) {
  users = [0, 1000, Int(drawn)]
  (me, owner) = (each(users), each(users))
  kill_after(each(0..=2), staged())
  match each(0..3) {
    0 => save(shop.root(), Journal { drafts: [x, y] })
    1 => shop.root().save(file_name, "nonsense")
    else => {}
  }

  _ = shop.root().create_new("..unpick-journal.6c7df3aec8a24c59.saving~", replacing: none)
  file_details.set_metadata(shop.root(), file_name, user: owner)
  Process.own_user = me

  root = shop.root()  // This counts as a change itself.
  changes_before = Fs.changes_tried
  var warnings = List<Problem>()
  recover(
    root,
    shop.top_level_shows(),
    :every_show,
    has_list: false,
    caution: :full,
    edit warnings,
  ) catch _ {}
  if owner == me or owner == 0 {
    expect not exists(root) or root.read_text(file_name) == "nonsense"
  } else {
    expect Fs.changes_tried == changes_before
  }
}
