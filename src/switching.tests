import system { FakeDisk }
import ./shop { staged, x, y }

with Fs, Disk, FileInfo, FileControl = FakeDisk.new()

fn without_spares() -> List<Text> {
  for slot in moved_folders.follow(shop.root(), [x, y]) { shop.root().remove(slot.spare()) }
  shop.files()
}

test "all of a show's names move to the copy" {
  switch(shop.root(), staged(), caution: :full)
  expect without_spares() == ["a/x=wool", "b/x b/y=wool"]
}

test "the names go back if the original was edited" {
  move = staged()
  if each(false, true) { x.exchange(shop.root(), caution: :full) }
  shop.overwrite("b/y", "silk")
  expect switch(shop.root(), move, caution: :full) fails Trouble.changed
  expect without_spares() == ["a/x b/x b/y=silk"]
}

test "the names go back if an edit left the original's size and time alone" {
  move = staged()
  shop.overwrite_keeping_time("b/y", "silk")
  expect switch(shop.root(), move, caution: :full) fails Trouble.changed
  expect without_spares() == ["a/x b/x b/y=silk"]
}

test "the names go back if the original was given an attribute" {
  move = staged()
  shop.label("b/y")
  expect switch(shop.root(), move, caution: :full) fails Trouble.changed
  expect without_spares() == ["a/x b/x b/y=wool"] and shop.has_label("b/y")
}

test "the rest of the names follow if the copy was edited" {
  move = staged()
  x.exchange(shop.root(), caution: :full)
  shop.overwrite("b/x", "silk")
  switch(shop.root(), move, caution: :full)
  expect without_spares() == ["a/x=wool", "b/x b/y=silk"]
}

test "both edits are kept and reported if both were edited" {
  move = staged()
  x.exchange(shop.root(), caution: :full)
  shop.overwrite("b/x", "silk")
  shop.overwrite("b/y", "lace")
  expect switch(shop.root(), move, caution: :full) fails Trouble.diverged
  expect without_spares() == ["a/x b/y=lace", "b/x=silk"]
}

test "a file that has taken one of the names is left there" {
  move = staged()
  shop.root().save("b/y", "silk")
  expect switch(shop.root(), move, caution: :full) fails Trouble.changed
  expect without_spares() == ["a/x b/x=wool", "b/y=silk"]
}

test "the names go back even if their folder has moved" {
  move = staged()
  x.exchange(shop.root(), caution: :full)
  shop.root().rename("b", "c")
  expect switch(shop.root(), move, caution: :full) fails Trouble.changed
  expect without_spares() == ["a/x c/x c/y=wool"]
}

test "the first name goes back if the second can't be switched" {
  move = staged()
  root = shop.root()
  Fs.failing_changes = [1]
  expect switch(root, move, caution: :full) fails Trouble.failed(_)
  expect without_spares() == ["a/x b/x b/y=wool"]
}
