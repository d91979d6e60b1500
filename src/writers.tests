// Runs on a system that can't tell whether a file is open for writing.
import file_details
import system { FakeDisk, OpenFile }
import unix
import ./attempts
import ./batch { Progress }
import ./journal
import ./options { Apply }
import ./plan { Plan }
import ./recovery
import ./shop
import ./survey { Survey }

with Fs, Disk, FileInfo, FileControl = FakeDisk.new(), Process = unix.FakeProcess.new()

type Unsure {}

Unsure is FileInfo {
  forward stat, stat_of, id_of, open_parent, read_folder, read_names, read_link_in, disk_space
  forward get_attribute, read_attributes, check_access, real_path_of, take_cause, forget_causes
  forward are_new_files_private

  fn has_writer_in(self, _folder: OpenFile, _name: [u8]) -> FileInfo.has_writer_in { :unknown }
}

// Settles and separates as `apply` does, and returns what it has to report.
fn apply_unsure(nobody_working: Bool) -> Text {
  (root, shows) = (shop.root(), shop.top_level_shows())
  how = Apply { nobody_working }
  var progress = Progress {}
  with FileInfo = Unsure {} {
    recovery.recover(root, shows, :every_show, false, how.caution(), edit progress.warnings)
    var plan = Plan.of(Survey.of(root, shows).files, :every_show)
    left = attempts.separate_all(root, "shop", shows, :every_show, edit plan, how, edit progress)
    (progress.warnings + left).map(problem => problem.line()).join("\n")
  } catch refusal {
    "{refusal}"
  }
}

test "a writer's next line goes to the name that it opened, however far a killed run got" {
  switched = each(none, some(0), some(1), some(2))
  if switched is some(count) {
    shop.kill_after(count, shop.staged())
  } else {
    shop.add_file("a/x b/x b/y", "wool")
  }

  // An edit decides which way a half-done switch would be settled.
  if each(none, some("b/x"), some("b/y")) is some(edited) { shop.overwrite(edited, "silk") }
  opened = each("a/x", "b/x", "b/y")
  writer = shop.root().open_to_write(opened)
  began = Clock.now()
  said = apply_unsure(nobody_working: false)
  writer.write_at(4, " hem")
  expect shop.root().read_text(opened).ends_with(" hem") and Clock.now() - began < 1s
  expect if switched == 2 { said == "" } else { said.contains("--nobody-working") }
  expect journal.exists(shop.root()) == (switched == 1)

  _ = take writer
  _ = apply_unsure(nobody_working: true)
  expect shop.metadata("a/x").links == 1 and not journal.exists(shop.root())
}

test "a symbolic link goes ahead, since nobody can write to it" {
  shop.add_file("a/notes", "notes")
  shop.root().make_folders("b")
  file_details.make_symlink_below(shop.root(), "a/link", "notes")
  file_details.make_hard_link_in(shop.root(), "a/link", "b/link")
  expect apply_unsure(nobody_working: false) == "" and shop.metadata("b/link").links == 1
}
