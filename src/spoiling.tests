// Someone changes a copy while it has only hidden names.
import file_details
import system { FileTime }
import server/scenarios { main_host, run_command }
import ./scene { are_linked, contents_of, interrupt_a_run, left_journal, metadata_of, with_shop }
import ./shop

test "a copy that's emptied before its switch isn't switched in" with scenarios {
  with_shop([], () => {
    main_host().run_function(() => shop.add_file("a/x b/x b/y", "wool"))
    (ended, was_emptied) = interrupt_a_run("apply shop", () => {
      [move] = (left_journal() else return false).moves else return false
      main_host().run_function(() => {
        if shop.metadata("b/x").inode != move.original.version.inode { return false }
        shop.root().open_to_write(move.slots[0].spare(), create: false).resize(0)
        true
      })
    })

    if was_emptied != true { return }
    expect ["a/x", "b/x", "b/y"].all(name => contents_of(name) == "wool")
    expect ended.exit_code == 1 and ended.stderr.contains("b/.unpick-")
  })
}

type Spoiling =
  | empty
  | overwrite
  | overwrite_keeping_time
  | append
  | chmod
  | chown
  | touch
  | label
  | save_over
  | remove

fn spoil(path: Str, how: Spoiling) {
  root = shop.root()
  match how {
    :empty => root.open_to_write(path, create: false).resize(0)
    :overwrite => shop.overwrite(path, "lace")
    :overwrite_keeping_time => shop.overwrite_keeping_time(path, "lace")
    :append => root.open_to_write(path, create: false).write_at(4, " and lace")
    :chmod => shop.chmod(path, 0o666)
    :chown => file_details.set_metadata(root, path, user: 1234)
    :touch => file_details.set_metadata(root, path, modified: FileTime.from_seconds(7))
    :label => shop.label(path)
    :save_over => root.save(path, "lace")
    :remove => root.remove(path)
  }
}

// The hidden files in show b, which includes those in a hidden folder if the spoiler `can_enter`.
fn hidden_files(can_enter: Bool) -> List<Text> {
  shop.root()
    .walk(enter: path => path == "b" or (can_enter and path.starts_with("b/")))
    .filter(entry => entry.stat.kind is :file and entry.name.starts_with("b/.unpick-"))
    .map(entry => entry.name)
}

fn description_of(path: Str) -> Text {
  file = metadata_of(path)
  has_label = main_host().run_function(() => shop.has_label(path))
  "{contents_of(path)} {file.mode} {file.user} {file.modified} {has_label}"
}

test "whatever is done to a hidden file, and whenever, my names only get a true copy"
    with scenarios {
  set_time_limit(300s)
  with_shop([], () => {
    main_host().run_function(() => shop.add_file("a/x b/x b/y", "wool"))
    (before, original) = (description_of("a/x"), metadata_of("a/x").inode)
    how = each(Spoiling.all)
    (ended, spoiled) = interrupt_a_run("apply shop", () => main_host().run_function(() => {
      // Once one of my names leads to the copy, a change in place is an edit of mine.
      is_in_use = shop.metadata("b/x").inode != original
      if is_in_use and how is not :save_over | :remove { return }
      for path in hidden_files(can_enter: true) { spoil(path, how) }
    }))

    if spoiled is none { return }

    for name in ["a/x", "b/x", "b/y"] { expect description_of(name) == before }
    is_linked = are_linked(["b/x", "b/y"])
    expect is_linked or ended.stderr.contains("b/x, b/y")
    is_separated = is_linked and not are_linked(["a/x", "b/x"])
    is_reported = ended.stdout.contains("Still shared:") or not ended.stderr.is_empty()
    expect (is_separated or is_reported) and ended.exit_code == if is_reported { 1 } else { 0 }
  })
}

// The fake disk has no capabilities, so test/unprivileged.py tries those.
fn is_privileged(path: Str) -> Bool { (shop.metadata(path).mode & 0o6000) != 0 }

// Writes as the file's owner would, whose write Linux answers by clearing its privileges.
fn write_as_owner(path: Str) {
  shop.overwrite(path, "MINE")
  shop.chmod(path, 0o755)
}

test "changed bytes gain no privilege, whenever the owner writes to the original or the copy"
    with scenarios {
  set_time_limit(300s)
  with_shop([], () => {
    main_host().run_function(() => shop.add_file("a/x b/x", "wool", mode: each(0o4755, 0o2755)))

    // Only the user that the run has can enter a private folder. Their links outlast its clearing
    // up.
    (can_enter, writes_original) = (each(false, true), each(false, true))
    _ = interrupt_a_run("apply shop", () => main_host().run_function(() => {
      for path in hidden_files(can_enter) {
        // A file that they can reach has nothing left to gain.
        expect can_enter or is_privileged(path)
        file_details.make_hard_link_in(shop.root(), path, "mine")
      }

      if writes_original {
        write_as_owner("a/x")
      } else if shop.root().exists("mine") {
        write_as_owner("mine")
      }
    }))

    main_host().run_function(() => {
      for entry in shop.root().walk(enter: _ => true).filter(entry => entry.stat.kind is :file) {
        expect not is_privileged(entry.name) or shop.root().read_text(entry.name) == "wool"
      }
    })
  })
}
