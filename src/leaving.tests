// A folder leaves the shop while a run has work there.
import file_details
import io
import server/scenarios { CommandResult, main_host, run_command }
import ./scene {
  are_linked, expect_refusal, interrupt_a_run, kill_a_run, leave_half_switched, linked_names,
  with_shop,
}
import ./shop

fn take_out(folder: Str) {
  main_host().run_function(() => io.Folder.open_to_edit(".").rename("shop/{folder}", "away"))
}

fn put_back(folder: Str) {
  main_host().run_function(() => io.Folder.open_to_edit(".").rename("away", "shop/{folder}"))
}

test "a half-switched show that's away is named, with its names, and the rest is finished"
    with scenarios {
  with_shop(["a/x b/p/x b/q/x b/r/x", "a/y c/y"], () => {
    leave_half_switched(1)
    take_out(each("b", "b/p"))
    ended = run_command("apply shop")
    expect ended.exit_code == 1 and ended.stderr.contains("b/p/x, b/q/x, b/r/x: ")
    expect ended.stderr.contains("unpick: b/p: ")
    expect ["a/x", "a/y", "c/y"].all(name => linked_names().has(name))
    expect run_command("apply shop").exit_code == 0
  })
}

test "a run that's refused for a show that's away can be finished once it's back" with scenarios {
  with_shop(["a/x b/p/x b/q/x b/r/x"], () => {
    leave_half_switched(1)
    take_out("b")
    expect_refusal("apply shop --show a --show b", ["shop/b"])
    put_back("b")
    expect run_command("apply shop --show a --show b").exit_code == 0
    expect linked_names() == ["a/x", "b/p/x b/q/x b/r/x"]
  })
}

test "however a missing folder was declared, its refusal changes nothing" with scenarios {
  with_shop(["a/x b/p/x b/q/x b/r/x", "c/y", "stock/z"], () => {
    leave_half_switched(each(0..=3))
    if each(false, true) {
      expect run_command("remember shop --common stock").exit_code == 0
    }

    option = each("--show", "--shows-in", "--common", "--skip", "--only")
    folder = each("b", "b/q", "c")
    take_out(folder)
    expect_refusal("apply shop {option} {folder}", [folder])
  })
}

test "a show that was never there is refused by name" with scenarios {
  with_shop(["hamlet/cape", "lear/cape"], () => {
    expect_refusal("apply shop --show hamlet --show lear --show macbeth", ["macbeth"])
  })
}

const names = "a/x b/x b/z/x b/z/y"

// Puts the folder back, and checks that the run has named all that it left unfinished.
fn expect_told(ended: CommandResult, folder: Str) {
  main_host().run_function(() => shop.root().remove_tree(folder))
  put_back(folder)
  expect ended.exit_code == if ended.stderr.is_empty() { 0 } else { 1 }
  for path in linked_names().flat_map(file => file.words().map(name => copy name)) {
    (holder, name) = path.cut_last('/')
    if name?.starts_with(".unpick-") == true { expect ended.stderr.contains("unpick: {holder}: ") }
  }

  // Those that had left were outside names to the rest of the run, which may rightly cut their
  // links.
  left_together = names.words().filter(name => name.starts_with(folder)).map(name => copy name)
  if not are_linked(left_together) { expect ended.stderr.contains("b/x, b/z/x, b/z/y: ") }
}

// Another folder may take its place, as a mount point does.
fn leave(folder: Str, is_replaced: Bool) {
  take_out(folder)
  if is_replaced {
    main_host().run_function(() => shop.root().make_folders(folder))
  }
}

test "whenever a folder leaves during a run, all that's unfinished there is named" with scenarios {
  with_shop([names], () => {
    (folder, is_replaced) = (each("b", "b/z"), each(false, true))
    (ended, left) = interrupt_a_run("apply shop", () => leave(folder, is_replaced))
    if left is none { return }
    expect_told(ended, folder)
  })
}

test "wherever a run was killed, all that's unfinished in a folder that has left is named"
    with scenarios {
  with_shop([names], () => {
    if not kill_a_run() { return }
    folder = each("b", "b/z")
    leave(folder, is_replaced: each(false, true))
    expect_told(run_command("apply shop"), folder)
  })
}

test "whenever a half-switched show moves during the repeat, its names end up linked or named"
    with scenarios {
  with_shop(["a/x b/p/x b/q/x b/r/x"], () => {
    leave_half_switched(1)
    place = each("shop/c", "away")
    (ended, moved) = interrupt_a_run("apply shop", () => {
      main_host().run_function(() => io.Folder.open_to_edit(".").rename("shop/b", place))
    })

    if moved is none { return }
    main_host().run_function(() => io.Folder.open_to_edit(".").rename(place, "shop/b"))
    if not are_linked(["b/p/x", "b/q/x", "b/r/x"]) {
      expect ended.exit_code != 0
        and ["/p/x", "/q/x", "/r/x"].all(name => ended.stderr.contains(name))
    }
  })
}

test "names that leave with their spares are named, though their folders stay" with scenarios {
  with_shop(["a/x b/p/x b/q/x b/r/x"], () => {
    leave_half_switched(1)
    main_host().run_function(
      () => for folder in ["b/p", "b/q", "b/r"][..each(1..=3)] {
        for name in shop.root().list_names(folder) { shop.root().remove("{folder}/{name}") }
      }
    )

    ended = run_command("apply shop")
    expect ended.exit_code == 1 and ended.stderr.contains("b/p/x, b/q/x, b/r/x: ")
  })
}

test "a clone of the whole shop has its own folders, and is finished without a word"
    with scenarios {
  with_shop(["a/x b/p/x b/q/x b/r/x"], () => {
    leave_half_switched(3)
    main_host().run_function(() => {
      top = io.Folder.open_to_edit(".")
      top.rename("shop", "first")
      for entry in top.subfolder("first").walk(enter: _ => true) {
        if entry.stat.kind is :folder {
          top.make_folders("shop/{entry.name}")
        } else {
          top.make_folders("shop")
          file_details.make_hard_link_in(top, "first/{entry.name}", "shop/{entry.name}")
        }
      }

      top.remove_tree("first")
    })

    expect run_command("apply shop") == CommandResult { stdout: "Nothing needs separating.\n" }
  })
}
