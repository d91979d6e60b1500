// A run is killed, and people go on working in the shop before the next one.
import file_details
import server/scenarios { main_host, run_command }
import ./chores { Chore, do_chores }
import ./scene {
  apply_on_disk, are_linked, files, kill_a_run, leave_half_switched, linked_names, metadata_of,
  names_in_b, with_shop,
}
import ./shop

test "a folder is found again if a new one has taken its place" with scenarios {
  with_shop([], () => {
    main_host().run_function(() => shop.add_file("a/x b/x b/z/x", "wool"))
    if not kill_a_run() { return }
    main_host().run_function(() => {
      shop.root().rename("b/z", "b/w")
      shop.add_file("b/z/x", "silk")
    })

    expect run_command("apply shop").exit_code == 0 and are_linked(["b/x", "b/w/x"])
    expect files() == ["a/x=wool", "b/w/x b/x=wool", "b/z/x=silk"]
  })
}

test "a half-made link is cleared up, even if its folder has moved" with scenarios {
  with_shop(["a/x", "b/z/x"], () => {
    main_host().run_function(() => {
      file_details.make_symlink_below(shop.root(), "a/link", "x")
      file_details.make_hard_link_in(shop.root(), "a/link", "b/z/link")
    })

    if not kill_a_run() { return }
    main_host().run_function(() => shop.root().rename("b/z", "b/w"))
    expect run_command("apply shop").exit_code == 0
    expect main_host().run_function(() => shop.root().list_names("b/w")) == ["link", "x"]
  })
}

test "no kind of temporary file is left in a folder that has moved" with scenarios {
  with_shop(["a/notes", "b/z/notes"], () => {
    is_link = each(false, true)
    command = apply_on_disk(can_swap: each(true, false))
    is_replaced = each(false, true)
    main_host().run_function(() => {
      root = shop.root()
      if is_link {
        file_details.make_symlink_below(root, "a/x", "notes")
      } else {
        root.save("a/x", "wool")
      }

      for path in ["b/x", "b/z/x"] { file_details.make_hard_link_in(root, "a/x", path) }
    })

    if not kill_a_run(command) { return }
    main_host().run_function(() => {
      shop.root().rename("b/z", "b/w")
      if is_replaced { shop.add_file("b/z/x", "silk") }
    })

    expect run_command(command).exit_code == 0
    expect are_linked(["b/x", "b/w/x"]) and metadata_of("a/x").links == 1
    entries = main_host().run_function(() => shop.root().walk(enter: _ => true))
    expect entries.map(entry => entry.name).filter(name => name.contains(".unpick-")).is_empty()
  })
}

test "a half-switched show needs --nobody-working too, on a disk that can't exchange names"
    with scenarios {
  with_shop([], () => {
    main_host().run_function(() => shop.add_file("a/x b/x b/y", "wool"))
    command = apply_on_disk(can_swap: false)
    if not kill_a_run(each(command, "apply shop")) { return }
    inodes = ["b/x", "b/y"].map(path => metadata_of(path).inode)

    ended = run_command("apply shop")
    expect ["b/x", "b/y"].map(path => metadata_of(path).inode) == inodes
    has_journal = main_host().run_function(() => journal.exists(shop.root()))
    if are_linked(["b/x", "b/y"]) {
      expect ended.exit_code == if are_linked(["a/x", "b/x"]) { 1 } else { 0 }
      expect ended.stderr == "" and not has_journal
    } else {
      expect ended.exit_code == 2 and ended.stdout == "" and has_journal
      expect ended.stderr.contains("journal is kept") and ended.stderr.contains("--nobody-working")
    }

    expect run_command(command).exit_code == 0 and files() == ["a/x=wool", "b/x b/y=wool"]
  })
}

test "a name that's moved away from its spare isn't unlinked in silence" with scenarios {
  with_shop(["a/x b/x b/z/x"], () => {
    if not kill_a_run() { return }
    main_host().run_function(() => {
      shop.root().rename("b/z/x", "b/w")
      shop.root().remove_tree("b/z")
    })

    ended = run_command("apply shop")
    expect are_linked(["b/x", "b/w"]) or (ended.exit_code == 1 and ended.stderr.contains("b/w"))
  })
}

test "whatever is done after a kill, a show's names stay linked or are all reported" (
  chores: [Chore?; 3],
) with scenarios {
  with_shop(["a/x b/p/x b/q/x b/r/x"], () => {
    leave_half_switched(each(0..=3))
    do_chores(chores)

    before = names_in_b().filter(name => not name.contains(".unpick-"))
    ended = run_command("apply shop")
    expect names_in_b() == before
    expect ended.exit_code == if ended.stderr.is_empty() { 0 } else { 1 }
    expect are_linked(before) or before.all(name => ended.stderr.contains(name))
  })
}

test "names are found again if they've moved within their show, along with their spares"
    with scenarios {
  with_shop(["a/x b/x b/z/x b/z/y"], () => {
    if not kill_a_run() { return }
    main_host().run_function(() => {
      root = shop.root()
      root.make_folders("b/w")
      for name in root.list_names("b/z") { root.rename("b/z/{name}", "b/w/{name}") }
    })

    expect run_command("apply shop").exit_code == 0
    expect linked_names() == ["a/x", "b/w/x b/w/y b/x"]
  })
}

test "a spare that's kept for its edit is named once, by that run and by the next" with scenarios {
  with_shop(["a/x b/p/x b/q/x b/r/x"], () => {
    leave_half_switched(0)
    spare = names_in_b().filter(name => name.contains(".unpick-"))[2]
    main_host().run_function(() => shop.overwrite(spare, "silk"))
    for reason in ["may hold an edit", "left by an earlier run"] {
      ended = run_command("apply shop")
      expect ended.exit_code == 1
        and ended.stderr.count(spare) == 1
        and ended.stderr.contains(reason)
    }
  })
}

test "root settles someone else's run only once it has taken the journal over" with scenarios {
  with_shop(["a/x b/p/x b/q/x b/r/x"], () => {
    leave_half_switched(1)
    main_host().run_function(() => file_details.chown("shop/.unpick-journal", 1234, none))
    before = files()
    ended = run_command("apply shop")
    expect ended.exit_code == 2 and ended.stdout == "" and files() == before
    expect ended.stderr.contains("shop/.unpick-journal") and ended.stderr.contains("user 1234")

    main_host().run_function(() => file_details.chown("shop/.unpick-journal", 0, none))
    expect run_command("apply shop").exit_code == 0
    expect linked_names() == ["a/x", "b/p/x b/q/x b/r/x"]
  })
}
