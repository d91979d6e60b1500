// A run is killed, and people go on working in the shop before the next one.
import file_details
import io
import server/scenarios { main_host, run_command }
import ./journal { Journal }
import ./scene {
  apply_on_disk, are_linked, expect_refusal, files, kill_a_run, leave_half_switched, metadata_of,
  with_shop,
}
import ./shop

test "a folder is found again if a new one has taken its place" with scenarios {
  with_shop([], () => {
    main_host().run_function(() => shop.add_file("a/x b/x b/z/x", "wool"))
    if not kill_a_run() { return }
    main_host().run_function(() => {
      shop.root().rename("b/z", "b/w")
      shop.add_file("b/z/x", "silk")
    })

    expect run_command("apply shop").exit_code == 0 and are_linked(["b/x", "b/w/x"])
    expect files() == ["a/x=wool", "b/w/x b/x=wool", "b/z/x=silk"]
  })
}

test "a half-made link is cleared up, even if its folder has moved" with scenarios {
  with_shop(["a/x", "b/z/x"], () => {
    main_host().run_function(() => {
      file_details.make_symlink_below(shop.root(), "a/link", "x")
      file_details.make_hard_link_in(shop.root(), "a/link", "b/z/link")
    })

    if not kill_a_run() { return }
    main_host().run_function(() => shop.root().rename("b/z", "b/w"))
    expect run_command("apply shop").exit_code == 0
    expect main_host().run_function(() => shop.root().list_names("b/w")) == ["link", "x"]
  })
}

test "no kind of temporary file is left in a folder that has moved" with scenarios {
  with_shop(["a/notes", "b/z/notes"], () => {
    is_link = each(false, true)
    command = apply_on_disk(can_swap: each(true, false))
    is_replaced = each(false, true)
    main_host().run_function(() => {
      root = shop.root()
      if is_link {
        file_details.make_symlink_below(root, "a/x", "notes")
      } else {
        root.save("a/x", "wool")
      }

      for path in ["b/x", "b/z/x"] { file_details.make_hard_link_in(root, "a/x", path) }
    })

    if not kill_a_run(command) { return }
    main_host().run_function(() => {
      shop.root().rename("b/z", "b/w")
      if is_replaced { shop.add_file("b/z/x", "silk") }
    })

    expect run_command(command).exit_code == 0
    expect are_linked(["b/x", "b/w/x"]) and metadata_of("a/x").links == 1
    entries = main_host().run_function(() => shop.root().walk(enter: _ => true))
    expect entries.map(entry => entry.name).filter(name => name.contains(".unpick-")).is_empty()
  })
}

test "a half-switched show needs --nobody-working too, on a disk that can't exchange names"
    with scenarios {
  with_shop([], () => {
    main_host().run_function(() => shop.add_file("a/x b/x b/y", "wool"))
    command = apply_on_disk(can_swap: false)
    if not kill_a_run(each(command, "apply shop")) { return }
    inodes = ["b/x", "b/y"].map(path => metadata_of(path).inode)

    ended = run_command("apply shop")
    expect ["b/x", "b/y"].map(path => metadata_of(path).inode) == inodes
    has_journal = main_host().run_function(() => journal.exists(shop.root()))
    if are_linked(["b/x", "b/y"]) {
      expect ended.exit_code == if are_linked(["a/x", "b/x"]) { 1 } else { 0 }
      expect ended.stderr == "" and not has_journal
    } else {
      expect ended.exit_code == 2 and ended.stdout == "" and has_journal
      expect ended.stderr.contains("journal is kept") and ended.stderr.contains("--nobody-working")
    }

    expect run_command(command).exit_code == 0 and files() == ["a/x=wool", "b/x b/y=wool"]
  })
}

test "a name that's moved away from its spare isn't unlinked in silence" with scenarios {
  with_shop(["a/x b/x b/z/x"], () => {
    if not kill_a_run() { return }
    main_host().run_function(() => {
      shop.root().rename("b/z/x", "b/w")
      shop.root().remove_tree("b/z")
    })

    ended = run_command("apply shop")
    expect are_linked(["b/x", "b/w"]) or (ended.exit_code == 1 and ended.stderr.contains("b/w"))
  })
}

// None of these unlinks two of show b's names, or brings it another file.
type Chore = rename(Place) | link(Place) | remove(Place) | clear_out(Place) | keeper_saves

type Place = p | q | r

fn do_chore(chore: Chore, new_name: Str) {
  root = shop.root()
  {
    match chore {
      :rename(place) => root.rename("b/{place.name}/x", new_name)
      :link(place) => file_details.make_hard_link_in(root, "b/{place.name}/x", new_name)
      :remove(place) => root.remove("b/{place.name}/x")
      :clear_out(place) => {
        root.rename("b/{place.name}/x", new_name)
        root.remove_tree("b/{place.name}")
      }
      :keeper_saves => root.save("a/x", "silk")
    }
  } catch io.Error { reason: :missing, .. } {}  // An earlier chore took that name away.
}

test "whatever is done after a kill, a show's names stay linked or are all reported" (
  chores: [Chore?; 3],
) with scenarios {
  with_shop(["a/x b/p/x b/q/x b/r/x"], () => {
    leave_half_switched(each(0..=3))
    for at, drawn in chores {
      if drawn is some(chore) { main_host().run_function(() => do_chore(chore, "b/new{at}")) }
    }

    before = names_in_b().filter(name => not name.contains(".unpick-"))
    ended = run_command("apply shop")
    expect names_in_b() == before
    expect ended.exit_code == if ended.stderr.is_empty() { 0 } else { 1 }
    expect are_linked(before) or before.all(name => ended.stderr.contains(name))
  })
}

test "names are found again if they've moved within their show, along with their spares"
    with scenarios {
  with_shop(["a/x b/x b/z/x b/z/y"], () => {
    if not kill_a_run() { return }
    main_host().run_function(() => {
      root = shop.root()
      root.make_folders("b/w")
      for name in root.list_names("b/z") { root.rename("b/z/{name}", "b/w/{name}") }
    })

    expect run_command("apply shop").exit_code == 0
    expect scene.linked_names() == ["a/x", "b/w/x b/w/y b/x"]
  })
}

test "a spare that's kept for its edit is named once, by that run and by the next" with scenarios {
  with_shop(["a/x b/p/x b/q/x b/r/x"], () => {
    leave_half_switched(0)
    spare = names_in_b().filter(name => name.contains(".unpick-"))[2]
    main_host().run_function(() => shop.overwrite(spare, "silk"))
    for reason in ["may hold an edit", "left by an earlier run"] {
      ended = run_command("apply shop")
      expect ended.exit_code == 1
        and ended.stderr.count(spare) == 1
        and ended.stderr.contains(reason)
    }
  })
}

test "root settles someone else's run only once it has taken the journal over" with scenarios {
  with_shop(["a/x b/p/x b/q/x b/r/x"], () => {
    leave_half_switched(1)
    main_host().run_function(() => file_details.chown("shop/.unpick-journal", 1234, none))
    before = files()
    ended = run_command("apply shop")
    expect ended.exit_code == 2 and ended.stdout == "" and files() == before
    expect ended.stderr.contains("shop/.unpick-journal") and ended.stderr.contains("user 1234")

    main_host().run_function(() => file_details.chown("shop/.unpick-journal", 0, none))
    expect run_command("apply shop").exit_code == 0
    expect scene.linked_names() == ["a/x", "b/p/x b/q/x b/r/x"]
  })
}

test "a killed run's switch isn't finished against a list that was saved since" with scenarios {
  with_shop(["a/x b/p/x b/q/x"], () => {
    command = apply_on_disk(can_swap: each(true, false))
    if not kill_a_run(command) { return }
    was_cut = not are_linked(["a/x", "b/q/x"])
    expect run_command("remember shop --common a").exit_code == 0
    expect run_command(command).exit_code == 0
    expect scene.linked_names()[1..].join(", ")
      == if was_cut { "a/x, b/p/x b/q/x" } else { "a/x b/p/x b/q/x" }
  })
}

test "a half-switched show ends as the list says, whatever fails meanwhile" with scenarios {
  with_shop(["a/x b/p/x b/q/x b/r/x"], () => {
    leave_half_switched(2)
    (saved, expected) = each(
      ("--common b", "a/x b/p/x b/q/x b/r/x"),
      ("--common b/p", "a/x b/p/x b/q/x b/r/x"),
      ("--show .", "a/x b/p/x b/q/x b/r/x"),
      ("--skip a --skip b", "a/x b/p/x b/q/x b/r/x"),
      ("--show b/p", "a/x b/q/x b/r/x, b/p/x"),
      ("--show b", "a/x, b/p/x b/q/x b/r/x"),
    )
    expect run_command("remember shop {saved}").exit_code == 0
    _ = simulate(() => run_command("apply shop"))
    expect run_command("apply shop").exit_code == 0
    expect scene.linked_names().join(", ") == ".unpick-boundaries, {expected}"
  })
}

test "an edited copy is kept, and only takes more names if the list calls for that" with scenarios {
  with_shop(["a/x b/p/x b/q/x b/r/x"], () => {
    leave_half_switched(2)
    main_host().run_function(() => shop.overwrite("b/p/x", "silk"))
    is_common = each(true, false)
    _ = run_command(if is_common { "remember shop --common a" } else { "remember shop --show b" })
    ended = run_command("apply shop")
    expect are_linked(["b/p/x", "b/q/x"]) and scene.contents_of("b/p/x").starts_with("silk")
    if is_common {
      expect ended.exit_code == 1
        and ended.stderr.contains("b/p/x")
        and are_linked(["a/x", "b/r/x"])
    } else {
      expect ended.exit_code == 0 and are_linked(["b/p/x", "b/r/x"])
    }
  })
}

test "whatever is done after a kill, settling unlinks no names of a file that's now common" (
  chores: [Chore?; 3],
) with scenarios {
  with_shop(["a/x b/p/x b/q/x b/r/x"], () => {
    leave_half_switched(each(0..=3))
    for at, drawn in chores {
      if drawn is some(chore) { main_host().run_function(() => do_chore(chore, "b/new{at}")) }
    }

    mine = names_in_b().filter(name => not name.contains(".unpick-"))
    before = (mine + ["a/x"]).group_by(name => metadata_of(name).inode)
    expect run_command("remember shop --common b").exit_code == 0
    ended = run_command("apply shop")
    for _, linked in before { expect are_linked(linked) }
    expect names_in_b() == mine and ended.exit_code == if ended.stderr.is_empty() { 0 } else { 1 }
    expect are_linked(mine) or mine.all(name => ended.stderr.contains(name))
  })
}

test "--only switches no name of another show, wherever a run was killed" with scenarios {
  with_shop(["a/x b/x b/y c/x"], () => {
    command = apply_on_disk(can_swap: each(true, false))
    if not kill_a_run("{command} --only b") { return }
    others = ["b/x", "b/y", "c/x"]
    (before, inodes) = (files(), others.map(path => metadata_of(path).inode))
    is_between_steps = names_in_b().any(name => name.ends_with(".old"))

    ended = run_command("{command} --only a")
    expect others.map(path => metadata_of(path).inode) == inodes
    if not are_linked(["b/x", "b/y"]) or is_between_steps {
      expect ended.exit_code == 2 and ended.stdout == "" and files() == before
      expect ended.stderr.contains("shop/b/x")
    } else {
      expect ended.exit_code == 0 and scene.linked_names()[0] == "a/x"
      expect not files().join(" ").contains(".unpick-")
    }

    expect run_command("{command} --only a --only b").exit_code == 0
    expect scene.linked_names() == ["a/x", "b/x b/y", "c/x"]
  })
}

test "a killed run with --only finishes, even if a folder has left its show" with scenarios {
  with_shop(["a/p/x a/q/x b/x c/x"], () => {
    original = metadata_of("b/x").inode
    if not kill_a_run("apply shop --only a") { return }
    folder = each("a/p", "b/p")
    if folder != "a/p" {
      main_host().run_function(() => shop.root().rename("a/p", folder))
    }

    // A spare leads the journal to the folder. If b then has names for both files, that's reported.
    has_spare = names_in_b().any(name => name.contains(".unpick-"))
    ended = run_command("apply shop --only a")
    is_parted = has_spare and not are_linked(["b/p/x", "b/x"])
    expect ended.exit_code == if is_parted { 1 } else { 0 }
    expect ended.stderr.contains("b/p/x, b/x") == is_parted
    expect metadata_of("b/x").inode == original and are_linked(["b/x", "c/x"])
    expect metadata_of("a/q/x").links == if folder == "a/p" { 2 } else { 1 }
    expect not files().join(" ").contains(".unpick-")
  })
}

test "a killed run with --only finishes, even if a list has taken names from its show"
    with scenarios {
  with_shop(["a/p/x a/q/x b/x c/x"], () => {
    if not kill_a_run("apply shop --only a") { return }
    was_cut = not are_linked(["a/q/x", "b/x"])
    expect run_command("remember shop --common a/p").exit_code == 0
    expect run_command("apply shop --only a").exit_code == 0
    expect scene.linked_names()[1..].join(", ")
      == if was_cut { "a/p/x a/q/x, b/x c/x" } else { "a/p/x a/q/x b/x c/x" }
  })
}

test "a half-switched show has to be chosen by its new name" with scenarios {
  with_shop(["a/x b/p/x b/q/x b/r/x"], () => {
    leave_half_switched(1)
    main_host().run_function(() => shop.root().rename("b", "c"))
    main_host().run_function(() => shop.root().make_folders("b"))
    expect_refusal("apply shop --only b", ["shop/c/p/x"])
    expect run_command("apply shop --only c").exit_code == 0
    expect scene.linked_names() == ["a/x", "c/p/x c/q/x c/r/x"]
  })
}

test "a half-switched show isn't settled if a part of it isn't chosen, or a DIR is refused"
    with scenarios {
  with_shop(["a/x b/p/x b/q/x b/r/x"], () => {
    leave_half_switched(1)
    for option in ["--shows-in . --show", "--common", "--skip"] {
      expect_refusal("apply shop --only b {option} b/r", ["shop/b/r/x"])
    }

    for folder in ["b/p", "nowhere"] {
      expect_refusal("apply shop --only b --only {folder}", [folder])
    }
  })
}

fn names_in_b() -> List<Text> {
  entries = main_host().run_function(() => shop.root().walk(enter: path => path != "a"))
  entries
    .filter(entry => entry.stat.kind is :file and entry.name.starts_with("b/"))
    .map(entry => entry.name)
}
