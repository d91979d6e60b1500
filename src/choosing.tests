// Runs of plan and apply that separate only some shows, on a simulated machine.
import file_details
import server/scenarios { CommandResult, main_host, run_command }
import ./scene {
  apply_on_disk, are_linked, expect_refusal, files, interrupt_a_run, kill_a_run,
  leave_half_switched, linked_names, metadata_of, names_in_b, with_shop,
}
import ./shop

const unlinked: List<Text> = [
  "hamlet/cape",
  "lear/act1/crown",
  "macbeth/kilt",
  "stock/braid",
  "attic/hat",
]

const costumes: List<Text> = [
  "hamlet/cape lear/act1/cape lear/cape macbeth/cape",
  "hamlet/kilt macbeth/kilt",
  "hamlet/braid stock/braid",
  "lear/trim macbeth/trim stock/trim",
]

fn expect_report(command: Str, stdout: Str) {
  expect run_command(command) == CommandResult { stdout }
}

test "the report names each chosen show once, after the saved boundaries" with scenarios {
  with_shop(unlinked, () => {
    expect_report("apply shop --only lear", "Only these shows: lear\nNothing needs separating.\n")
    expect_report("remember shop --common stock --skip attic", "common stock\nskip attic\n")
    expect_report(
      "apply shop --only ./macbeth/ --only lear --only macbeth",
      "Using the saved boundaries.\nOnly these shows: lear + macbeth\nNothing needs separating.\n",
    )
  })
}

test "a DIR that isn't a show is refused by name" with scenarios {
  with_shop(unlinked + ["hamlet/wig lear/wig", "notes"], () => {
    expect run_command("remember shop --common stock --skip attic").exit_code == 0
    (typed, message) = each(
      ("lear --only stock", "stock"),
      ("lear/act1", "lear/act1"),
      ("attic", "attic"),
      (".", "isn't one of this run's shows"),
      ("hamlet --common hamlet", "hamlet"),
      ("hamlet --only laer", "laer"),
      ("notes", "notes"),
      ("..", "denied"),
      ("/lear", "isn't a path relative to ROOT"),
    )
    for command in ["plan", "apply"] { expect_refusal("{command} shop --only {typed}", [message]) }
  })
}

test "the commands for the list refuse --only" with scenarios {
  with_shop(unlinked, () => {
    expect run_command("remember shop --common stock --skip attic").exit_code == 0
    for command in ["remember shop --common hamlet", "forget shop stock", "boundaries shop"] {
      expect_refusal("{command} --only lear", ["takes no --only"])
    }
  })
}

test "a typed show can be chosen, even through a link" with scenarios {
  with_shop(["years/lear/cape", "years/hamlet/cape", "office/list"], () => {
    main_host()
      .run_function(() => file_details.make_symlink_below(shop.root(), "next", "years/lear"))
    expect_report(
      "plan shop --shows-in years --only {each("years/lear", "next")}",
      "Only these shows: years/lear\nNothing needs separating.\n",
    )
    expect_refusal("apply shop --shows-in years --only office", ["office"])
    expect_report("plan shop --show . --only .", "Only these shows: .\nNothing needs separating.\n")
  })
}

const lear_plan = """
  Only these shows: lear
  A file of 49 B divides:
    original  hamlet/cape
    original  macbeth/cape
    copy 1    lear/act1/cape
    copy 1    lear/cape

  Edits have been leaking between:
    1 file  hamlet + lear + macbeth

  Declared common, so these stay shared:
    1 file  lear + macbeth + stock

  To separate 1 file: 1 copy to make, 2 names to switch.
  Space: 512 B needed, 953.7 MiB free.

  """

test "one show is separated, and the report doesn't say that all of them are" with scenarios {
  with_shop(costumes, () => {
    expect_report("plan shop -v --common stock --only lear", lear_plan)
    expect_report(
      "apply shop -v --common stock --only lear",
      lear_plan + """
        Made 1 copy and switched 2 names.
        The chosen shows are separated now, but other shows still share files.

        """,
    )
    expect linked_names() == [
      "hamlet/braid stock/braid",
      "hamlet/cape macbeth/cape",
      "hamlet/kilt macbeth/kilt",
      "lear/act1/cape lear/cape",
      "lear/trim macbeth/trim stock/trim",
    ]

    last = run_command("apply shop --common stock --only hamlet")
    expect last.exit_code == 0
      and last.stdout.ends_with("No file crosses a boundary now, unless it's common.\n")
  })
}

test "a show that's nested in a chosen one isn't chosen with it" with scenarios {
  with_shop(["a/in/x a/x b/x"], () => {
    original = metadata_of("a/x").inode
    expect run_command("apply shop --shows-in . --show a/in --only a").exit_code == 0
    expect linked_names() == ["a/in/x b/x", "a/x"] and metadata_of("a/in/x").inode == original
  })
}

test "only this run's copies have to fit" with scenarios {
  with_shop(["a/x b/x c/x d/x"], () => {
    main_host().run_function(() => shop.overwrite("a/x", "silk".repeat(5000)))
    main_host().edit_disk(disk => { disk.free_bytes = 30_000 })
    for command in ["apply shop", "apply shop --only a --only b"] {
      expect run_command(command).exit_code == 2 and linked_names() == ["a/x b/x c/x d/x"]
    }

    expect run_command("apply shop --only a").exit_code == 0
    expect linked_names() == ["a/x", "b/x c/x d/x"]
  })
}

test "a file that's being written only matters if a chosen show has it" with scenarios {
  with_shop(["a/x b/x", "b/y c/y"], () => {
    _writer = main_host().run_function(() => shop.root().open_to_write("b/y"))
    expect run_command("apply shop --only a").exit_code == 0
    ended = run_command("apply shop --only b")
    expect ended.exit_code == 1
    expect ended.stdout.ends_with("Still shared:\n  b/y: a program has it open for writing\n")
  })
}

test "a leftover in another show is still reported" with scenarios {
  with_shop(["a/x b/x", "c/.unpick-0123456789abcdef"], () => {
    ended = run_command("apply shop --only a")
    expect ended.exit_code == 1 and ended.stderr.contains("c/.unpick-0123456789abcdef")
  })
}

test "a chosen show that's renamed during the run isn't taken to be separated" with scenarios {
  with_shop(["a/x b/x"], () => {
    (ended, renamed) = interrupt_a_run(
      "apply shop --only a",
      () => main_host().run_function(() => shop.root().rename("a", "c")),
    )
    if renamed is none { return }
    if ended.exit_code == 0 {
      expect linked_names() == ["b/x", "c/x"]
    } else {
      expect ended.stderr.contains("shop/a") and ended.stderr.contains("no such file or folder")
    }

    expect run_command("apply shop --only c").exit_code == 0 and linked_names() == ["b/x", "c/x"]
  })
}

test "--only switches no name of another show, wherever a run was killed" with scenarios {
  with_shop(["a/x b/x b/y c/x"], () => {
    command = apply_on_disk(can_swap: each(true, false))
    if not kill_a_run("{command} --only b") { return }
    others = ["b/x", "b/y", "c/x"]
    (before, inodes) = (files(), others.map(path => metadata_of(path).inode))
    is_between_steps = names_in_b().any(name => name.ends_with(".old"))

    ended = run_command("{command} --only a")
    expect others.map(path => metadata_of(path).inode) == inodes
    if not are_linked(["b/x", "b/y"]) or is_between_steps {
      expect ended.exit_code == 2 and ended.stdout == "" and files() == before
      expect ended.stderr.contains("shop/b/x")
    } else {
      expect ended.exit_code == 0 and linked_names()[0] == "a/x"
      expect not files().join(" ").contains(".unpick-")
    }

    expect run_command("{command} --only a --only b").exit_code == 0
    expect linked_names() == ["a/x", "b/x b/y", "c/x"]
  })
}

test "a killed run with --only finishes, even if a folder has left its show" with scenarios {
  with_shop(["a/p/x a/q/x b/x c/x"], () => {
    original = metadata_of("b/x").inode
    if not kill_a_run("apply shop --only a") { return }
    folder = each("a/p", "b/p")
    if folder != "a/p" {
      main_host().run_function(() => shop.root().rename("a/p", folder))
    }

    // A spare leads the journal to the folder. If b then has names for both files, that's reported.
    has_spare = names_in_b().any(name => name.contains(".unpick-"))
    ended = run_command("apply shop --only a")
    is_parted = has_spare and not are_linked(["b/p/x", "b/x"])
    expect ended.exit_code == if is_parted { 1 } else { 0 }
    expect ended.stderr.contains("b/p/x, b/x") == is_parted
    expect metadata_of("b/x").inode == original and are_linked(["b/x", "c/x"])
    expect metadata_of("a/q/x").links == if folder == "a/p" { 2 } else { 1 }
    expect not files().join(" ").contains(".unpick-")
  })
}

test "a killed run with --only finishes, even if a list has taken names from its show"
    with scenarios {
  with_shop(["a/p/x a/q/x b/x c/x"], () => {
    if not kill_a_run("apply shop --only a") { return }
    was_cut = not are_linked(["a/q/x", "b/x"])
    expect run_command("remember shop --common a/p").exit_code == 0
    expect run_command("apply shop --only a").exit_code == 0
    expect linked_names()[1..].join(", ")
      == if was_cut { "a/p/x a/q/x, b/x c/x" } else { "a/p/x a/q/x b/x c/x" }
  })
}

test "a half-switched show has to be chosen by its new name" with scenarios {
  with_shop(["a/x b/p/x b/q/x b/r/x"], () => {
    leave_half_switched(1)
    main_host().run_function(() => shop.root().rename("b", "c"))
    main_host().run_function(() => shop.root().make_folders("b"))
    expect_refusal("apply shop --only b", ["shop/c/p/x"])
    expect run_command("apply shop --only c").exit_code == 0
    expect linked_names() == ["a/x", "c/p/x c/q/x c/r/x"]
  })
}

test "a half-switched show isn't settled if a part of it isn't chosen, or a DIR is refused"
    with scenarios {
  with_shop(["a/x b/p/x b/q/x b/r/x"], () => {
    leave_half_switched(1)
    for option in ["--shows-in . --show", "--common", "--skip"] {
      expect_refusal("apply shop --only b {option} b/r", ["shop/b/r/x"])
    }

    for folder in ["b/p", "nowhere"] {
      expect_refusal("apply shop --only b --only {folder}", [folder])
    }
  })
}
