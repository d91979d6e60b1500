// Runs of plan and apply that meet a list of saved boundaries, on a simulated machine.
import file_details
import io
import server/scenarios { CommandResult, check_concurrent, main_host, run_command }
import ./chores { Chore, do_chores }
import ./scene {
  apply_on_disk, are_linked, contents_of, expect_refusal, kill_a_run, leave_half_switched,
  linked_names, metadata_of, names_in_b, with_shop,
}
import ./shop

const costumes: List<Text> = [
  "hamlet/cape lear/cape",
  "hamlet/braid lear/braid stock/trims/braid",
  "attic/wig",
]

fn remember(arguments: Str) { expect run_command("remember {arguments}").exit_code == 0 }

// The files that have several names.
fn still_linked() -> List<Text> { linked_names().filter(names => names.contains(" ")) }

test "a plain run goes by the list, and says so" with scenarios {
  with_shop(costumes, () => {
    remember("shop --common stock --skip attic")
    typed = each("", "--skip ./attic/", "--common stock")
    for command in ["plan", "apply"] {
      ended = run_command("{command} shop -v {typed}")
      expect ended.exit_code == 0
        and ended.stdout.starts_with("Using the saved boundaries.\nA file")
    }

    expect still_linked() == [costumes[1]]
  })
}

test "a typed common folder is for that run alone" with scenarios {
  with_shop(costumes, () => {
    remember("shop --common stock")
    expect run_command("apply shop --common lear").exit_code == 0 and still_linked().size == 2
    expect run_command("apply shop").exit_code == 0 and still_linked() == [costumes[1]]
  })
}

test "any other typed boundary has to be in the list" with scenarios {
  with_shop(costumes, () => {
    remember("shop --common stock --skip attic")
    (typed, advice) = each(
      ("--skip stock/trims", "remember"),
      ("--skip stock", "remember"),
      ("--show lear", "remember"),
      ("--show attic", "remember"),
      ("--shows-in stock", "remember"),
      ("--shows-in .", "remember"),
      ("--common attic", "can only be one of"),
      ("--common stokc", "no such file or folder"),
    )
    expect_refusal("{each("plan", "apply")} shop {typed}", [advice])
  })
}

test "a saved folder that's missing stops a run until it's forgotten" with scenarios {
  with_shop(costumes, () => {
    remember("shop {each("--shows-in", "--show", "--common", "--skip")} stock")
    main_host().run_function(() => {
      shop.root().rename("stock", "stores")
      match each(0..3) {
        0 => shop.add_file("stock", "a file")
        1 => expect FileControl.any_link_in(each("stores", ".."), shop.root().handle, "stock")
          is :done
        else => {}
      }
    })

    for command in ["plan", "apply"] { expect_refusal("{command} shop", ["stock", "forget"]) }
    remember("shop --common stores")
    expect run_command("forget shop stock").stdout == "common stores\n"
    expect run_command("apply shop").exit_code == 0
    expect still_linked() == ["hamlet/braid lear/braid stores/trims/braid"]
  })
}

test "the list isn't one of a show's files, even if the root is a show" with scenarios {
  with_shop(["cape"], () => {
    remember("shop --show .")
    main_host().run_function(() => {
      file_details.make_hard_link_in(
        io.Folder.open_to_edit("."),
        "shop/.unpick-boundaries",
        "clone",
      )
    })

    expect run_command("apply shop")
      == CommandResult { stdout: "Using the saved boundaries.\nNothing needs separating.\n" }
    expect metadata_of(".unpick-boundaries").links == 2
  })
}

test "a run and a change of the list at once act as if one came first" with scenarios {
  with_shop(["a/x stock/x"], () => {
    commands = ["apply shop", "remember shop --common stock"]
    first = each(0, 1)
    check_concurrent(commands[first], commands[1 - first], reads: ["plan shop"], busy: [
      "another run",
    ])
  })
}

test "a list above the root stops a run, and remember" with scenarios {
  with_shop(costumes, () => {
    remember("shop --common stock --skip attic")
    root = each("shop/hamlet", "shop/stock/trims", "shop/attic")
    for command in ["plan {root}", "apply {root}", "remember {root} --show ."] {
      expect_refusal(command, ["shop/.unpick-boundaries"])
    }
  })
}

test "a shop in a folder of its own stops a run inside it, by its list or its journal"
    with scenarios {
  with_shop([], () => {
    for folder in ["stock", "lear/act1"] {
      scenarios.write_file("home/shop/{folder}/bodice", "bodice\n")
    }

    expect run_command("remember home/shop --common stock")
      == CommandResult { stdout: "common stock\n" }
    expect_refusal("apply home/shop/lear/act1", ["shop/.unpick-boundaries"])

    expect run_command("forget home/shop stock").exit_code == 0
    scenarios.write_file("home/shop/.unpick-journal", "junk\n")
    expect_refusal("apply home/shop/lear", ["shop/.unpick-journal"])
  })
}

test "a list of any kind below the root stops a run that reads its folder" with scenarios {
  with_shop(costumes, () => {
    list = "stock/.unpick-boundaries"
    match each(0..3) {
      0 => remember("shop/stock --common trims")
      1 => main_host().run_function(() => shop.root().make_folders(list))
      else =>
        main_host().run_function(() => file_details.make_symlink_below(shop.root(), list, "gone"))
    }

    for typed in ["", "--common stock", "--skip stock --show stock/trims"] {
      for command in ["plan", "apply"] { expect_refusal("{command} shop {typed}", ["shop/{list}"]) }
    }

    expect run_command("apply shop --skip stock").exit_code == 0
  })
}

test "a list that's inside another shop can still be printed and forgotten" with scenarios {
  with_shop(costumes, () => {
    remember("shop/stock --common trims")
    remember("shop --common stock")
    expect_refusal("apply shop", ["shop/stock/.unpick-boundaries"])
    expect_refusal("apply shop/stock", ["shop/.unpick-boundaries"])
    expect run_command("boundaries shop/stock").stdout == "common trims\n"
    expect run_command("forget shop/stock trims").exit_code == 0
    expect run_command("apply shop").exit_code == 0 and still_linked() == [costumes[1]]
  })
}

test "a killed run isn't settled once a list is saved below its root" with scenarios {
  with_shop(["in/a/x in/b/x in/b/y", "beside/notes"], () => {
    if not kill_a_run("apply shop --shows-in in") { return }
    remember("shop/beside --common .")
    expect_refusal("apply shop", ["shop/beside/.unpick-boundaries"])

    remember("shop/in --common a")
    if linked_names().any(names => names.contains("in/b/.unpick-")) {
      expect_refusal("apply shop --skip in --skip beside", ["shop/in/.unpick-boundaries"])
    }

    expect run_command("forget shop/in a").exit_code == 0
    expect run_command("apply shop --shows-in in").exit_code == 0
    expect linked_names()
      == ["beside/.unpick-boundaries", "beside/notes", "in/a/x", "in/b/x in/b/y"]
  })
}

test "a list above or below a killed run blocks it until that list is forgotten" with scenarios {
  with_shop(["in/a/x in/b/x in/b/y"], () => {
    (root, listed) = each(("shop/in", "shop"), ("shop", "shop/in"))
    command = if root == "shop" { "apply shop --shows-in in" } else { "apply shop/in" }
    if not kill_a_run(command) { return }
    remember("{listed} --show .")
    expect_refusal(command, ["{listed}/.unpick-boundaries"])

    expect run_command("forget {listed} .").exit_code == 0
    expect run_command(command).exit_code == 0 and linked_names() == ["in/a/x", "in/b/x in/b/y"]
  })
}

test "a killed run's switch isn't finished against a list that was saved since" with scenarios {
  with_shop(["a/x b/p/x b/q/x"], () => {
    command = apply_on_disk(can_swap: each(true, false))
    if not kill_a_run(command) { return }
    was_cut = not are_linked(["a/x", "b/q/x"])
    expect run_command("remember shop --common a").exit_code == 0
    expect run_command(command).exit_code == 0
    expect linked_names()[1..].join(", ")
      == if was_cut { "a/x, b/p/x b/q/x" } else { "a/x b/p/x b/q/x" }
  })
}

test "a half-switched show ends as the list says, whatever fails meanwhile" with scenarios {
  with_shop(["a/x b/p/x b/q/x b/r/x"], () => {
    leave_half_switched(2)
    (saved, expected) = each(
      ("--common b", "a/x b/p/x b/q/x b/r/x"),
      ("--common b/p", "a/x b/p/x b/q/x b/r/x"),
      ("--show .", "a/x b/p/x b/q/x b/r/x"),
      ("--skip a --skip b", "a/x b/p/x b/q/x b/r/x"),
      ("--show b/p", "a/x b/q/x b/r/x, b/p/x"),
      ("--show b", "a/x, b/p/x b/q/x b/r/x"),
    )
    expect run_command("remember shop {saved}").exit_code == 0
    _ = simulate(() => run_command("apply shop"))
    expect run_command("apply shop").exit_code == 0
    expect linked_names().join(", ") == ".unpick-boundaries, {expected}"
  })
}

test "an edited copy is kept, and only takes more names if the list calls for that" with scenarios {
  with_shop(["a/x b/p/x b/q/x b/r/x"], () => {
    leave_half_switched(2)
    main_host().run_function(() => shop.overwrite("b/p/x", "silk"))
    is_common = each(true, false)
    _ = run_command(if is_common { "remember shop --common a" } else { "remember shop --show b" })
    ended = run_command("apply shop")
    expect are_linked(["b/p/x", "b/q/x"]) and contents_of("b/p/x").starts_with("silk")
    if is_common {
      expect ended.exit_code == 1
        and ended.stderr.contains("b/p/x")
        and are_linked(["a/x", "b/r/x"])
    } else {
      expect ended.exit_code == 0 and are_linked(["b/p/x", "b/r/x"])
    }
  })
}

test "whatever is done after a kill, settling unlinks no names of a file that's now common" (
  chores: [Chore?; 3],
) with scenarios {
  with_shop(["a/x b/p/x b/q/x b/r/x"], () => {
    leave_half_switched(each(0..=3))
    do_chores(chores)

    mine = names_in_b().filter(name => not name.contains(".unpick-"))
    before = (mine + ["a/x"]).group_by(name => metadata_of(name).inode)
    expect run_command("remember shop --common b").exit_code == 0
    ended = run_command("apply shop")
    for _, linked in before { expect are_linked(linked) }
    expect names_in_b() == mine and ended.exit_code == if ended.stderr.is_empty() { 0 } else { 1 }
    expect are_linked(mine) or mine.all(name => ended.stderr.contains(name))
  })
}
