// Runs of plan and apply that meet a list of saved boundaries, on a simulated machine.
import file_details
import io
import server/scenarios { CommandResult, check_concurrent, main_host, run_command }
import ./scene { expect_refusal, kill_a_run, linked_names, metadata_of, with_shop }
import ./shop

const costumes: List<Text> = [
  "hamlet/cape lear/cape",
  "hamlet/braid lear/braid stock/trims/braid",
  "attic/wig",
]

fn remember(arguments: Str) { expect run_command("remember {arguments}").exit_code == 0 }

// The files that have several names.
fn still_linked() -> List<Text> { linked_names().filter(names => names.contains(" ")) }

test "a plain run goes by the list, and says so" with scenarios {
  with_shop(costumes, () => {
    remember("shop --common stock --skip attic")
    typed = each("", "--skip ./attic/", "--common stock")
    for command in ["plan", "apply"] {
      ended = run_command("{command} shop -v {typed}")
      expect ended.exit_code == 0
        and ended.stdout.starts_with("Using the saved boundaries.\nA file")
    }

    expect still_linked() == [costumes[1]]
  })
}

test "a typed common folder is for that run alone" with scenarios {
  with_shop(costumes, () => {
    remember("shop --common stock")
    expect run_command("apply shop --common lear").exit_code == 0 and still_linked().size == 2
    expect run_command("apply shop").exit_code == 0 and still_linked() == [costumes[1]]
  })
}

test "any other typed boundary has to be in the list" with scenarios {
  with_shop(costumes, () => {
    remember("shop --common stock --skip attic")
    (typed, advice) = each(
      ("--skip stock/trims", "remember"),
      ("--skip stock", "remember"),
      ("--show lear", "remember"),
      ("--show attic", "remember"),
      ("--shows-in stock", "remember"),
      ("--shows-in .", "remember"),
      ("--common attic", "can only be one of"),
      ("--common stokc", "no such file or folder"),
    )
    expect_refusal("{each("plan", "apply")} shop {typed}", [advice])
  })
}

test "a saved folder that's missing stops a run until it's forgotten" with scenarios {
  with_shop(costumes, () => {
    remember("shop {each("--shows-in", "--show", "--common", "--skip")} stock")
    main_host().run_function(() => {
      shop.root().rename("stock", "stores")
      match each(0..3) {
        0 => shop.add_file("stock", "a file")
        1 => expect FileControl.any_link_in(each("stores", ".."), shop.root().handle, "stock")
          is :done
        else => {}
      }
    })

    for command in ["plan", "apply"] { expect_refusal("{command} shop", ["stock", "forget"]) }
    remember("shop --common stores")
    expect run_command("forget shop stock").stdout == "common stores\n"
    expect run_command("apply shop").exit_code == 0
    expect still_linked() == ["hamlet/braid lear/braid stores/trims/braid"]
  })
}

test "the list isn't one of a show's files, even if the root is a show" with scenarios {
  with_shop(["cape"], () => {
    remember("shop --show .")
    main_host().run_function(() => {
      file_details.make_hard_link_in(
        io.Folder.open_to_edit("."),
        "shop/.unpick-boundaries",
        "clone",
      )
    })

    expect run_command("apply shop")
      == CommandResult { stdout: "Using the saved boundaries.\nNothing needs separating.\n" }
    expect metadata_of(".unpick-boundaries").links == 2
  })
}

test "a run and a change of the list at once act as if one came first" with scenarios {
  with_shop(["a/x stock/x"], () => {
    commands = ["apply shop", "remember shop --common stock"]
    first = each(0, 1)
    check_concurrent(commands[first], commands[1 - first], reads: ["plan shop"], busy: [
      "another run",
    ])
  })
}

test "a list above the root stops a run, and remember" with scenarios {
  with_shop(costumes, () => {
    remember("shop --common stock --skip attic")
    root = each("shop/hamlet", "shop/stock/trims", "shop/attic")
    for command in ["plan {root}", "apply {root}", "remember {root} --show ."] {
      expect_refusal(command, ["shop/.unpick-boundaries"])
    }
  })
}

test "a shop in a folder of its own stops a run inside it, by its list or its journal"
    with scenarios {
  with_shop([], () => {
    for folder in ["stock", "lear/act1"] {
      scenarios.write_file("home/shop/{folder}/bodice", "bodice\n")
    }

    expect run_command("remember home/shop --common stock")
      == CommandResult { stdout: "common stock\n" }
    expect_refusal("apply home/shop/lear/act1", ["shop/.unpick-boundaries"])

    expect run_command("forget home/shop stock").exit_code == 0
    scenarios.write_file("home/shop/.unpick-journal", "junk\n")
    expect_refusal("apply home/shop/lear", ["shop/.unpick-journal"])
  })
}

test "a list of any kind below the root stops a run that reads its folder" with scenarios {
  with_shop(costumes, () => {
    list = "stock/.unpick-boundaries"
    match each(0..3) {
      0 => remember("shop/stock --common trims")
      1 => main_host().run_function(() => shop.root().make_folders(list))
      else =>
        main_host().run_function(() => file_details.make_symlink_below(shop.root(), list, "gone"))
    }

    for typed in ["", "--common stock", "--skip stock --show stock/trims"] {
      for command in ["plan", "apply"] { expect_refusal("{command} shop {typed}", ["shop/{list}"]) }
    }

    expect run_command("apply shop --skip stock").exit_code == 0
  })
}

test "a list that's inside another shop can still be printed and forgotten" with scenarios {
  with_shop(costumes, () => {
    remember("shop/stock --common trims")
    remember("shop --common stock")
    expect_refusal("apply shop", ["shop/stock/.unpick-boundaries"])
    expect_refusal("apply shop/stock", ["shop/.unpick-boundaries"])
    expect run_command("boundaries shop/stock").stdout == "common trims\n"
    expect run_command("forget shop/stock trims").exit_code == 0
    expect run_command("apply shop").exit_code == 0 and still_linked() == [costumes[1]]
  })
}

test "a killed run isn't settled once a list is saved below its root" with scenarios {
  with_shop(["in/a/x in/b/x in/b/y", "beside/notes"], () => {
    if not kill_a_run("apply shop --shows-in in") { return }
    remember("shop/beside --common .")
    expect_refusal("apply shop", ["shop/beside/.unpick-boundaries"])

    remember("shop/in --common a")
    if linked_names().any(names => names.contains("in/b/.unpick-")) {
      expect_refusal("apply shop --skip in --skip beside", ["shop/in/.unpick-boundaries"])
    }

    expect run_command("forget shop/in a").exit_code == 0
    expect run_command("apply shop --shows-in in").exit_code == 0
    expect linked_names()
      == ["beside/.unpick-boundaries", "beside/notes", "in/a/x", "in/b/x in/b/y"]
  })
}

test "a list above or below a killed run blocks it until that list is forgotten" with scenarios {
  with_shop(["in/a/x in/b/x in/b/y"], () => {
    (root, listed) = each(("shop/in", "shop"), ("shop", "shop/in"))
    command = if root == "shop" { "apply shop --shows-in in" } else { "apply shop/in" }
    if not kill_a_run(command) { return }
    remember("{listed} --show .")
    expect_refusal(command, ["{listed}/.unpick-boundaries"])

    expect run_command("forget {listed} .").exit_code == 0
    expect run_command(command).exit_code == 0 and linked_names() == ["in/a/x", "in/b/x in/b/y"]
  })
}
