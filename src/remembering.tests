// The commands that keep a shop's list of boundaries, on a simulated machine.
import file_details
import server/scenarios {
  CommandResult, check_all_or_nothing, check_concurrent, main_host, run_command, start_command,
}
import ./scene { expect_refusal, files, with_shop }
import ./shop

const costumes: List<Text> = [
  "hamlet/cape",
  "lear/cape",
  "stock/trims/braid",
  "blocks/bodice",
  "attic/.unpick-0123456789abcdef",
]

const remember_all =
  "remember shop --skip attic --common ./stock/ --shows-in . --common blocks --common stock"

const whole_list = "shows-in .\ncommon blocks\ncommon stock\nskip attic\n"
const no_list = "No boundaries are saved.\n"

// These add to `whole_list`, take from it and remove it.
const changes: List<Text> = [
  "remember shop --show lear",
  "forget shop stock",
  "forget shop . blocks stock attic",
]

test "remember adds to the list, and a repeat is harmless" with scenarios {
  with_shop(costumes, () => {
    before = files()
    expect run_command("boundaries shop") == CommandResult { stdout: no_list } and files() == before
    for command in [remember_all, remember_all, "boundaries shop"] {
      expect run_command(command) == CommandResult { stdout: whole_list }
    }

    expect run_command("apply shop")
      == CommandResult { stdout: "Using the saved boundaries.\nNothing needs separating.\n" }
    expect run_command("remember shop --show lear --shows-in attic").stdout
      == "shows-in .\nshows-in attic\nshow lear\ncommon blocks\ncommon stock\nskip attic\n"
    expect files().filter(file => not file.starts_with(".unpick-boundaries=")) == before
  })
}

test "remember checks each folder as plan does, and changes no folder's role" with scenarios {
  with_shop(costumes, () => {
    _ = run_command(remember_all)
    (arguments, message) = each(
      ("", "--common"),
      ("--show lear --common stokc", "no such file or folder"),
      ("--shows-in lear/cape", "no such file or folder"),
      ("--show ..", "denied"),
      ("--common /stock", "isn't a path relative to ROOT"),
      ("--show lear --skip lear/", "can only be one of"),
      ("--show lear --skip stock", "forget"),
    )
    expect_refusal("remember shop {arguments}", [message])
  })
}

test "forget removes all that's saved for each folder, and at last the list" with scenarios {
  with_shop(costumes, () => {
    before = files()
    _ = run_command(remember_all)
    expect_refusal("forget shop attic lear", ["lear"])
    expect_refusal("forget shop gone/../lear", ["gone/../lear"])
    expect_refusal("forget shop {each("", "''", "/", "/stock", "../stock")}", [])
    expect run_command("forget shop blocks .")
      == CommandResult { stdout: "common stock\nskip attic\n" }
    expect_refusal("forget shop .", ["isn't among"])

    _ = run_command("remember shop --shows-in attic")
    expect run_command("forget shop attic stock attic") == CommandResult { stdout: no_list }
    expect files() == before
  })
}

test "a folder can be forgotten even if it's gone or is now a link" with scenarios {
  with_shop(costumes, () => {
    _ = run_command("remember shop --common stock --common blocks")
    main_host().run_function(() => shop.root().rename("stock", "stores"))
    target = each("", "blocks", "nowhere", "/")
    if target != "" {
      main_host().run_function(() => {
        expect FileControl.any_link_in(target, shop.root().handle, "stock") is :done
      })
    }

    stock = if target == "" { each("stock", "lear/../stock/") } else { "./stock/" }
    expect run_command("forget shop {stock}") == CommandResult { stdout: "common blocks\n" }
  })
}

test "a folder that's named through a link is saved by its real path" with scenarios {
  with_shop(costumes, () => {
    main_host()
      .run_function(() => file_details.make_symlink_below(shop.root(), "bits", "stock/trims"))
    expect run_command("remember shop --common bits").stdout == "common stock/trims\n"
    expect run_command("forget shop bits").stdout == no_list
  })
}

test "a command that takes no boundaries refuses them" with scenarios {
  with_shop(costumes, () => {
    _ = run_command(remember_all)
    option = each("--shows-in", "--show", "--common", "--skip")
    expect_refusal("{each("boundaries shop", "forget shop stock")} {option} stock", [option])
  })
}

test "a damaged list stops every command" with scenarios {
  with_shop(["hamlet/cape", "lear/cape"], () => {
    scenarios.write_file("shop/.unpick-boundaries", each("junk\n", ""))
    command = each(
      "plan shop",
      "apply shop",
      "boundaries shop",
      "remember shop --show lear",
      "forget shop lear",
    )
    expect_refusal(command, ["shop/.unpick-boundaries"])
  })
}

test "changing the list leaves a clone's alone" with scenarios {
  with_shop(costumes, () => {
    _ = run_command(remember_all)
    main_host().run_function(() => {
      io.make_folders("shop2")
      here = io.Folder.open_to_edit(".")
      file_details.make_hard_link_in(here, "shop/.unpick-boundaries", "shop2/.unpick-boundaries")
    })

    expect run_command(each(changes)).exit_code == 0
    expect run_command("boundaries shop2").stdout == whole_list
  })
}

test "whatever fails, the list is the old one or the new one" with scenarios {
  with_shop(costumes, () => {
    change = each(changes + [remember_all])
    if change != remember_all { _ = run_command(remember_all) }
    check_all_or_nothing(change, reads: ["boundaries shop"])
  })
}

test "neither of two changes at once is lost" with scenarios {
  with_shop(costumes, () => {
    _ = run_command("remember shop --skip attic")
    check_concurrent(
      each("remember shop --common stock", "forget shop attic"),
      "remember shop --common blocks",
      reads: ["boundaries shop"],
      busy: ["another run"],
    )
  })
}

test "the list can't change under a run on the shop, above it or below it" with scenarios {
  with_shop(["a/p/x a/q/x b/x"], () => {
    (running, changed) = each(("shop", "shop"), ("shop", "shop/a"), ("shop/a", "shop"))
    _writer = main_host().run_function(() => shop.root().open_to_write("b/x"))
    waiting = start_command("apply {running}")
    scenarios.wait(0.5s)
    expect_refusal(each("remember {changed} --common .", "forget {changed} ."), ["is locked"])
    expect waiting.wait_for_exit(1m) == 1
  })
}

test "an interrupted run doesn't stop a change" with scenarios {
  with_shop(["a/p/x", each("", "a/", "a/p/") + ".unpick-journal"], () => {
    expect run_command("remember shop/a --common p") == CommandResult { stdout: "common p\n" }
    expect run_command("forget shop/a p") == CommandResult { stdout: no_list }
  })
}
