// These tests run the real main on a simulated machine.
import server/scenarios { CommandResult, main_host, run_command }
import ./shop

// Starts with a file for each list of names, which holds that list as its contents.
fn with_shop(groups: [Text], scene: fn()) {
  scenarios.run(main, autostart: false, () => {
    main_host().run_function(() => {
      _ = shop.root()
      for paths in groups { shop.add_file(paths, paths) }
    })

    scene()
  })
}

fn files() -> List<Text> { main_host().run_function(() => shop.files()) }

const costumes: List<Text> = [
  "hamlet/cape hamlet/act1/cape lear/cape lear/act1/cape tosca/cape",
  "hamlet/hat lear/hat",
  "hamlet/wig lear/wig",
  "stock/bodice hamlet/bodice lear/bodice",
  "tosca/veil tosca/spare-veil",
  "tosca/fan fan",
]

const costumes_plan = """
  Edits have been leaking between:
    2 files  hamlet + lear
    1 file   hamlet + lear + tosca
    1 file   tosca + (outside)

  Declared common, so these stay shared:
    1 file  hamlet + lear + stock

  To separate 4 files: 5 copies to make, 6 names to switch.
  Space: 2.5 KiB needed, 953.7 MiB free.

  """

test "a plan says which shows affect each other" with scenarios {
  with_shop(costumes, () => {
    stock = each("stock", "./stock/", "lear/../stock")
    expect run_command("plan shop --common {stock}") == CommandResult { stdout: costumes_plan }
  })
}

test "a verbose plan says how each file divides" with scenarios {
  with_shop(["a/x a/y b/x c/x"], () => {
    expect run_command("plan shop -v --show a --show b").stdout.starts_with("""
      A file of 15 B divides:
        original  (1 name outside)
        copy 1    a/x
        copy 1    a/y
        copy 2    b/x

      """)
  })
}

test "a boundary that makes no sense is refused" with scenarios {
  with_shop(costumes, () => {
    (arguments, message) = each(
      ("nowhere", "no such file or folder"),
      ("shop --common stokc", "no such file or folder"),
      ("shop --show ..", "denied"),
      ("shop --show stock --common stock/", "can only be one of"),
    )
    ended = run_command("plan {arguments}")
    expect ended.exit_code == 2 and ended.stdout == "" and ended.stderr.contains(message)
  })
}

test "apply separates the shows, and a second run finds nothing to do" with scenarios {
  with_shop(costumes, () => {
    outcome =
      "Made 5 copies and switched 6 names.\nNo file crosses a boundary now, unless it's common.\n"
    expect run_command("apply shop --common stock")
      == CommandResult { stdout: costumes_plan + outcome }
    expect files().map(file => copy file.cut('=').0) == [
      "fan",
      "hamlet/act1/cape hamlet/cape",
      "hamlet/bodice lear/bodice stock/bodice",
      "hamlet/hat",
      "hamlet/wig",
      "lear/act1/cape lear/cape",
      "lear/hat",
      "lear/wig",
      "tosca/cape",
      "tosca/fan",
      "tosca/spare-veil tosca/veil",
    ]

    again = run_command("apply shop --common stock")
    expect again.exit_code == 0 and again.stdout.ends_with("Nothing needs separating.\n")
  })
}

test "nothing changes if the copies wouldn't fit" with scenarios {
  with_shop(costumes, () => {
    before = files()
    main_host().edit_disk(disk => { disk.free_bytes = 2000 })
    ended = run_command("apply shop --common stock")
    expect ended.exit_code == 2 and ended.stdout.ends_with("That isn't enough.\n")
    expect files() == before
  })
}

test "a file that stays open for writing is reported" with scenarios {
  with_shop(["a/x b/x", "a/y b/y"], () => {
    _writer = main_host().run_function(() => shop.root().open_to_write("b/x"))
    ended = run_command("apply shop")
    expect ended.exit_code == 1
    expect ended.stdout.ends_with("Still shared:\n  b/x: a program has it open for writing\n")
    expect files() == ["a/x b/x=a/x b/x", "a/y=a/y b/y", "b/y=a/y b/y"]
  })
}
