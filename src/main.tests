// These tests run the real main on a simulated machine.
import server/scenarios { CommandResult, main_host, run_command }
import ./shop

// Starts with a file for each list of names, which holds that list as its contents.
fn with_shop(files: [Text], scene: fn()) {
  scenarios.run(main, autostart: false, () => {
    main_host().run_function(() => {
      _ = shop.root()
      for paths in files { shop.add_file(paths, paths) }
    })

    scene()
  })
}

const costumes: List<Text> = [
  "hamlet/cape hamlet/act1/cape lear/cape lear/act1/cape tosca/cape",
  "hamlet/hat lear/hat",
  "hamlet/wig lear/wig",
  "stock/bodice hamlet/bodice lear/bodice",
  "tosca/veil tosca/spare-veil",
  "tosca/fan fan",
]

const costumes_plan = """
  Edits have been leaking between:
    2 files  hamlet + lear
    1 file   hamlet + lear + tosca
    1 file   tosca + (outside)

  Declared common, so these stay shared:
    1 file  hamlet + lear + stock

  To separate 4 files: 5 copies to make, 6 names to switch.
  Space: 2.5 KiB needed, 953.7 MiB free.

  """

test "a plan says which shows affect each other" with scenarios {
  with_shop(costumes, () => {
    stock = each("stock", "./stock/", "lear/../stock")
    expect run_command("plan shop --common {stock}") == CommandResult { stdout: costumes_plan }
  })
}

test "a verbose plan says how each file divides" with scenarios {
  with_shop(["a/x a/y b/x c/x"], () => {
    expect run_command("plan shop -v --show a --show b").stdout.starts_with("""
      A file of 15 B divides:
        original  (1 name outside)
        copy 1    a/x
        copy 1    a/y
        copy 2    b/x

      """)
  })
}

test "a boundary that makes no sense is refused" with scenarios {
  with_shop(costumes, () => {
    (arguments, message) = each(
      ("nowhere", "no such file or folder"),
      ("shop --common stokc", "no such file or folder"),
      ("shop --show ..", "denied"),
      ("shop --show stock --common stock/", "can only be one of"),
    )
    ended = run_command("plan {arguments}")
    expect ended.exit_code == 2 and ended.stdout == "" and ended.stderr.contains(message)
  })
}
