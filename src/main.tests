// These tests run the real main on a simulated machine.
import file_details
import server/scenarios { CommandResult, check_concurrent, main_host, run_command, start_command }
import ./scene {
  apply_on_disk, cancel_a_run, contents_of, files, interrupt_at, left_journal, linked_names,
  metadata_of, with_shop,
}
import ./shop

const costumes: List<Text> = [
  "hamlet/cape hamlet/act1/cape lear/cape lear/act1/cape tosca/cape",
  "hamlet/hat lear/hat",
  "hamlet/wig lear/wig",
  "stock/bodice hamlet/bodice lear/bodice",
  "tosca/veil tosca/spare-veil",
  "tosca/fan fan",
]

const costumes_plan = """
  Edits have been leaking between:
    2 files  hamlet + lear
    1 file   hamlet + lear + tosca
    1 file   tosca + (outside)

  Declared common, so these stay shared:
    1 file  hamlet + lear + stock

  To separate 4 files: 5 copies to make, 6 names to switch.
  Space: 2.5 KiB needed, 953.7 MiB free.

  """

test "a plan says which shows affect each other" with scenarios {
  with_shop(costumes, () => {
    stock = each("stock", "./stock/", "lear/../stock")
    expect run_command("plan shop --common {stock}") == CommandResult { stdout: costumes_plan }
  })
}

test "a verbose plan says how each file divides" with scenarios {
  with_shop(["a/x a/y b/x c/x"], () => {
    expect run_command("plan shop -v --show a --show b").stdout.starts_with("""
      A file of 15 B divides:
        original  (1 name outside)
        copy 1    a/x
        copy 1    a/y
        copy 2    b/x

      """)
  })
}

test "a boundary that makes no sense is refused" with scenarios {
  with_shop(costumes, () => {
    (arguments, message) = each(
      ("nowhere", "no such file or folder"),
      ("shop --common stokc", "no such file or folder"),
      ("shop --show ..", "denied"),
      ("shop --common=", "isn't a path relative to ROOT"),
      ("shop --common /stock", "isn't a path relative to ROOT"),
      ("shop --show stock --common stock/", "can only be one of"),
    )
    ended = run_command("plan {arguments}")
    expect ended.exit_code == 2 and ended.stdout == "" and ended.stderr.contains(message)
  })
}

test "apply separates the shows, and a second run finds nothing to do" with scenarios {
  with_shop(costumes, () => {
    outcome =
      "Made 5 copies and switched 6 names.\nNo file crosses a boundary now, unless it's common.\n"
    expect run_command("apply shop --common stock")
      == CommandResult { stdout: costumes_plan + outcome }
    expect linked_names() == [
      "fan",
      "hamlet/act1/cape hamlet/cape",
      "hamlet/bodice lear/bodice stock/bodice",
      "hamlet/hat",
      "hamlet/wig",
      "lear/act1/cape lear/cape",
      "lear/hat",
      "lear/wig",
      "tosca/cape",
      "tosca/fan",
      "tosca/spare-veil tosca/veil",
    ]

    again = run_command("apply shop --common stock")
    expect again.exit_code == 0 and again.stdout.ends_with("Nothing needs separating.\n")
  })
}

test "nothing changes if the copies wouldn't fit" with scenarios {
  with_shop(costumes, () => {
    before = files()
    main_host().edit_disk(disk => { disk.free_bytes = 2000 })
    ended = run_command("apply shop --common stock")
    expect ended.exit_code == 2 and ended.stdout.ends_with("That isn't enough.\n")
    expect files() == before
  })
}

// Changes the shop once a run on one small file has made its plan, and before its copy is finished.
// The 100th file operation is such a moment, as the journal's draft shows.
fn change_while_copying(command: Str, change: concurrent fn()) -> CommandResult {
  (ended, was_copying) = interrupt_at(100, command, () => {
    change()
    left_journal()?.drafts.size == 1
  })

  expect was_copying == true
  ended
}

test "a file that has outgrown the free space isn't tried again" with scenarios {
  with_shop(["a/x b/x"], () => {
    ended = change_while_copying("apply shop", () => {
      main_host().run_function(() => shop.overwrite("b/x", "silk".repeat(5000)))
      main_host().edit_disk(disk => { disk.free_bytes = 10_000 })
    })

    expect ended.exit_code == 1 and linked_names() == ["a/x b/x"]
    expect ended.stdout.ends_with("  b/x: the copies that are left to make no longer fit\n")
  })
}

test "a file that stays open for writing is reported" with scenarios {
  with_shop(["a/x b/x", "a/y b/y"], () => {
    _writer = main_host().run_function(() => shop.root().open_to_write("b/x"))
    ended = run_command("apply shop")
    expect ended.exit_code == 1
    expect ended.stdout.ends_with("Still shared:\n  b/x: a program has it open for writing\n")
    expect files() == ["a/x b/x=a/x b/x", "a/y=a/y b/y", "b/y=a/y b/y"]
  })
}

test "a link that's made during the run is separated too, or else reported" with scenarios {
  with_shop(["a/x b/x", "a/y"], () => {
    retries = each(0, 1)
    ended = change_while_copying("apply shop --retries {retries}", () => {
      main_host().run_function(() => file_details.make_hard_link_in(shop.root(), "a/y", "b/y"))
    })

    if retries == 0 {
      expect ended.exit_code == 1 and not ended.stdout.contains("No file crosses")
      expect ended.stdout.ends_with("  a/y, b/y: it was linked across a boundary during this run\n")
    } else {
      expect ended.exit_code == 0 and linked_names() == ["a/x", "a/y", "b/x", "b/y"]
    }
  })
}

test "a file is tried again only as often as --retries says" with scenarios {
  with_shop(["a/x b/x"], () => {
    (retries, exit_code) = each((0, 1), (1, 1), (2, 0))
    writer = main_host().run_function(() => shop.root().open_to_write("b/x"))
    process = start_command("apply shop --retries {retries}")
    scenarios.wait(1.5s)
    main_host().run_function(() => writer.write_at(0, "NEW"))
    _ = take writer
    expect process.wait_for_exit(1m) == exit_code and contents_of("b/x") == "NEW b/x"
  })
}

// Where a generated name can be, and whose it is under `model_options`.
table Place   | folder: Str   | owner: Str {
  hamlet      | "hamlet"      | "hamlet"
  hamlet_act  | "hamlet/act1" | "hamlet"
  lear        | "lear"        | "lear"
  lear_tour   | "lear/tour"   | "tour"
  lear_blocks | "lear/blocks" | "common"
  backup      | "backup"      | "nobody"
}

const model_options = "--shows-in . --show lear/tour --common lear/blocks --skip backup"

type FileNumber = Int where 0 <= it < 4

test "two names stay linked only if one show has both, or the file is common" (
  drawn: List<(Place, FileNumber)>,
) with scenarios {
  paths = List.filled_by(drawn.size, at => "{drawn[at].0.folder}/{at}")
  var by_file = Map<Int, List<Text>>()
  for at, (_, file) in drawn { by_file.get_or_insert(file, []).push(paths[at]) }

  with_shop(
    Place.all.map(place => "{place.folder}/notes") + by_file.map((_, all) => all.join(" ")),
    () => {
      expect run_command("apply shop {model_options}").exit_code == 0
      inodes = main_host().run_function(() => paths.map(path => shop.metadata(path).inode))
      for a, (place, file) in drawn {
        expect contents_of(paths[a]) == by_file[file].join(" ")
        is_common = drawn.has((Place.lear_blocks, file))
        for b, (other_place, other_file) in drawn {
          expect (inodes[a] == inodes[b])
            == (file == other_file and (is_common or place.owner == other_place.owner))
        }
      }
    },
  )
}

const cape = "a/x b/x b/z/x c/x"

test "whatever fails, every name keeps its bytes and mode, and a second run finishes"
    with scenarios {
  with_shop([cape], () => {
    mode = each(0o750, 0o2750)  // The second is copied in a private folder.
    main_host().run_function(() => shop.chmod("a/x", mode))
    command = apply_on_disk(can_swap: each(true, false))
    first = simulate(() => run_command(command))
    for path in cape.words() {
      expect contents_of(path) == cape
      expect metadata_of(path).mode == mode
    }

    if first.exit_code != 0 { expect run_command(command).exit_code == 0 }
    scenarios.power_loss()
    expect files() == ["a/x={cape}", "b/x b/z/x={cape}", "c/x={cape}"]
  })
}

test "whatever fails, a second run separates a symbolic link" with scenarios {
  with_shop(["a/x", "b/x"], () => {
    main_host().run_function(() => {
      file_details.make_symlink_below(shop.root(), "a/link", "x")
      file_details.make_hard_link_in(shop.root(), "a/link", "b/link")
      shop.root().sync_tree()
    })

    _ = simulate(() => run_command("apply shop"))
    expect run_command("apply shop").exit_code == 0
    main_host().run_function(() => {
      expect shop.root().list_names("b") == ["link", "x"] and shop.metadata("b/link").links == 1
      expect io.read_text("shop/b/link") == "b/x"
    })
  })
}

test "Ctrl-C leaves no show half switched, and no temporary file" with scenarios {
  with_shop([cape], () => {
    cancel_a_run("apply shop")
    expect linked_names().join(", ") is "a/x b/x b/z/x c/x" | "a/x, b/x b/z/x, c/x"
  })
}

test "two runs at once act as if one ran after the other" with scenarios {
  with_shop([cape], () => {
    check_concurrent(
      "apply shop",
      "apply shop",
      reads: ["plan shop -v --show b/z --shows-in ."],
      busy: ["another run"],
    )
  })
}
